// Gives the person a link to the yard.
import browser
import icons { Icon }
import ./notice
import ./player
import ./rules/link { Link }

var uncopied: Text? = none

pub action share() {
  skip if running

  yard = Link { layout: player.show.layout(), luck: player.show.luck_to_come() }
  address = "{window.location.href.cut('#').0}#{yard.fragment()}"
  @uncopied = none
  if await Clipboard.write(address) {
    notice.say("A link to this yard has been copied.")
  } else {
    @uncopied = address
  }
}

fn put_away() {
  @uncopied = none
  Window.focus("more")
}

// This lies where a notice does. A dialog would hide the getaway, which carries on.
pub view UncopiedLink() {
  if @uncopied is some(address) {
    <div class="uncopied" on.keydown.escape={put_away()}>
      <label>
        "Copy this link"
        <input readonly autofocus value={address} on.mount={element.select()}/>
      </label>
      <button class="ghost icon small" aria-label="Close" on.click={put_away()}>
        <Icon name={icons.x}/>
      </button>
    </div>
  }
}
