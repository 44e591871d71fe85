// What the person is holding, where they're aiming it, and what they do with it.
import widgets/toasts
import ./picture/aim { Aim }
import ./player
import ./rules/clutter { LooseKind }
import ./rules/lap { Spot }
import ./speaker

pub const choices: List<LooseKind> = [:duck, :bottle, :coconut, :spoon, :shell]

pub var held: LooseKind = :duck

pub fn hold(kind: LooseKind) { @held = kind }

pub fn play_or_pause() {
  speaker.wake()
  player.play_or_pause()
}

pub fn act(target: Aim) {
  match target {
    :drop(spot) => drop_on(spot)
    :pick_up(thing) => player.pick_up(thing.id)
  }
}

// Drops a thing just ahead of the crab.
pub fn toss(kind: LooseKind) {
  hold(kind)
  drop_on(aim.spot_ahead(player.show))
}

fn drop_on(spot: Spot) {
  if player.status == :waiting { play_or_pause() }
  if not player.drop(@held, spot) { say_that_yard_is_full() }
}

// One notice at a time is enough, however often they try.
action say_that_yard_is_full() {
  skip if running

  toasts.show("The yard is full. Pick something up, or sweep.", duration: 4s)
  await sleep(4s)
}
