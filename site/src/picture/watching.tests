// Helpers that watch the page's canvas, beside a show of their own that says what's being heard.
import test_tabs { BrowserTab, wait }
import ../page { open_yard }
import ../rules/getaway { Getaway }
import ../rules/show { Show }
import ./pose { Pose }

pub data Viewer { tab: BrowserTab, show: Show }

// The page is opened with no link, so its luck isn't the twin's. Luck only decides where a kick
// goes, so this yard has just the roots and one falling duck, which is swept away once it's kicked.
pub fn Viewer.new() -> Viewer {
  var twin = Show(0)
  twin.sweep()
  _ = twin.drop(:duck, 4)

  tab = open_yard()
  tab.click("Sweep")
  tab.click("Bar 1, beat 3: clear")
  Viewer { tab, show: twin }
}

pub fn Viewer.next_frame(edit self) {
  wait(200ms)
  @show.advance(0.2, 0.2)
  if @show.things().any(thing => thing.flight?.from is not none) {
    @tab.press("s")
    @show.sweep()
  }
}

// One long wait is much quicker than a wait for each frame.
pub fn Viewer.skip_until(edit self, has_arrived: fn(Getaway) -> Bool) {
  var frames = 0
  while not has_arrived(@show.current().getaway) {
    @show.advance(0.2, 0.2)
    frames += 1
  }

  wait(200ms * frames)
}

pub fn Viewer.pose(self) -> Pose { Pose { cue: @show.current(), progress: @show.progress() } }
