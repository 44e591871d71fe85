// The page's state: the show, and whether it's running.
import ./rules/show { Show }

// Cues are planned this far ahead. It's also the most that one frame can skip.
const lookahead = 0.2

pub type Status = waiting | playing | paused

pub var status = Status.waiting
pub var show = Show(Random.below(1_000_000_000))

pub fn play_or_pause() {
  @status = if @status == :playing { :paused } else { :playing }
}

task keep_time {
  run while @status == :playing

  var last_frame = await Window.next_frame()
  loop {
    frame = await Window.next_frame()

    // A hidden tab gets no frames, so the getaway waits until someone is watching.
    @show.advance(min((frame - last_frame) / 1000.0, lookahead), lookahead)
    last_frame = frame
  }
}
