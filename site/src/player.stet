// The page's state: the show, and whether it's running.
import ./rules/show { Show }

// Cues are planned this far ahead. It's also the most that one frame can skip.
const lookahead = 0.2

pub type Status = waiting | playing | paused

pub var status = Status.waiting
pub var show = Show(Random.below(1_000_000_000))

var speaker_delay = 0.0

// A slow speaker, such as a wireless one, needs its cues earlier.
pub fn allow_for_delay(seconds: F64) { @speaker_delay = seconds }

pub fn play_or_pause() {
  @status = if @status == :playing { :paused } else { :playing }
}

task keep_time {
  run while @status == :playing

  var last_frame = await Window.next_frame()
  loop {
    frame = await Window.next_frame()

    // A hidden tab gets no frames, so the getaway waits until someone is watching.
    @show.advance(min((frame - last_frame) / 1000.0, lookahead), lookahead + @speaker_delay)
    last_frame = frame
  }
}
