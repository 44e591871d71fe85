// The page's state: the show, and whether it's running.
import ./canvases
import ./rules/clutter { MovableKind, Shift }
import ./rules/lap { Spot }
import ./rules/layout { Layout }
import ./rules/show { Show }

// Cues are planned this far ahead. It's also the most that one frame can skip.
const lookahead = 0.2

pub type Status = waiting | playing | paused

pub var status = Status.waiting

// arrival.stet opens the real one as the page loads.
pub var show = Show(0)

var speaker_delay = 0.0

// The getaway waits while its tab is hidden or its picture is lost, since nobody could see the
// causes.
var is_tab_visible = true
live is_visible = @is_tab_visible and canvases.are_whole
pub live is_running = @status == :playing and @is_visible

// These describe the moment that's being seen and heard.
pub live things = @show.things()
pub live tick = max(@show.current().tick, 0)
pub live phase = @show.current().getaway.phase
pub live water = @show.current().getaway.water
pub live tempo = @show.current().getaway.tempo
pub live stains = @show.current().getaway.stains

// A slow speaker, such as a wireless one, needs its cues earlier.
pub fn allow_for_delay(seconds: F64) { @speaker_delay = seconds }

pub fn play_or_pause() {
  @status = if @status == :playing { :paused } else { :playing }
  if @status == :paused { @show.pause(@speaker_delay) } else { @show.resume() }
}

// Pauses, and waits until the causes of any sound that's still leaving the speaker have been shown.
pub fn come_to_rest() {
  while @is_visible and @status != :waiting and not @show.is_at_rest() {
    if @status == :playing { play_or_pause() }
    await until @status == :playing or @show.is_at_rest() or not @is_visible
  }
}

// Puts another yard in this one's place, waiting for Start.
pub fn open(seed: Int, placings: Layout) {
  @status = :waiting
  @show = Show(seed, placings: placings)
}

// Returns false if the yard is full.
pub fn drop(kind: MovableKind, spot: Spot, is_pegged: Bool) -> Bool {
  @show.drop(kind, spot, is_pegged: is_pegged)
}

pub fn pick_up(id: Int) { @show.pick_up(id) }

pub fn sweep() { @show.sweep() }

pub fn set_peg(id: Int, is_pegged: Bool) { @show.set_peg(id, is_pegged) }

pub fn pull_pegs() { @show.pull_pegs() }

// Returns false if nothing is pegged.
pub fn shift(way: Shift) -> Bool { @show.shift(way) }

task watch_visibility {
  loop {
    @is_tab_visible = Window.is_visible()
    await Window.wait_for(["visibilitychange"])
  }
}

task keep_time {
  run while @is_visible and @status != :waiting and not @show.is_at_rest()

  var last_frame = await Window.next_frame()
  loop {
    frame = await Window.next_frame()
    @show.advance(min((frame - last_frame) / 1000.0, lookahead), lookahead + @speaker_delay)
    last_frame = frame
  }
}
