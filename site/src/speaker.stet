// Passes the show's cues to the synthesizer. The show keeps its own time, so it goes on in silence
// if the browser has no sound.
import browser
import sound
import worker { Kept }
import ./music/score { sounding_of }
import ./music/synth { Synth }
import ./player

data Output { context: AudioContext, fader: GainNode }

var output = connect()
pub var volume = 80
pub var has_failed = false

// This is made as the page loads, so that the synthesizer is ready for the very first beat.
fn connect() -> Output? {
  if not window.supports("AudioContext") { return none }
  context = AudioContext()
  fader = GainNode(context)
  fader.connect(context.destination)
  Output { context, fader }
}

// A browser only allows sound after a press, so call this from one.
pub action wake() {
  overlap if running

  context = @output?.context else return
  await context.resume() catch _ { @has_failed = true }
}

pub fn set_volume(percent: Int) { @volume = percent }

task follow_volume {
  restart on @volume

  Output { context, fader } = @output else return
  fader.gain.set_target_at_time((F64(@volume) / 100.0).powi(2), context.current_time, 0.02)
}

task perform {
  if @output is some(output) { await play_through(output) }
  @has_failed = true
}

// This returns only if the synthesizer can't be started.
fn play_through(destination: Output) {
  Output { context, fader } = destination
  rate = context.sample_rate
  var (node, synth) =
    await sound.keep(context, () => Synth(rate), Synth.fill, channels: 2) else return
  node.connect(fader)
  loop {
    await until player.is_running
    await feed(edit synth, context)
    await synth.run((edit it) => it.cancel())
  }
}

// Sends each cue once, with the time, until the show is paused or hidden.
fn feed(edit synth: Kept<Synth>, context: AudioContext) {
  var sent_until = player.show.now
  while player.is_running {
    delay = delay_of(context)
    player.allow_for_delay(delay)
    now = player.show.now
    soundings = player.show.cues_after(sent_until).map(cue => sounding_of(cue))
    sent_until = soundings.last()?.time else sent_until
    await synth.run((edit it) => {
      it.keep_time(now + delay)
      it.schedule(soundings)
    })

    await until player.show.now != now or not player.is_running
  }
}

// Sound takes a while to leave the speaker, so the synthesizer works that many seconds ahead. Older
// browsers only report a part of it.
fn delay_of(context: AudioContext) -> F64 {
  context.base_latency
    + if context.supports("outputLatency") { context.output_latency } else { 0.0 }
}
