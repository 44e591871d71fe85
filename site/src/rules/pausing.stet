// Pauses. Once a paused picture is at rest, the speaker has nothing left to play, so that's the one
// time when planned cues can be taken back and planned again.
part of show

// The synthesizer may play on for this long before it learns of a pause.
const seconds_to_stop = 0.04

// A pause can't call back sound that's already on its way out of the speaker, so the picture runs
// on until `rests_at`, to show its causes.
pub type Pause { rests_at: F64, has_changed: Bool = false }

pub fn Show.pause(edit self, speaker_delay: F64) {
  @paused = Pause { rests_at: @now + speaker_delay + seconds_to_stop }
}

pub fn Show.resume(edit self) { @paused = none }

pub fn Show.is_at_rest(self) -> Bool { @paused is some(pause) and @now >= pause.rests_at }

fn Show.note_change(edit self) {
  if edit @paused is some(pause) { pause.has_changed = true }
  @take_in_changes()
}

// At rest, the plan takes in whatever has been picked up, pegged or freed in this pause, and any
// shift that's still to show.
fn Show.take_in_changes(edit self) {
  claim old @is_at_rest() or identical(self, old self)
  claim if old @is_at_rest() { @rested_in == old @current().tick }
  claim clutter.are_same_things(@future_things(), old @future_things())
  claim if old @is_at_rest() and old @paused?.has_changed == true {
    every id: Int {
      if @is_about_to_sound(id) { has_id(@future_things(), id) }
    }
  }

  pause = @paused else return
  if not @is_at_rest() { return }
  @rested_in = @current().tick
  if pause.has_changed or @has_shift_to_show() { @plan_again() }
  @paused = Pause { rests_at: pause.rests_at }
}

fn Show.plan_again(edit self) {
  // What has happened stays, the same ticks follow, and only what's still in the yard sounds in
  // them.
  spec past = old @current_index() + 1
  claim @cues.size == old @cues.size and identical(@cues[..past], (old @cues)[..past])
  claim every i in past..@cues.size { sounds_only(@cues[i], @future_things()) }
  claim clutter.are_same_things(@future_things(), old @future_things())

  index = @current_index()
  cues_to_plan = @cues.size - index - 1
  @future.rewind(@cues[index].getaway, @things())
  @cues.truncate(index + 1)
  for at in 0..cues_to_plan {
    invariant @cues.size == past + at and identical(@cues[..past], (old @cues)[..past])

    @plan_cue()
  }
}
