import ./listening { loudness, sample_rate, semitones_above_a4, strongest_cents }

fn listen(edit ringing: Ringing) -> List<F64> { List.filled_by(4000, _ => ringing.next_sample()) }

fn struck(water: Water, seconds_since_knock: F64 = 0.0) -> Ringing {
  var ringing = Ringing(sample_rate)
  ringing.tune(water, seconds_since_knock)
  ringing.strike(1.0)
  ringing
}

test "the pan rings D3 when it's full, A4 with 520 ml, and D6 when it's empty" {
  (water, semitones) = each((1200, -19), (520, 0), (0, 17))
  var ringing = struck(water)
  expect semitones_above_a4(listen(edit ringing)) == semitones
}

test "a note that's already ringing follows the water" {
  var ringing = struck(520)
  _ = listen(edit ringing)
  ringing.tune(920, 0.0)
  expect semitones_above_a4(listen(edit ringing)) == -12
}

test "the pitch dips and rises as the water rocks" {
  // The water first crests at 60 ms, and has rocked to the other side by 179 ms.
  (seconds, cents) = each((0.0, 0), (0.06, -45), (0.179, 40))
  var ringing = struck(520, seconds_since_knock: seconds)
  expect strongest_cents(listen(edit ringing), 440.0, List.filled_by(41, i => 5 * i - 100)) == cents
}

test "an endless rattle is not much louder than one knock" {
  var once = struck(520), rattled = struck(520)
  for _ in 0..100 { rattled.strike(0.5) }
  expect loudness(listen(edit rattled)) < 2.0 * loudness(listen(edit once))
}
