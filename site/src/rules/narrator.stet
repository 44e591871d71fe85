// The getaway, as the crab would tell it.
import ./pan { Water }
import ./plot { Phase }
import ./lap

const meters_per_lap = 8

pub table caption(phase: Phase, water: Water) -> Str {
  :hauling    | 1001..=1200 => "The perfect crime. Now to flee in a straight line."
  :hauling    | 751..=1000  => "The pan pulls a little to one side. It's probably nothing."
  :hauling    | 501..=750   => "Puddles! Some other fool has been this way with a leaky pan."
  :hauling    | 251..=500   => "All the stumps round here look alike. Faster."
  :hauling    | _           => "Light as a feather! Freedom is just round this bend!"
  :flipping   | _           => "Oh."
  :muffled    | _           => "Night has fallen, rather suddenly. Ideal for an escape."
  :sheltering | _           => "Someone is knocking. Admit nothing."
  :righting   | _           => "Hup!"
  :refilling  | _           => "Free water, from the sky. Might as well steal that too."
}

pub fn meters_fled(tick: Int) -> Int { tick * meters_per_lap / lap.ticks_per_lap }
