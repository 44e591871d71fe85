import ./clutter { Thing }
import ./gait { Leg }
import ./stains { Stain }

// Something that happens in the yard, exactly on a tick. The music and the picture are both made
// from these, and each has to handle every case, so a sound can't be added without a sight.
pub type Event =
  | stomp  // The free claw pounds the ground.
  | snap   // It snaps shut as it does.
  | step(Leg)
  | thump   // The tail bumps the ground.
  | scrape  // The handle drags along it.
  | knock(Thing)
  | rebound  // A light pan comes down again after a knock.
  | splash(Stain)
  | squelch(Stain)
  | landing(Thing)
  | toss   // The pan takes off.
  | crash  // It comes down, on the crab or on the ground.
  | drizzle
  | raindrop  // A big drop hits the pan.

// The piece of clutter that this happens to, if any.
pub fn Event.thing(self) -> Thing? {
  match self {
    :knock(thing) | :landing(thing) => thing
    else => none
  }
}
