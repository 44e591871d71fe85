// A yard that's standing still, as it's opened, shared or remembered.
import ./clutter { Kind, most_things }
import ./lap { Spot }

pub data Placing { kind: Kind, spot: Spot, is_pegged: Bool = false }

// Each pile is in order from the bottom. The roots are listed too, since a thing that's kicked onto
// one may end up under it.
pub type Layout = List<Placing> where is_possible(it)

const roots: List<Placing> = [
  Placing { kind: :root, spot: 0 },
  Placing { kind: :root, spot: 11 },
  Placing { kind: :root, spot: 16 },
  Placing { kind: :root, spot: 24 },
]

fn is_possible(placings: [Placing]) -> Bool {
  placings.filter(placing => placing.kind == :root) == roots
    and placings.count(placing => placing.kind != :root) <= most_things
}

// The yard as the crab finds it, which is the rhythm of the first lap.
pub const opening: Layout = [
  Placing { kind: :root, spot: 0 },
  Placing { kind: :shell, spot: 3 },
  Placing { kind: :shell, spot: 6 },
  Placing { kind: :root, spot: 11 },
  Placing { kind: :spoon, spot: 14 },
  Placing { kind: :root, spot: 16 },
  Placing { kind: :shell, spot: 19 },
  Placing { kind: :root, spot: 24 },
  Placing { kind: :coconut, spot: 27 },
]
