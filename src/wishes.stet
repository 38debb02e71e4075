// Where friends ask to begin, and where that takes the two of them.
import ./valleys
import ./wild { Request }

pub type Wish = old(valleys.Number) | wild(Request)

// This gives way to any other wish.
pub const no_wish: Wish = :old(1)

pub fn Wish.depth(self) -> valleys.Number {
  match self {
    :old(depth) | :wild(:fresh(depth)) => depth
    :wild(:marked(mark)) => mark.depth
  }
}

// Returns none if the two give different marks.
pub fn combine(one: Wish, other: Wish) -> Wish? {
  match (one, other) {
    (:wild(:marked(_)), :wild(:marked(_))) => if one == other { one } else { none }
    (:wild(:marked(_)), _) => one
    (_, :wild(:marked(_))) => other
    (:old(_), :old(_)) => :old(max(one.depth(), other.depth()))
    (:wild(:fresh(_)), _) | (_, :wild(:fresh(_))) => :wild(:fresh(max(one.depth(), other.depth())))
  }
}

test "it doesn't matter who asks first" (one: Wish, other: Wish) {
  expect combine(one, other) == combine(other, one)
  expect combine(one, no_wish) == one and combine(one, one) == one
}
