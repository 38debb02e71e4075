// Where friends ask to begin, and where that takes the two of them.
import ./sites { Site }
import ./valleys
import ./wild { Request, Wild }

pub type Wish = old(valleys.Number) | wild(Request)

// A player who names no valley asks for this one, which gives way to any other wish.
pub const first_valley: Wish = :old(1)

pub fn Wish.depth(self) -> valleys.Number {
  match self {
    :old(depth) | :wild(:fresh(depth)) => depth
    :wild(:marked(mark)) => mark.depth
  }
}

// Fails with `wild.Unmade` if the wish is for a wild valley that isn't `ready`.
pub fn Wish.site(self, ready: Wild?) -> Site {
  match self {
    :old(number) => :old(number)
    :wild(request) => :wild(wild.made_for(request, ready))
  }
}

// Returns none if the two give different marks.
pub fn combine(one: Wish, other: Wish) -> Wish? {
  match (one, other) {
    (:wild(:marked(_)), :wild(:marked(_))) => if one == other { one } else { none }
    (:wild(:marked(_)), _) => one
    (_, :wild(:marked(_))) => other
    (:old(_), :old(_)) => :old(max(one.depth(), other.depth()))
    (:wild(:fresh(_)), _) | (_, :wild(:fresh(_))) => :wild(:fresh(max(one.depth(), other.depth())))
  }
}

test "it doesn't matter who asks first" (one: Wish, other: Wish) {
  expect combine(one, other) == combine(other, one)
  expect combine(one, first_valley) == one and combine(one, one) == one
}
