// Where a pair is singing: in one of the old valleys, or in a wild one.
import ./night { Night }
import ./valleys { Lore }
import ./wild { Wild }

pub type Site = old(valleys.Number) | wild(Wild)

pub fn Site.depth(self) -> valleys.Number {
  match self {
    :old(number) => number
    :wild(made) => made.mark.depth
  }
}

pub fn Site.nightfall(self) -> Night {
  match self {
    :old(number) => valleys.numbered(number).nightfall()
    :wild(made) => made.valley.nightfall()
  }
}

pub fn Site.lore(self) -> Lore {
  match self {
    :old(number) => valleys.lore_of(number)
    :wild(made) => made.valley.lore()
  }
}
