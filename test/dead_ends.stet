// Checks that the whole herd can always still get home. slow/dead_ends.stet has the last valley.
import /src/night { Night }
import /src/valleys
import ./herd_search

fn main() {
  for number in 1..valleys.count { herd_search.expect_no_dead_end(number) }

  // Otherwise a search that could find nothing would pass.
  wall = valleys.numbered(4).nightfall()
  if herd_search.search(Night(wall.land, wall.herd, has_echo: false)).1 == 0 {
    panic("the search missed the reindeer that only the echo can free")
  }
}
