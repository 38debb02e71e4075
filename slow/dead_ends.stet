// Checks that the last valley's whole herd can always still get home, from 5 million positions.
// Run it after changing that valley, or how animals move:
//
// stet build slow/dead_ends.stet -o tmp/dead_ends && tmp/dead_ends
import /src/valleys
import /test/herd_search

fn main() { herd_search.expect_no_dead_end(valleys.count) }
