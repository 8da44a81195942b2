// What a reader is told about how far away a post was written. "Under 100 m" would be as good as
// an address if just one home that close could have sent it, so a band is widened until several
// fit it.

const marks = [100, 250, 500, 1_000, 2_000, 5_000]
pub const fewest_households = 3

// The walks that are longer than `over` meters, and no longer than `up_to`.
pub data Band { over: Int, up_to: Int? }

pub fn Band.holds(self, meters: Int) -> Bool { @over < meters and meters <= (@up_to else meters) }

// The band for a walk of `meters`. `neighbors` has the reader's walk to each other household, and
// `senders` to each one that the post could have come from.
pub fn band_for(meters: Int, neighbors: [Int], senders: [Int]) -> Band {
  claim if meters > 0 { result.holds(meters) }
  claim hides_among(result, neighbors)
  claim if meters > 0 and senders.has(meters) { hides_among(result, senders) }

  var over = 0
  for mark in marks {
    if smaller_side(neighbors, over, mark) < fewest_households { continue }
    if 0 < smaller_side(senders, over, mark) < fewest_households { continue }
    if meters <= mark { return Band { over, up_to: mark } }
    over = mark
  }

  farthest = max(meters, max(neighbors.max() else 0, senders.max() else 0))
  Band { over, up_to: marks.first_where(mark => farthest <= mark) }
}

// How many would be left on the emptier side, if the walks past `over` were split at `mark`.
fn smaller_side(walks: [Int], over: Int, mark: Int) -> Int {
  min(walks.count(walk => over < walk <= mark), walks.count(walk => walk > mark))
}

// Whether three of these walks fit the band, or all of them if there are fewer.
spec fn hides_among(band: Band, walks: [Int]) -> Bool {
  walks.count(walk => band.over < walk <= (band.up_to else walk))
    >= min(3, walks.count(walk => walk > 0))
}
