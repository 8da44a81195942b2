// What a reader is told about how far away a post was written. "Under 100 m" would be as good as
// an address to someone with one neighbor that close, so a band is widened until several fit it.

const marks = [100, 250, 500, 1_000, 2_000, 5_000]
const fewest_households = 3

// The walks that are longer than `over` meters, and no longer than `up_to`.
pub data Band { over: Int, up_to: Int? }

// The band for a walk of `meters`. `neighbors` has the reader's walk to each other household.
pub fn band_for(meters: Int, neighbors: [Int]) -> Band {
  claim if meters > 0 { result.holds(meters) }
  claim neighbors.count(walk => result.holds(walk)) >= min(3, neighbors.count(walk => walk > 0))

  var over = 0
  for mark in marks {
    inside = neighbors.count(walk => over < walk <= mark)
    beyond = neighbors.count(walk => walk > mark)
    if inside < fewest_households or beyond < fewest_households { continue }
    if meters <= mark { return Band { over, up_to: mark } }
    over = mark
  }

  Band {
    over,
    up_to: marks.first_where(mark => meters <= mark and neighbors.all(walk => walk <= mark)),
  }
}

spec fn Band.holds(self, meters: Int) -> Bool { @over < meters and meters <= (@up_to else meters) }
