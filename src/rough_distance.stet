// What a reader is told about how far away a post was written. "Under 100 m" would be as good as
// an address if just one home that close could have sent it, so a band is widened until several
// fit it.

const marks = [100, 250, 500, 1_000, 2_000, 5_000]
pub const fewest_households = 3

// The walks that are longer than `over` meters, and no longer than `up_to`.
pub data Band { over: Int, up_to: Int? }

// This says nothing, and is shown as "In the neighborhood".
pub const anywhere = Band { over: 0, up_to: none }

pub fn Band.holds(self, meters: Int) -> Bool { @over < meters and meters <= (@up_to else meters) }

// The band for a walk of `meters`. `neighbors` has the reader's walk to each other household, and
// `senders` to each one that the post could have come from, including the true one.
pub fn band_for(meters: Int, neighbors: [Int], senders: [Int]) -> Band {
  require meters > 0 and senders.has(meters)
  claim result.over < meters <= (result.up_to else meters)
  claim hides_among(result, neighbors) and hides_among(result, senders)

  bands(neighbors, senders).first_where(band => band.holds(meters))
    else panic("every sender is in a band")
}

// These aren't told which home a post is from, or the choice of band could give that away.
fn bands(neighbors: [Int], senders: [Int]) -> List<Band> {
  claim every band in result { hides_whoever_fits(band, neighbors, senders) }
  claim every walk in senders {
    walk <= 0 or any band in result { band.holds(walk) }
  }

  claim every a in result {
    every b in result { a == b or a.ends_by(b.over) or b.ends_by(a.over) }
  }

  var found = List<Band>(), over = 0
  for mark in marks {
    invariant every band in found {
      hides_whoever_fits(band, neighbors, senders) and band.ends_by(over)
    }

    invariant hides_whoever_fits(Band { over, up_to: none }, neighbors, senders)
    invariant every walk in senders {
      not (0 < walk <= over) or any band in found { band.holds(walk) }
    }

    invariant every a in found {
      every b in found { a == b or a.ends_by(b.over) or b.ends_by(a.over) }
    }

    if smaller_side(neighbors, over, mark) < fewest_households { continue }
    if 0 < smaller_side(senders, over, mark) < fewest_households { continue }
    found.push(Band { over, up_to: mark })
    over = mark
  }

  farthest = max(neighbors.max() else 0, senders.max() else 0)
  found.push(Band { over, up_to: marks.first_where(mark => farthest <= mark) })
  found
}

// How many would be left on the emptier side, if the walks past `over` were split at `mark`.
fn smaller_side(walks: [Int], over: Int, mark: Int) -> Int {
  min(walks.count(walk => over < walk <= mark), walks.count(walk => walk > mark))
}

// Whether three of these walks fit the band, or all of them if there are fewer.
spec fn hides_among(band: Band, walks: [Int]) -> Bool {
  walks.count(walk => band.over < walk <= (band.up_to else walk))
    >= min(3, walks.count(walk => walk > 0))
}

spec fn hides_whoever_fits(band: Band, neighbors: [Int], senders: [Int]) -> Bool {
  hides_among(band, neighbors)
    and (hides_among(band, senders) or senders.count(walk => band.holds(walk)) == 0)
}

spec fn Band.ends_by(self, meters: Int) -> Bool { @up_to is some(limit) and limit <= meters }

pub proof fn all_that_fit_get_the_same_band(
  meters: Int,
  other: Int,
  neighbors: [Int],
  senders: [Int],
) {
  require meters > 0 and other > 0 and senders.has(meters) and senders.has(other)
  claim if band_for(meters, neighbors, senders).holds(other) {
    band_for(other, neighbors, senders) == band_for(meters, neighbors, senders)
  }
}
