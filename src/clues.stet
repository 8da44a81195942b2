// The two things on a reader's card that depend on where a post was written: how far away that is,
// and how many households their ring needs. Both are blurred until several homes fit them.
import ./arrivals { Arrival, Survey }
import ./rings { Pace, Spread }
import ./rough_distance { Band, fewest_households }
import ./walks { Footpath, Walks }

// `needed` is none if it would give a home away.
pub data Clues { distance: Band, needed: Int? }

// The clues for each household in a post's last ring. They hide its home only if all of its rings
// were drawn on this map. `neighbors` has the walks from `origin`, which is the post's home.
pub fn for_last_ring(
  spread: Spread,
  origin: Str,
  neighbors: Walks,
  paths: [Footpath],
) -> Map<Text, Clues> {
  readers = spread.outermost(neighbors)
  var survey = Survey(origin, neighbors, paths), told = Map<Text, Clues>()
  others = survey.arrivals_at(readers.keys(), spread.pace.first_ring, spread.rings.size - 1)
  for home, meters in readers {
    own = Arrival.of(spread, meters, neighbors)
    told[home] = Clues.of(own, lookalikes(own, others[home]), survey.walks_from(home), spread.pace)
  }

  told
}

// The arrivals that a reader could mistake for this one, beginning with itself. They may well know
// which ring they're in, and their card says whether the post has reached everyone.
fn lookalikes(own: Arrival, others: [Arrival]) -> List<Arrival> {
  claim result.has(own)
  claim every it in result { it.ring == own.ring and it.is_last == own.is_last }

  [own] + others.filter(other => other.ring == own.ring and other.is_last == own.is_last)
}

// `neighbors` has the reader's walk to each other household.
pub fn Clues.of(own: Arrival, alike: [Arrival], neighbors: [Int], pace: Pace) -> Clues {
  require alike.has(own) and alike.all(it => it.meters > 0)

  // They're true of the post's own home, and of two others if there are that many.
  claim result.fits(own, pace)
  claim alike.count(it => result.fits(it, pace)) >= min(3, alike.size)

  distance = rough_distance.band_for(own.meters, neighbors, alike.map(it => it.meters))
  needs = alike.filter(it => distance.holds(it.meters)).map(it => pace.passes_needed(it.households))

  // If only the telling numbers were left out, their absence would tell as much.
  if has_a_rare_one(needs) { return Clues { distance, needed: none } }

  needed = pace.passes_needed(own.households)
  prove needs.size >= min(3, alike.size)
  prove alike.filter(it => distance.holds(it.meters)).has(own)
  prove needs.has(needed)
  prove needs.count(it => it == needed) >= min(3, alike.size)
  prove needs.count(it => it == needed)
    == alike.count(it => distance.holds(it.meters) and pace.passes_needed(it.households) == needed)
  Clues { distance, needed }
}

fn has_a_rare_one(needs: [Int]) -> Bool {
  claim result == needs.any(need => needs.count(it => it == need) < min(3, needs.size))

  // A large ring has many needs, but they're close together.
  for need in (needs.min() else 0)..=(needs.max() else 0) {
    invariant every done in needs {
      done >= need or needs.count(it => it == done) >= min(3, needs.size)
    }

    if 0 < needs.count(it => it == need) < min(fewest_households, needs.size) { return true }
  }

  false
}

// The harm that rule 6 is about: whichever home a post is from, two others would have left the very
// same clues, if there are that many.
pub proof fn clues_never_single_out_a_home(
  own: Arrival,
  alike: [Arrival],
  neighbors: [Int],
  pace: Pace,
) {
  require alike.has(own) and every it in alike { it.meters > 0 }

  spec told = Clues.of(own, alike, neighbors, pace)
  claim alike.count(it => Clues.of(it, alike, neighbors, pace) == told) >= min(3, alike.size)

  senders = alike.map(it => it.meters)
  prove every it in alike {
    if told.distance.holds(it.meters) {
      Clues.of(it, alike, neighbors, pace).distance == told.distance
    }
  } by {
    rough_distance.all_that_fit_get_the_same_band(own.meters, it.meters, neighbors, senders)
  }

  prove every it in alike {
    if told.fits(it, pace) { Clues.of(it, alike, neighbors, pace) == told }
  }
}

spec fn Clues.fits(self, arrival: Arrival, pace: Pace) -> Bool {
  @distance.over < arrival.meters <= (@distance.up_to else arrival.meters)
    and (@needed is none or @needed == pace.passes_needed(arrival.households))
}
