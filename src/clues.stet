// The two things on a reader's card that depend on where a post was written: how far away that is,
// and how many households their ring needs. Both are blurred until several homes fit them.
import ./arrivals { Arrival }
import ./rings { Pace }
import ./rough_distance { Band, fewest_households }

// `needed` is none if it would give a home away.
pub data Clues { distance: Band, needed: Int? }

// The arrivals that a reader could mistake for this one, beginning with itself. They may well know
// which ring they're in, and their card says whether the post has reached everyone.
pub fn lookalikes(own: Arrival, others: [Arrival]) -> List<Arrival> {
  [own] + others.filter(other => other.ring == own.ring and other.is_last == own.is_last)
}

// `neighbors` has the reader's walk to each other household.
pub fn Clues.of(own: Arrival, alike: [Arrival], neighbors: [Int], pace: Pace) -> Clues {
  distance = rough_distance.band_for(own.meters, neighbors, alike.map(it => it.meters))
  needs = alike.filter(it => distance.holds(it.meters)).map(it => pace.passes_needed(it.households))

  // If only the telling numbers were left out, their absence would tell as much.
  is_telling = needs.any(need => needs.count(it => it == need) < min(fewest_households, needs.size))
  Clues { distance, needed: if is_telling { none } else { pace.passes_needed(own.households) } }
}
