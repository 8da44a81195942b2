// How a post spreads. In this file, `neighbors` has the walk from the post's home to each other
// household, on today's map, and `passed_by` has the homes whose households have passed it on.
import server/store
import ./walks { Walks }

// A smaller first ring would all but tell its readers who wrote.
pub type RingSize = Int where 3 <= it <= 50, "Choose from 3 to 50 households."
pub type Percent = Int where 1 <= it <= 100, "Choose a percentage from 1 to 100."

// The size of the first ring, and the share of a ring that has to pass a post on.
pub data Pace { first_ring: RingSize = 5, percent: Percent = 30 }

// How many of a ring's households are enough.
pub fn Pace.passes_needed(self, households: Size) -> Int {
  claim result >= 1 and result * 100 >= households * @percent
  claim result == 1 or (result - 1) * 100 < households * @percent

  // A ring is never asked for more households than it has.
  claim households == 0 or result <= households

  max(1, (households * @percent + 99) / 100)
}

// A ring holds the homes that are past the ring before it, and at most `edge` meters away.
// Only older_data.stet reads `reached_at`, to order the posts that were saved before deliveries
// were.
pub data Ring { edge: Int, reached_at: Moment }

// How far a post has come.
pub data Spread { pace: Pace, rings: List<Ring> = [] }

// The first release saved the homes that had pressed as `passed_by`. That doesn't say who pressed,
// as `Post.presses` has to, so the store skips it. Without this line, that data wouldn't open.
pub Spread is store.Row { removed = ["passed_by"] }

// A new post's spread, or none if there's nobody to reach.
pub fn start(pace: Pace, neighbors: Walks, now: Moment) -> Spread? {
  claim (result is none) == every _, meters in neighbors { meters <= 0 }
  claim if result is some(first) {
    first.rings.size == 1
      and first.pace == pace
      and is_ring_of_nearest(neighbors, 0, first.reach(), pace.first_ring)
  }

  var spread = Spread { pace }
  spread.rings.push(Ring { edge: try spread.next_edge(neighbors), reached_at: now })
  spread
}

// The spread of a post that has been passed on until it has reached everyone.
pub fn widest(pace: Pace, neighbors: Walks, now: Moment) -> Spread {
  var spread = Spread { pace }
  while spread.next_edge(neighbors) is some(edge) {
    spread.rings.push(Ring { edge, reached_at: now })
  }

  spread
}

pub fn Spread.reach(self) -> Int { @rings.last()?.edge else 0 }

// Whether the post has reached a home that's this far away.
pub fn Spread.reaches(self, meters: Int) -> Bool { meters <= @reach() }

// The position in `rings` of the one that holds a home this far away.
pub fn Spread.ring_of(self, meters: Int) -> Int {
  claim if @grows_outward() {
    every index, ring in @rings { (index < result) == (ring.edge < meters) }
  }

  @rings.count(ring => ring.edge < meters)
}

spec fn Spread.grows_outward(self) -> Bool {
  every outer in 0..@rings.size {
    every inner in 0..outer { @rings[inner].edge < @rings[outer].edge }
  }
}

pub fn Spread.reached(self, neighbors: Walks) -> Walks {
  claim result.size == neighbors.count((_, meters) => meters <= @reach())

  neighbors.filter((_, meters) => @reaches(meters))
}

// The number of households in each ring that has any, nearest first.
pub fn Spread.ring_sizes(self, neighbors: Walks) -> List<Int> {
  // Each household that the post has reached is counted once, and no other is.
  claim result.sum() == neighbors.count((_, meters) => meters <= @reach())
  claim every size in result { size > 0 }

  var sizes = List.filled(@rings.size, 0)
  for done, meters in @reached(neighbors).values() {
    invariant sizes.sum() == done and every size in sizes { size >= 0 }

    sizes[@ring_of(meters)] += 1
  }

  sizes.filter(size => size > 0)
}

// The households of the outermost ring. If everyone has moved out of the last ring, that's the one
// before it, so that the post isn't stranded.
pub fn Spread.outermost(self, neighbors: Walks) -> Walks {
  // They've all been reached, they make up one whole ring, and nobody is in a later one.
  claim every home, meters in result { neighbors.get(home) == meters and meters <= @reach() }
  claim every _, meters in result {
    every other, walk in neighbors {
      if walk <= @reach() {
        @ring_of(walk) <= @ring_of(meters)
          and result.has(other) == (@ring_of(walk) == @ring_of(meters))
      }
    }
  }

  claim result.is_empty() == every _, meters in neighbors { meters > @reach() }

  reached = @reached(neighbors)
  last_ring = @ring_of(reached.values().max() else 0)
  reached.filter((_, meters) => @ring_of(meters) == last_ring)
}

// Where the next ring would end, or none if the post has reached everyone. The second ring is twice
// the size of the first, the third three times, and so on.
pub fn Spread.next_edge(self, neighbors: Walks) -> Int? {
  claim (result is none) == every _, meters in neighbors { @reaches(meters) }
  claim if result is some(edge) {
    edge > @reach()
      and is_ring_of_nearest(neighbors, @reach(), edge, @pace.first_ring * (@rings.size + 1))
  }

  beyond = neighbors.values().filter(meters => not @reaches(meters))
  edge_around(beyond, @pace.first_ring * (@rings.size + 1))
}

// Whether the ring from `inner` to `edge` has the `wanted` nearest households past `inner`, or all
// of them if there are fewer. It may have more only if they tie for the last place.
spec fn is_ring_of_nearest(neighbors: Walks, inner: Int, edge: Int, wanted: Int) -> Bool {
  beyond = neighbors.values().filter(meters => meters > inner)
  beyond.count(meters => meters <= edge) >= min(wanted, beyond.size)
    and beyond.count(meters => meters < edge) < wanted
}

// The shortest distance that takes in `wanted` of these, or all of them if there are fewer.
fn edge_around(distances: [Int], wanted: Int) -> Int? {
  require wanted >= 1
  claim (result is none) == distances.is_empty()
  claim if result is some(edge) {
    distances.has(edge)
      and distances.count(meters => meters <= edge) >= min(wanted, distances.size)
      and distances.count(meters => meters < edge) < wanted
  }

  if distances.is_empty() { return none }
  distances.sorted()[min(wanted, distances.size) - 1]
}

// How many households in the outermost ring have passed the post on, and how many have to.
pub data Tally { passed: Int, needed: Int }

pub fn Spread.tally(self, passed_by: Set<Text>, neighbors: Walks) -> Tally {
  ring = @outermost(neighbors)
  Tally {
    passed: ring.count((home, _) => passed_by.has(home)),
    needed: @pace.passes_needed(ring.size),
  }
}

fn Tally.is_enough(self) -> Bool { @passed >= @needed }

// Whether a household can send a post any farther, and if not, why.
pub type Turn = may_pass | has_passed | not_outermost | reached_everyone

pub fn Spread.turn_of(self, home: Str, passed_by: Set<Text>, neighbors: Walks) -> Turn {
  claim if passed_by.has(home) and not has_enough(self, passed_by, neighbors) {
    result is :has_passed
  }

  turn(
    has_passed: passed_by.has(home),
    is_outermost: @outermost(neighbors).has(home),
    is_anyone_left: neighbors.any((_, meters) => not @reaches(meters)),
    is_overdue: @tally(passed_by, neighbors).is_enough(),
  )
}

// A ring is overdue if it has shrunk until those who had pressed are enough. Only a press ever
// widens a post, so they may then press again.
table turn(has_passed: Bool, is_outermost: Bool, is_anyone_left: Bool, is_overdue: Bool) -> Turn {
  _     | true  | true  | true => :may_pass
  true  | _     | _     | _    => :has_passed
  false | _     | false | _    => :reached_everyone
  false | false | true  | _    => :not_outermost
  false | true  | true  | _    => :may_pass
}

// Adds a ring if enough of the outermost one have passed the post on.
pub fn Spread.widened(self, passed_by: Set<Text>, neighbors: Walks, now: Moment) -> Spread {
  // It never takes a post away from anyone.
  claim result.reach() >= @reach() and result.pace == @pace
  claim every index, ring in @rings { result.rings.get(index) == ring }
  claim if @grows_outward() { result.grows_outward() }

  // It adds one ring exactly if there are enough, and there's anyone left to reach.
  claim if has_enough(self, passed_by, neighbors)
      and any _, meters in neighbors { meters > @reach() } {
    result.rings.size == @rings.size + 1
      and result.reach() > @reach()
      and is_ring_of_nearest(
        neighbors,
        @reach(),
        result.reach(),
        @pace.first_ring * result.rings.size,
      )
  } else {
    result == self
  }

  var next = copy self
  if @tally(passed_by, neighbors).is_enough() and @next_edge(neighbors) is some(edge) {
    next.rings.push(Ring { edge, reached_at: now })
  }

  next
}

// Whether these homes include the required share of the outermost ring's households.
pub spec fn has_enough(spread: Spread, homes: Set<Text>, neighbors: Walks) -> Bool {
  ring = spread.outermost(neighbors)
  not ring.is_empty()
    and ring.count((home, _) => homes.has(home)) * 100 >= ring.size * spread.pace.percent
}
