const noon = Moment.epoch()
const pace = Pace { first_ring: 3, percent: 50 }

// Homes named "0", "1" and so on, at these distances.
fn homes_at(distances: [Int]) -> Walks {
  var neighbors = Walks()
  for number, meters in distances { neighbors["{number}"] = meters }
  neighbors
}

fn street() -> Walks { homes_at(List.filled_by(12, number => (number + 1) * 10)) }

fn homes(ids: [Text]) -> Set<Text> { Set.of(ids) }

fn pressed_by(ids: [Text], neighbors: Walks) -> Spread {
  var spread = start(pace, neighbors, noon) else panic("there are neighbors")
  for so_far in 1..=ids.size {
    spread = spread.widened(homes(ids[..so_far]), neighbors, noon)
  }

  spread
}

test "the first ring has the nearest households, and all that tie with the last of them" {
  expect pressed_by([], homes_at([90, 10, 40, 20, 70])).reach() == 40
  tied = homes_at([30, 10, 30, 30, 31])
  expect pressed_by([], tied).reached(tied).size == 4
  expect pressed_by([], homes_at([800])).reach() == 800
  expect start(pace, Walks(), noon) is none
}

test "half of three is two households, and the second ring is twice the size of the first" {
  expect pressed_by(["0", "0", "0"], street()).reach() == 30
  expect pressed_by(["0", "2"], street()).reach() == 90
}

test "only the outermost ring's presses count" {
  spread = pressed_by(["0", "1", "2", "3", "4", "11"], street())
  expect spread.tally(homes(["0", "1", "2", "3", "4", "11"]), street())
    == Tally { passed: 2, needed: 3 }

  counted = homes(["0", "1", "3", "4"])
  expect spread.turn_of("0", counted, street()) is :has_passed
  expect spread.turn_of(each("2", "11"), counted, street()) is :not_outermost
  expect spread.turn_of("5", counted, street()) is :may_pass
}

test "a post that has reached everyone has nowhere to go" {
  pressers: List<Text> = ["0", "1", "3", "4", "5"]
  spread = pressed_by(pressers, street())
  expect spread.reach() == 120
    and spread.turn_of("11", homes(pressers), street()) is :reached_everyone
}

test "a post isn't stranded when people move away" {
  spread = pressed_by(["0"], street())
  shrunk = street().filter((home, _) => home != "1" and home != "2")
  expect spread.turn_of("0", homes(["0"]), shrunk) is :may_pass
  expect spread.widened(homes(["0"]), shrunk, noon).reach() == 90

  (wider, emptied) =
    (pressed_by(["0", "1"], street()), street().filter((_, meters) => not (30 < meters <= 90)))
  expect wider.turn_of("2", homes(["0", "1"]), emptied) is :may_pass
  expect wider.widened(homes(["0", "1", "2"]), emptied, noon).reach() == 120
}

// The distances are few, so that many tie.
type Distance = Int where 1 <= it <= 12

test "a post spreads as it would by going from door to door, and a second press changes nothing" (
  distances: List<Distance>,
  percent: Percent,
  presses: List<u8>,
) {
  neighbors = homes_at(distances.map(meters => Int(meters)))
  var spread = start(Pace { first_ring: 3, percent }, neighbors, noon) else return
  var unreached = copy neighbors, passed_by = Set<Text>()
  var ring = take_nearest(edit unreached, 3), ring_count = 1, passed = Set<Text>()
  for press in presses {
    home = "{Int(press) % distances.size}"
    if ring.has(home) { passed.add(home) }
    if passed.size * 100 >= ring.size * percent and not unreached.is_empty() {
      ring_count += 1
      ring = take_nearest(edit unreached, 3 * ring_count)
      passed = Set()
    }

    if spread.turn_of(home, passed_by, neighbors) is :may_pass { passed_by.add(home) }
    spread = spread.widened(passed_by, neighbors, noon)
    expect spread.reached(neighbors) == neighbors.filter((id, _) => not unreached.has(id))
    expect spread.turn_of(home, passed_by, neighbors) is not :may_pass
  }
}

fn take_nearest(edit unreached: Walks, wanted: Int) -> List<Text> {
  var ring = List<Text>()
  for distance in 1..=12 {
    if ring.size >= wanted { break }
    ring.append(unreached.filter((_, meters) => meters == distance).keys())
  }

  unreached.retain((home, _) => not ring.has(home))
  ring
}
