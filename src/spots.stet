// Where homes are drawn on the stewards' map. That's only a sketch, and no walk depends on it.

// In meters from the first home.
pub data Spot { east: Int = 0, south: Int = 0 }

pub table Direction | eastward: Int | southward: Int {
  east              | 1             | 0
  south             | 0             | 1
  west              | -1            | 0
  north             | 0             | -1
}

// The room that a home needs on the drawing.
const elbow_room = 24

pub fn Spot.moved(self, direction: Direction, meters: Int) -> Spot {
  Spot { east: @east + direction.eastward * meters, south: @south + direction.southward * meters }
}

// The spot for a home that's this far away. Very short and very long walks aren't drawn to scale,
// and it goes on past any spots that are `taken`.
pub fn Spot.next(self, direction: Direction, meters: Int, taken: [Spot]) -> Spot {
  var spot = @moved(direction, meters.clamp(elbow_room, 150))
  while taken.any(other => other.crowds(spot)) { spot = spot.moved(direction, elbow_room) }
  spot
}

fn Spot.crowds(self, other: Spot) -> Bool {
  (@east - other.east).abs() < elbow_room and (@south - other.south).abs() < elbow_room
}

// A spot that's clear of all the others, for a street that isn't joined to them.
pub fn apart_from(taken: [Spot]) -> Spot {
  Spot { south: taken.map(spot => spot.south + 3 * elbow_room).max() else 0 }
}

expect Spot {}.next(:north, 40, []) == Spot { south: -40 }
expect Spot {}.next(:east, 2, [Spot { east: 30 }]) == Spot { east: 72 }
