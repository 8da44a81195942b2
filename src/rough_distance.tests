// The band for a post that any of the neighbors could have sent.
fn band_among(meters: Int, neighbors: [Int]) -> Band { band_for(meters, neighbors, neighbors) }

test "a busy street gets narrow bands" {
  street = [20, 60, 100, 101, 180, 250, 300, 400, 480]
  expect band_among(each(20, 100), street) == Band { over: 0, up_to: 100 }
  expect band_among(each(101, 250), street) == Band { over: 100, up_to: 250 }
  expect band_among(300, street) == Band { over: 250, up_to: 500 }
}

test "neither the only close neighbor nor a lone farm is given away" {
  expect band_among(30, [30, 300, 320, 600, 700, 800]) == Band { over: 0, up_to: 500 }
  expect band_among(1_500, [20, 40, 60, 120, 140, 160, 1_500]) == Band { over: 100, up_to: 2_000 }
  expect band_among(9_000, [20, 40, 60, 9_000]) == Band { over: 0, up_to: none }
  expect band_among(20, [20, 140]) == Band { over: 0, up_to: 250 }
}

test "a mark isn't used if it would set apart one or two of the homes that could have sent a post" {
  street = [20, 60, 100, 101, 180, 250, 300, 400, 480]
  expect band_for(each(20, 101), street, [20, 60, 100, 101, 180]) == Band { over: 0, up_to: 250 }
  expect band_for(101, street, [101, 180, 250, 300]) == Band { over: 100, up_to: 500 }
  expect band_for(101, street, street[..6]) == Band { over: 100, up_to: 250 }
}

type Walk = Int where 1 <= it <= 6_000

test "every household that fits a band would have been given that same band" (drawn: List<Walk>) {
  neighbors = drawn.map(walk => Int(walk))
  band = band_among(neighbors.first() else return, neighbors)
  for walk in neighbors {
    if band.over < walk <= (band.up_to else walk) { expect band_among(walk, neighbors) == band }
  }
}
