// Phrases that several screens use.
import ../../src/board { Band }

pub const no_readers = "No home has this now, because the neighborhood has changed. Write it again to reach your neighbors."

// The writer of a post that isn't signed has no name.
pub fn name(given: Text?) -> Text { given else "A neighbor" }

pub fn households(count: Int) -> Text { count.with_noun("household", "households") }

pub fn homes(count: Int) -> Text { count.with_noun("home", "homes") }

pub fn distance(band: Band) -> Text {
  limit = band.up_to
    else return if band.over == 0 { "In the neighborhood" } else { "Over {length(band.over)} away" }
  if band.over == 0 {
    "Within {length(limit)}"
  } else {
    "{length(band.over)} to {length(limit)} away"
  }
}

fn length(meters: Int) -> Text {
  if meters % 1_000 == 0 { "{meters / 1_000} km" } else { "{meters} m" }
}

expect distance(Band { over: 0, up_to: 100 }) == "Within 100 m"
expect distance(Band { over: 500, up_to: 1_000 }) == "500 m to 1 km away"
expect distance(Band { over: 2_000, up_to: none }) == "Over 2 km away"
expect distance(Band { over: 0, up_to: none }) == "In the neighborhood"
