// Reads the house numbers that a steward types. The page uses this too, to show them as they're
// typed.

pub const most_at_once = 200

// Reads a list such as "1, 3, 5a", in which "1-4", "1-9 odd" and "10-2 even" stand for runs.
// Returns none if it has no numbers, or too many.
pub fn parse(typed: Str) -> List<Text>? {
  var numbers = List<Text>()
  for part in typed.split(',') {
    if part.is_blank() { continue }
    if parse_run(part) is some(run) { numbers.append(run) } else { numbers.push(part.trim()) }
    if numbers.size > most_at_once { return none }
  }

  if numbers.is_empty() { none } else { numbers }
}

fn parse_run(part: Str) -> List<Text>? {
  text = part.trim().lower_ascii().replace("–", "-")
  (range, remainder) = split_side(text)
  (from, to) = range.cut('-')
  (first, last) = (try house_number(from), try house_number(try to))
  var run = List<Text>()
  for number in min(first, last)..=max(first, last) {
    if remainder is none or remainder == number % 2 { run.push("{number}") }
    if run.size > most_at_once { break }  // That's enough for `parse` to refuse it.
  }

  if first > last { run.reverse() }
  run
}

// Takes "odd" or "even" off the end, and gives it as a remainder.
fn split_side(text: Str) -> (Str, Int?) {
  if text.strip_suffix("odd") is some(range) { return (range, 1) }
  if text.strip_suffix("even") is some(range) { return (range, 0) }
  (text, none)
}

fn house_number(text: Str) -> Int? { Int(try u32.of(try text.trim().to_int())) }

expect parse("1, 3 ,5a,") == ["1", "3", "5a"]
expect parse("1-3, 7-b") == ["1", "2", "3", "7-b"]
expect parse("1 - 6 Odd, 6–1 even") == ["1", "3", "5", "6", "4", "2"]
expect parse("1-200")?.size == 200
expect parse(each("", " , ", "2-2 odd", "1-201", "1-4000000000")) is none
