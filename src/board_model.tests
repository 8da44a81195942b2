// Compares every board with a plain model, while people post, press and move, and paths change.
import server/backend
import ./board
import ./helpers/towns { Stretch, add_home, press_directly, write_directly }
import ./rings
import ./rough_distance { Band }
import ./spreading
import ./state { State }

const home_count = 10

// A home, or the person who starts out in it.
type Number = Int where 0 <= it < home_count

type Step =
  | write(person: Number)
  | press(person: Number)
  | press_in_turn(people: [Number; 3])
  | move(person: Number, to: Number?)
  | swap_homes(person: Number, other: Number)
  | set_path(from: Number, to: Number, stretch: Stretch?)

type Steps = List<Step> where it.size <= 14  // So that a board has one page.

// `pressed` has the home that each person last pressed from. `first_seen` has the distance on each
// home's card from before any change.
data ModelPost {
  writer: Int,
  origin: Int,
  edges: List<Int> = [],
  pressed: Map<Int, Int> = Map(),
  is_before_a_change: Bool = false,
  first_seen: Map<Int, Band> = Map(),
}

// `history` has a post with no home when it's written, and with each home when it first comes
// there.
data Model {
  homes: Map<Int, Int>,
  paths: Map<(Int, Int), Int>,
  posts: List<ModelPost> = [],
  history: List<(Int, Int?)> = [],
}

fn Model.walks(self, origin: Int) -> Map<Int, Int> {
  var found = Map.of_pairs([(origin, 0)])
  for _ in 0..home_count {
    for (a, b), meters in @paths {
      for (from, to) in [(a, b), (b, a)] {
        total = (found.get(from) else continue) + meters
        found[to] = min(total, found.get(to) else total)
      }
    }
  }

  found
}

// The households that are past `inner` and within `outer`, with their walks.
fn Model.between(self, post: ModelPost, inner: Int, outer: Int) -> Map<Int, Int> {
  @walks(post.origin).filter((home, walk) => inner < walk <= outer and @homes.values().has(home))
}

fn Model.rings(self, post: ModelPost) -> List<List<Int>> {
  edges = [0] + post.edges
  every_ring = List.filled_by(post.edges.size, i => @between(post, edges[i], edges[i + 1]).keys())
  every_ring.filter(ring => not ring.is_empty())
}

fn Model.widened(self, take post: ModelPost) -> ModelPost {
  var beyond = @between(post, post.edges.last() else 0, Int.max_value()).values().sorted()
  beyond.truncate(3 * (post.edges.size + 1))
  if beyond.last() is some(edge) { post.edges.push(edge) }
  post
}

// A household is its people, so it has pressed only if one of those who live there now did.
fn Model.has_pressed(self, home: Int, post: ModelPost) -> Bool {
  @homes.any((person, theirs) => theirs == home and post.pressed.get(person) == home)
}

fn Model.are_enough(self, ring: [Int], post: ModelPost) -> Bool {
  ring.count(home => @has_pressed(home, post)) * 2 >= ring.size
}

fn Model.pressed_by(self, person: Int, take post: ModelPost) -> ModelPost {
  (some(home), some(ring)) = (@homes.get(person), @rings(post).last()) else return post
  if person == post.writer or not ring.has(home) or @widened(post) == post { return post }
  if @has_pressed(home, post) and not @are_enough(ring, post) { return post }
  post.pressed[person] = home
  if @are_enough(ring, post) { @widened(post) } else { post }
}

fn Model.note_arrivals(edit self) {
  for id, post in copy @posts {
    if not @history.has((id, none)) { @history.push((id, none)) }
    for home, walk in @walks(post.origin) {
      is_new = not @history.has((id, some(home)))
      if is_new and post.edges.any(edge => walk <= edge) { @history.push((id, some(home))) }
    }
  }
}

// A writer also sees their post at a home that it has never come to.
fn Model.place_of(self, id: Int, home: Int) -> Int {
  @history.find((id, some(home))) else @history.find((id, none)) else panic("it was written")
}

const noon = Moment.epoch()

fn Model.now(self) -> Moment { noon + 1s * @history.size }

fn take_step(edit db: State, edit model: Model, step: Step) {
  (paths, households) = (copy model.paths, Set.of(model.homes.values()))
  before = copy db
  carry_out(edit db, edit model, step)
  if step is :swap_homes(_, _) { return }  // That's two transactions, which have been counted.
  db.map_version = db.map_version_after(before)
  spreading.along_new_paths(edit db, before)
  model.note_arrivals()
  if model.paths != paths or Set.of(model.homes.values()) != households {
    for edit post in model.posts { post.is_before_a_change = true }
  }
}

fn carry_out(edit db: State, edit model: Model, step: Step) {
  match step {
    :write(person) => {
      origin = model.homes.get(person) else return
      written = model.widened(ModelPost { writer: person, origin })
      write_directly(edit db, "{person}", "{model.posts.size}", now: model.now()) catch _ {
        expect written.edges.is_empty()
        return
      }

      expect not written.edges.is_empty()
      model.posts.push(written)
    }
    :press(person) => for id in 0..model.posts.size {
      press_directly(edit db, "{person}", "{id}", model.now()) catch _ {}
      model.posts[id] = model.pressed_by(person, model.posts[id])
      model.note_arrivals()
    }
    :press_in_turn(people) => for person in people {
      take_step(edit db, edit model, :press(person))
    }
    :move(person, some(home)) => {
      db.move_in("{person}", "{home}")
      model.homes[person] = home
    }
    :move(person, none) => {
      db.move_out("{person}")
      model.homes.swap_remove(person)
    }
    :swap_homes(person, other) => {
      homes = [person, other].map(it => Number.of(try model.homes.get(it)))
      take_step(edit db, edit model, :move(person, homes[1]))
      take_step(edit db, edit model, :move(other, homes[0]))
    }
    :set_path(from, to, some(stretch)) if from != to => {
      db.set_path("{from}", "{to}", stretch.meters)
      model.paths[(min(from, to), max(from, to))] = stretch.meters
    }
    :set_path(from, to, _) => {
      db.paths.remove(state.path_key("{from}", "{to}"))
      model.paths.swap_remove((min(from, to), max(from, to)))
    }
  }
}

fn check_board(db: State, edit model: Model, person: Int, home: Int) {
  cards = board.list(backend.fake_user("{person}"), noon, db).cards
  ids = cards.filter_map(card => card.id.to_int())
  expect ids == ids.sorted_by(id => -model.place_of(id, home))
  for id, post in copy model.posts {
    has_reached =
      model.walks(post.origin).get(home) is some(walk) and post.edges.any(edge => walk <= edge)
    expect cards.count(it => it.id == "{id}") == Int(has_reached or post.writer == person)
    card = cards.first_where(it => it.id == "{id}") else continue
    match card.standing {
      :writer(reach) => {
        rings = model.rings(post)
        expect post.writer == person and reach.rings == rings.map(ring => Int(ring.size))
        expect reach.has_readers
          == model.homes.any((other, theirs) => other != person and rings.any(it => it.has(theirs)))
      }
      :housemate => expect post.writer != person and post.origin == home
      :reader(reading) => {
        expect post.writer != person and post.origin != home
        pressed = model.pressed_by(person, post)
        expect (reading.turn is :may_pass) == (pressed != post)
        if reading.turn is :may_pass and reading.still_needed is some(needed) {
          expect (needed == 1) == (pressed.edges != post.edges)
        }

        if post.is_before_a_change {
          expect reading.still_needed is none
          expect reading.distance == (post.first_seen.get(home) else Band { over: 0, up_to: none })
        } else {
          expect reading.distance
            == model.posts[id].first_seen.get_or_insert(home, reading.distance)
          expect reading.distance.holds(model.walks(post.origin)[home])
        }
      }
    }
  }
}

fn check_every_board(steps: [Step]) {
  var db = State { pace: rings.Pace { first_ring: 3, percent: 50 } }
  var model = Model { homes: Map(), paths: Map() }
  for number in 0..home_count {
    add_home(edit db, number)
    model.homes[number] = number
    if number > 0 {
      take_step(edit db, edit model, :set_path(number - 1, number, :block))
    }
  }

  for step in steps {
    take_step(edit db, edit model, step)
    for person, home in copy model.homes { check_board(db, edit model, person, home) }
  }
}

test "every board agrees with a plain model, whatever happens to the map" (
  first_writer: Number,
  steps: Steps,
) {
  check_every_board([Step.write(first_writer)] + steps)
}

// Drawn steps seldom move the very person who has pressed. The first ring is homes 1 to 3.
test "every board agrees with the model, however people move between two presses" {
  (person, other) = (each(0, 1, 2), each(1, 2, 4))
  moves: List<Step> = each(
    [:swap_homes(person, other)],
    [:move(other, person), :move(person, none)],
    [:move(other, person), :move(person, 3)],
    [:move(person, other), :move(person, person)],
  )
  check_every_board([Step.write(0), :press(1)] + moves + [Step.press_in_turn([1, other, 3])])
}

// Drawn steps seldom leave several posts up while the paths change again and again.
test "every board keeps the model's order, however its posts come and go" (
  writers: [Number; 4],
  pressers: [Number; 3],
  changes: [(Number, Number, Stretch?); 8],
) {
  redrawing = changes.map(((from, to, stretch)) => Step.set_path(from, to, stretch))
  writing = writers.map(person => Step.write(person))
  check_every_board(writing + redrawing[..4] + [Step.press_in_turn(pressers)] + redrawing[4..])
}
