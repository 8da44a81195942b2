// A sketch of the homes and their paths.
import extra/zoomable { Zoomable }
import ../../src/street_map { MappedHome, Overview, Spot }

const margin = 25
const least_width = 300

// The households are colored by the ring that they'd be in, for a post from the `chosen` home. Tab
// skips the homes, since the table below has a button for each.
pub view MapDrawing(map: Overview, chosen: Text, on.choose: Text) {
  live rings = Server.street_map.rings_around(chosen)
  live spots = Map.of(map.homes, home => (home.id, home.spot))
  live across = extent(map.homes.map(home => home.spot.east), least_width)
  live down = extent(map.homes.map(home => home.spot.south), 0)

  <div>
    <Zoomable label="Map of the homes" most={24.0}>
      <svg
        viewBox="{@across.0} {@down.0} {@across.1} {@down.1}"
        role="group"
        aria-label="The homes and their paths"
      >
        for path in map.paths key (path.from, path.to) {
          <Path from={@spots[path.from]} to={@spots[path.to]} meters={path.meters}/>
        }
        for home in map.homes {
          <House
            home={home}
            ring={@rings?.get(home.id) else 0}
            is_chosen={home.id == chosen}
            role="button"
            tabindex="-1"
            aria-label="Choose {home.address}"
            on.click={on.choose(home.id)}
            on.keydown.enter={on.choose(home.id)}
          />
        }
        for street, spot in street_labels(map.homes) {
          <text class="street" x={spot.east + 8} y={spot.south + 16}>{street}</text>
        }
      </svg>
    </Zoomable>
    <Legend/>
  </div>
}

view Legend() {
  <div class="row legend">
    <span><i class="chosen"></i>"Chosen home"</span>
    <span><i class="ring-1"></i>"First ring"</span>
    <span><i class="ring-2"></i>"Second"</span>
    <span><i class="ring-3"></i>"Third"</span>
    <span><i></i>"Others"</span>
    <span><i class="vacant"></i>"Empty or only invited"</span>
    <span class="end">"Paths are in meters"</span>
  </div>
}

// Each street is named beside the home in the middle of it.
fn street_labels(homes: [MappedHome]) -> Map<Text, Spot> {
  var streets = Map<Text, List<Spot>>()
  for home in homes {
    if home.address.cut(' ').1 is some(street) { streets.get_or_insert(street, []).push(home.spot) }
  }

  Map.of_pairs(streets.map((street, spots) => (street, spots[spots.size / 2])))
}

// Where the drawing starts in one direction, and its length.
fn extent(positions: [Int], least: Int) -> (Int, Int) {
  (low, high) = (positions.min() else 0, positions.max() else 0)
  length = max(least, high - low + 2 * margin)
  ((low + high - length) / 2, length)
}

view Path(from: Spot, to: Spot, meters: Int) {
  <line x1={from.east} y1={from.south} x2={to.east} y2={to.south}/>
  <text class="length" x={(from.east + to.east) / 2} y={(from.south + to.south) / 2}>
    "{meters}"
  </text>
}

view House(home: MappedHome, ring: Int, is_chosen: Bool, ...g) {
  <g
    class="house ring-{ring}"
    class.chosen={is_chosen}
    class.vacant={not home.is_lived_in}
    transform="translate({home.spot.east} {home.spot.south})"
    data-tip={home.address}
    ...
  >
    <path d="M0 -10 L8 -4 V7 H-8 V-4 Z"/>
    <text y="1">{home.address.cut(' ').0.first_bytes(4)}</text>
  </g>
}
