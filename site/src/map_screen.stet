// The stewards' map. For anyone else its query is refused, and they get the error page.
import icons { Icon }
import ../../src/street_map { Overview }
import ./add_homes_dialog { AddHomesDialog }
import ./homes_table { HomesTable }
import ./layout { Shell }
import ./map_drawing { MapDrawing }
import ./wording

view MapScreen() at "/map" in Shell {
  live map = await Server.street_map.overview()
  var is_adding = false

  <title>"Map"</title>
  <main class="flow">
    <header>
      <hgroup><h1>"The neighborhood"</h1><p>{summary(@map)}</p></hgroup>
      <button class="primary" on.click={@is_adding = true}>
        <Icon name={icons.plus}/>"Add homes"
      </button>
    </header>
    if @map.homes.is_empty() {
      <p class="empty">"No homes are listed yet. Begin with one side of one street."</p>
    } else {
      <CutOffWarning map={@map}/>
      <MapDrawing map={@map}/>
      <HomesTable homes={@map.homes}/>
    }
    if @is_adding {
      <AddHomesDialog listed={@map.homes} on.close={@is_adding = false}/>
    }
  </main>
}

fn summary(map: Overview) -> Text {
  lived_in = map.homes.count(home => not home.residents.is_empty())
  "{wording.homes(map.homes.size)} · {lived_in} lived in · {map.paths.size.with_noun("path", "paths")}"
}

view CutOffWarning(map: Overview) {
  live cut_off = map.homes.filter(home => home.is_cut_off)

  if @cut_off.first() is some(first) {
    others = if @cut_off.size > 1 { " and {@cut_off.size - 1} more" } else { "" }
    <p class="alert warning">
      "No path joins {first.address}{others} to the rest, so posts can't cross."
    </p>
  }
}
