// The stewards' map. For anyone else its query is refused, and they get the error page.
import icons { Icon }
import ../../src/street_map { Overview }
import ./add_homes_dialog { AddHomesDialog }
import ./home_panel { HomePanel }
import ./homes_table { HomesTable }
import ./layout { Shell }
import ./map_drawing { MapDrawing }
import ./pace_dialog { PaceDialog }
import ./wording

view MapScreen(edit home: Text = "") at "/map" in Shell {
  live map = await Server.street_map.overview()
  var is_adding = false
  var is_setting_pace = false

  <title>"Map"</title>
  <main class="flow">
    <header>
      <hgroup><h1>"The neighborhood"</h1><p>{summary(@map)}</p></hgroup>
      <button on.click={@is_setting_pace = true}><Icon name={icons.radio}/>"Ring sizes"</button>
      <button class="primary" on.click={@is_adding = true}>
        <Icon name={icons.plus}/>"Add homes"
      </button>
    </header>
    if @map.homes.is_empty() {
      <p class="empty">"No homes are listed yet. Begin with one side of one street."</p>
    } else {
      <CutOffWarning map={@map}/>
      <div class="with-aside">
        <MapDrawing map={@map} chosen={@home} on.choose={@home = value}/>
        <aside id="chosen-home" class="card stack" tabindex="-1">
          if @map.homes.first_where(it => it.id == @home) is some(chosen) {
            <HomePanel key={chosen.id} home={chosen} map={@map}/>
          } else {
            <h2>"Choose a home"</h2>
            <p>
              "Pick one on the map or in the list, to see its paths and how a post from it would spread."
            </p>
            <p class="muted">
              "A post starts with {wording.households(@map.pace.first_ring)}, and gains a ring when {@map.pace.percent}% of its outermost one pass it on."
            </p>
          }
        </aside>
      </div>
      <HomesTable
        homes={@map.homes}
        on.choose={
          @home = value
          Window.focus("chosen-home")
        }
      />
    }
    if @is_adding {
      <AddHomesDialog listed={@map.homes} on.close={@is_adding = false}/>
    }
    if @is_setting_pace {
      <PaceDialog pace={@map.pace} on.close={@is_setting_pace = false}/>
    }
  </main>
}

fn summary(map: Overview) -> Text {
  lived_in = map.homes.count(home => home.is_lived_in)
  "{wording.homes(map.homes.size)} · {lived_in} lived in · {map.paths.size.with_noun("path", "paths")}"
}

view CutOffWarning(map: Overview) {
  live cut_off = map.homes.filter(home => home.is_cut_off)

  if @cut_off.first() is some(first) {
    others = if @cut_off.size > 1 { " and {@cut_off.size - 1} more" } else { "" }
    <div class="alert warning">
      "No path joins {first.address}{others} to the rest, so posts can't cross."
    </div>
  }
}
