// The home that a steward has chosen on the map.
import editing { Draft }
import icons { Icon }
import widgets/dialog
import widgets/menus
import ../../src/homes
import ../../src/homes { Direction }
import ../../src/street_map { MappedHome, Overview }
import ./form_dialog { FormButtons, FormDialog }
import ./layout { Field }
import ./path_list { PathList }

pub view HomePanel(home: MappedHome, map: Overview) {
  var is_renaming = false

  action remove() {
    skip if running

    detail = "Its paths go with it, so walks will no longer lead past it."
    if await dialog.confirm(
      "Remove {home.address}?",
      detail,
      accept: "Remove it",
      is_destructive: true,
    ) {
      await Server.homes.remove(home.id)
    }
  }

  <div>
    <div class="row">
      <h2>{home.address}</h2>
      <menus.Menu class="ghost icon end" aria-label="Change this home">
        view label() { <Icon name={icons.ellipsis}/> }
        <menus.MenuItem on.click={@is_renaming = true}>"Correct the address"</menus.MenuItem>
        <menus.MenuItem on.click={remove()}>"Remove this home"</menus.MenuItem>
      </menus.Menu>
    </div>
    <p class="muted">
      if home.residents.is_empty() { "Nobody is listed here." } else { {home.residents.join(", ")} }
    </p>
    if not home.is_lived_in and not home.residents.is_empty() {
      <p class="muted">"It's in no ring until someone here accepts their invitation."</p>
    }
  </div>
  <PathList home={home} map={map}/>
  <div class="row">
    <small class="muted">"Move it on the sketch"</small>
    <div class="end">
      for direction in [Direction.west, :north, :south, :east] {
        <button
          class="ghost icon small"
          aria-label="Move it {direction.name}"
          on.click={Server.homes.nudge(home.id, direction)}
        >
          <Arrow direction={direction}/>
        </button>
      }
    </div>
  </div>
  if @is_renaming {
    <AddressDialog home={home} on.close={@is_renaming = false}/>
  }
}

view Arrow(direction: Direction) {
  <Icon
    name={match direction {
      :west => icons.arrow_left
      :north => icons.arrow_up
      :south => icons.arrow_down
      :east => icons.arrow_right
    }}
  />
}

view AddressDialog(home: MappedHome, on.close) {
  var draft = Draft.of(home.address)

  <FormDialog title="Correct the address" on.close={on.close()}>
    <form
      edits={edit @draft}
      key={home.id}
      on.submit={
        await Server.homes.rename(home.id, form)
        await on.close()
      }
    >
      <Field label="Its address" value={edit @draft} required autofocus/>
      <FormButtons label="Save" on.cancel={on.close()}/>
    </form>
  </FormDialog>
}
