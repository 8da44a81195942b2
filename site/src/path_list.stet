// The paths from one home, and the forms that add and correct them.
import editing { Draft }
import icons { Icon }
import widgets/dialog
import ../../src/paths { Meters }
import ../../src/street_map { MappedHome, Overview }
import ./form_dialog { FormButtons, FormDialog }
import ./home_picker { HomePicker }
import ./layout { Field }

data PathTo { key id: Text, address: Text, meters: Meters }

fn paths_from(home_id: Str, map: Overview) -> List<PathTo> {
  map.paths.filter_map(path => {
    id = if path.from == home_id {
      path.to
    } else if path.to == home_id {
      path.from
    } else {
      return none
    }

    other = try map.homes.first_where(home => home.id == id)
    some(PathTo { id, address: other.address, meters: path.meters })
  })
}

pub view PathList(home: MappedHome, map: Overview) {
  var is_adding = false

  <div>
    <h3>"Paths"</h3>
    <ul class="list" tabindex="-1">
      for path in paths_from(home.id, map) { <PathRow from={home.id} path={path}/> }
    </ul>
  </div>
  <button on.click={@is_adding = true}><Icon name={icons.route}/>"Add a path"</button>
  if @is_adding {
    <NewPathDialog home={home} map={map} on.close={@is_adding = false}/>
  }
}

view PathRow(from: Text, path: PathTo) {
  var is_editing = false

  <li>
    <div><a href="/map?home={path.id}">{path.address}</a></div>
    <button
      class="ghost small"
      aria-label="Correct the path to {path.address}"
      on.click={@is_editing = true}
    >
      "{path.meters} m"
      <Icon name={icons.pencil}/>
    </button>
    <button
      class="ghost icon small"
      aria-label="Remove the path to {path.address}"
      on.click={
        if await dialog.confirm(
          "Remove the path to {path.address}?",
          accept: "Remove it",
          is_destructive: true,
        ) {
          await Server.paths.remove(from, path.id)
        }
      }
    >
      <Icon name={icons.x}/>
    </button>
    if @is_editing {
      <LengthDialog from={from} path={path} on.close={@is_editing = false}/>
    }
  </li>
}

view LengthDialog(from: Text, path: PathTo, on.close) {
  var draft = Draft.of(path.meters)

  <FormDialog title="The path to {path.address}" on.close={on.close()}>
    <form
      edits={edit @draft}
      key={path.id}
      on.submit={
        await Server.paths.set_length(from, path.id, form)
        await on.close()
      }
    >
      <Field label="Length in meters" value={edit @draft} inputmode="numeric" required autofocus/>
      <FormButtons label="Save" on.cancel={on.close()}/>
    </form>
  </FormDialog>
}

view NewPathDialog(home: MappedHome, map: Overview, on.close) {
  <FormDialog title="A path from {home.address}" on.close={on.close()}>
    <form
      on.submit={
        // allow(unchecked-edit): This only adds a path, and no field starts from a saved value.
        await Server.paths.add(home.id, form)
        await on.close()
      }
    >
      <HomePicker
        label="Leads to"
        name="to"
        homes={map.homes.filter(other => other.id != home.id)}
        is_required={true}
      />
      <Field label="Length in meters" name="meters" inputmode="numeric" required/>
      <FormButtons label="Add the path" on.cancel={on.close()}/>
    </form>
  </FormDialog>
}
