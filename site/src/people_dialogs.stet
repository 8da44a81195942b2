// The forms that invite someone, and say where they live.
import calls { Edit }
import form_state
import widgets/combobox
import ../../src/people { Person }
import ../../src/residents
import ../../src/roles { Role }
import ../../src/street_map { MappedHome }
import ./form_dialog { FormButtons, FormDialog }
import ./home_picker { HomePicker }
import ./layout { Field }

pub view InviteDialog(homes: List<MappedHome>, is_admin: Bool, on.close) {
  <FormDialog title="Invite someone" on.close={on.close()}>
    <form
      on.submit={
        // allow(unchecked-edit): This only adds a person, and no field starts from a saved value.
        await Server.people.invite(form)
        await on.close()
      }
    >
      <Field label="Their name" name="name" required autocomplete="off"/>
      <Field label="Their email" name="email" type="email" required autocomplete="off"/>
      <HomePicker label="Their home" name="home_id" homes={homes}/>
      <label>
        "Their role"
        <select name="role">
          for role in Role.all.filter(it => is_admin or it is :member) key role {
            <option value={role}>{role.name}</option>
          }
        </select>
      </label>
      if is_admin {
        <p class="muted">"An admin can demote or disable any other admin, including you."</p>
      }
      <FormButtons label="Invite" on.cancel={on.close()}/>
    </form>
  </FormDialog>
}

// This has no Draft, which would quote a home's id when it asks about someone else's change.
pub view HomeDialog(person: Person, homes: List<MappedHome>, on.close) {
  // The server refuses a save unless this is still their home.
  var known_home_id = person.home_id

  task follow_until_edited {
    run while not form_state.is_dirty("their-home")
    restart on person.home_id

    @known_home_id = person.home_id
  }

  fn save(home_id: Text?) {
    _ = await Server.residents.set_home(person.id, Edit.of(@known_home_id, home_id))
  }

  <FormDialog title="Where does {person.name} live?" on.close={on.close()}>
    if person.claimed is some(address) { <p>"They say: {address}"</p> }
    <form
      id="their-home"
      key={person.id}
      on.submit={
        // allow(unchecked-edit): `save` sends the home that this replaces, for the server to check.
        await save(form)
        await on.close()
      }
    >
      <HomePicker
        label="Their home"
        name="home_id"
        homes={homes}
        initial={person.home_id.map(id => combobox.Option { value: id, label: person.address })}
        hint="Leave this blank if they've moved away."
      />
      if form_state.is_dirty("their-home") and person.home_id != @known_home_id {
        <div class="stack">
          <p class="alert" role="alert">{describe_move(person)}</p>
          <div class="row">
            <button type="button" on.click={@known_home_id = person.home_id}>"Keep mine"</button>
            <button type="button" on.click={form.reset()}>"Use theirs"</button>
          </div>
        </div>
      }
      <FormButtons label="Save" on.cancel={on.close()}/>
    </form>
  </FormDialog>
}

fn describe_move(person: Person) -> Text {
  if person.home_id is none {
    return "This changed while you were editing. They now have no home."
  }

  "This changed to “{person.address}” while you were editing."
}
