// The forms that invite someone, and say where they live.
import editing { Draft }
import widgets/combobox
import ../../src/people { Person }
import ../../src/residents
import ../../src/roles { Role }
import ../../src/street_map { MappedHome }
import ./form_dialog { FormButtons, FormDialog }
import ./home_picker { HomePicker }
import ./layout { Field }

pub view InviteDialog(homes: List<MappedHome>, is_admin: Bool, on.close) {
  <FormDialog title="Invite someone" on.close={on.close()}>
    <form
      on.submit={
        // allow(unchecked-edit): This only adds a person, and no field starts from a saved value.
        await Server.people.invite(form)
        await on.close()
      }
    >
      <Field label="Their name" name="name" required autocomplete="off"/>
      <Field label="Their email" name="email" type="email" required autocomplete="off"/>
      <HomePicker label="Their home" name="home_id" homes={homes}/>
      <label>
        "Their role"
        <select name="role">
          for role in Role.all.filter(it => is_admin or it is :member) key role {
            <option value={role}>{role.name}</option>
          }
        </select>
      </label>
      if is_admin {
        <p class="muted">"An admin can demote or disable any other admin, including you."</p>
      }
      <FormButtons label="Invite" on.cancel={on.close()}/>
    </form>
  </FormDialog>
}

pub view HomeDialog(person: Person, homes: List<MappedHome>, on.close) {
  var draft = Draft.of(person.home_id)
  var search = ""

  <FormDialog title="Where does {person.name} live?" on.close={on.close()}>
    if person.claimed is some(address) { <p>"They say: {address}"</p> }
    <form
      edits={edit @draft}
      key={person.id}
      on.submit={
        await Server.residents.set_home(person.id, form)
        await on.close()
      }
    >
      <div>
        <label>
          "Their home"
          <combobox.SelectField
            value={edit @draft}
            options={home_picker.matching(homes, @search)}
            saved={person.home_id.map(id => combobox.Option { value: id, label: person.address })}
            on.search={@search = value}
            placeholder="Type an address"
          />
        </label>
        <small class="hint">"Leave this blank if they've moved away."</small>
      </div>
      <FormButtons label="Save" on.cancel={on.close()}/>
    </form>
  </FormDialog>
}
