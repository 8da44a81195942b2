// The form for a row of new homes.
import ../../share/house_numbers
import ../../src/homes { Approach, Direction, Meters, NewRow, StreetName }
import ../../src/street_map { MappedHome }
import ./form_dialog { FormButtons, FormDialog }
import ./home_picker { HomePicker }
import ./layout { Field }
import ./wording

data Fields {
  street: StreetName,
  numbers: Text,
  spacing: Meters,
  direction: Direction,
  from: Text? = none,
  meters: Meters = 30,
  side: Direction = :south,
}

fn add_homes(fields: Fields) {
  Fields { street, numbers, spacing, direction, from, meters, side } = fields
  approach = from.map(id => Approach { from: id, meters, direction: side })
  _ = await Server.homes.add_row(NewRow { street, numbers, spacing, direction, approach })
}

pub view AddHomesDialog(listed: List<MappedHome>, on.close) {
  var numbers = ""
  live count = house_numbers.parse(@numbers)?.size

  <FormDialog title="Add a row of homes" on.close={on.close()}>
    <form
      on.submit={
        // allow(unchecked-edit): This only adds homes, and no field starts from a saved value.
        await add_homes(form)
        await on.close()
      }
    >
      <Field label="Street" name="street" required autofocus/>
      <Field
        label="House numbers"
        hint="In walking order, as in “1, 3, 5a”, “1-8” or “2-20 even”."
        name="numbers"
        required
        on.input={@numbers = value}
      />
      <div class="pair">
        <Field label="Meters between them" name="spacing" value="20" inputmode="numeric" required/>
        <DirectionField label="The row runs" name="direction" value="east"/>
      </div>
      <div class="stack" hidden={listed.is_empty()}>
        <HomePicker label="Join the first one to (optional)" name="from" homes={listed}/>
        <div class="pair">
          <Field
            label="Meters from that home"
            name="meters"
            value="30"
            inputmode="numeric"
            required
          />
          <DirectionField label="To its" name="side" value="south"/>
        </div>
      </div>
      <FormButtons
        label={if @count is some(count) { "Add {wording.homes(count)}" } else { "Add" }}
        on.cancel={on.close()}
      />
    </form>
  </FormDialog>
}

view DirectionField(label: Str, ...select) {
  <label>
    {label}
    <select ...>
      for direction in Direction.all { <option value={direction.name}>{direction.name}</option> }
    </select>
  </label>
}
