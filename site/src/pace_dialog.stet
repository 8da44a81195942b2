// The form for the size of the rings, and how many households widen one.
import editing { Draft }
import ../../src/street_map { PaceForm }
import ./form_dialog { FormButtons, FormDialog }
import ./layout { Field }

pub view PaceDialog(pace: PaceForm, on.close) {
  var draft = Draft.of(pace)

  <FormDialog title="How new posts spread" on.close={on.close()}>
    <form
      edits={edit @draft}
      key={1}
      on.submit={
        await Server.street_map.set_pace(form)
        await on.close()
      }
    >
      <Field
        label="Households in the first ring"
        hint="The second ring has twice as many, the third three times, and so on."
        value={edit @draft.first_ring}
        inputmode="numeric"
        required
      />
      <Field
        label="Percent who have to pass it on"
        hint="That's of the households in the outermost ring, rounded up."
        value={edit @draft.percent}
        inputmode="numeric"
        required
      />
      <FormButtons label="Save" on.cancel={on.close()}/>
    </form>
  </FormDialog>
}
