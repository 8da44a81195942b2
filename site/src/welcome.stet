// What people see before they can read the board: a visitor signs in, and a newcomer waits.
import icons { Icon }
import ../../src/account
import ../../src/residents
import ./layout { Field }
import ./ring_drawing { RingDrawing }
import ./sign_in { SignInForm }

pub view VisitorWelcome() {
  <main class="welcome">
    <div class="stack">
      <RingDrawing rings={[5, 10, 15]} reached={2}/>
      <h1>"Word Down the Street"</h1>
      <p>"A lost cat matters for a few blocks. A burst water main matters to everyone."</p>
      <p class="muted">
        "Here a post starts with your nearest neighbors, and travels only as far as they pass it on."
      </p>
    </div>
    <SignInForm/>
  </main>
}

pub view NewcomerWelcome() {
  live is_steward = Server.account.is_steward()
  live home = Server.residents.my_home()

  <main class="flow narrow">
    if @is_steward == true {
      <StewardSteps/>
    } else if @is_steward == false and @home is some(home) {
      <AddressForm claimed={home.claimed}/>
    }
  </main>
}

view AddressForm(claimed: Text?) {
  <div class="card stack">
    <RingDrawing rings={[5, 10]} reached={0}/>
    <h1>"Which home is yours?"</h1>
    <p>
      "Posts travel from home to home, so your board opens once a steward has listed you at yours."
    </p>
    if claimed is some(address) {
      <p class="alert success" role="status">
        "You've told the stewards that you live at {address}."
      </p>
    }
    <form
      key={1}
      on.submit={
        await Server.residents.claim_address(form)
        form.reset()
      }
    >
      <Field
        label="Your address"
        hint="Only stewards will see this."
        name="address"
        required
        autocomplete="street-address"
      />
      <button class="primary">"Tell the stewards"</button>
    </form>
  </div>
}

view StewardSteps() {
  <div class="card stack">
    <h1>"Set up your neighborhood"</h1>
    <p>"First list the homes, and the paths between them."</p>
    <a class="button primary" href="/map"><Icon name={icons.map}/>"Draw the map"</a>
    <p>"Then say who lives where. Your own board opens once you've given yourself a home."</p>
    <a class="button" href="/people"><Icon name={icons.users}/>"List the residents"</a>
  </div>
}
