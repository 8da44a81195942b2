// Turns a resident's emails on and off.
import ../../src/alerts

pub view AlertSwitch() {
  live saved = Server.alerts.are_on()
  live is_on = Server.alerts.switch.pending.last()?.args.is_on else (@saved == true)

  <label>
    <input
      type="checkbox"
      role="switch"
      checked={@is_on}
      on.change={Server.alerts.switch(checked)}
    />
    "Email me when a post reaches my home, or I get a private message"
  </label>
}
