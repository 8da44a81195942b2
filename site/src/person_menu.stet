// What a steward or an admin can do to someone's account.
import icons { Icon }
import widgets/dialog
import widgets/menus { Menu, MenuItem }
import widgets/toasts
import ../../src/people { Person }
import ../../src/roles { Role }

pub view PersonMenu(person: Person, is_admin: Bool) {
  action invite_again() {
    skip if running

    await Server.people.invite_again(person.id)
    toasts.show("A new invitation is on its way.")
  }

  action disable() {
    skip if running

    detail = "They won't be able to sign in, and will no longer be listed at a home."
    if await dialog.confirm(
      "Disable {person.name}?",
      detail,
      accept: "Disable them",
      is_destructive: true,
    ) {
      await Server.people.set_disabled(person.id, true)
    }
  }

  <Menu class="ghost icon small" aria-label="Change {person.email}">
    view label() { <Icon name={icons.ellipsis}/> }
    for role in Role.all.filter(it => is_admin and it != person.role) key role {
      <MenuItem on.click={Server.people.set_role(person.id, role)}>"Make {role.name}"</MenuItem>
    }
    if person.is_invited {
      <MenuItem on.click={invite_again()}>"Invite again"</MenuItem>
      <MenuItem on.click={Server.people.withdraw(person.id)}>"Withdraw the invitation"</MenuItem>
    }
    if person.is_disabled {
      <MenuItem on.click={Server.people.set_disabled(person.id, false)}>"Enable"</MenuItem>
    } else {
      <MenuItem on.click={disable()}>"Disable"</MenuItem>
    }
  </Menu>
}
