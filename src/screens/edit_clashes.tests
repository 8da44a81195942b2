// Each form that edits a saved value, when someone else changes that value first.
import calls { Edit }
import test_tabs { BrowserTab, css }
import server/scenarios { wait }
import ../helpers/accounts { take_name }
import ../helpers/neighborhood { ElmRow }
import ../homes
import ../main { play }

// `theirs` is the other change, in a person's words. Add a row for each new form of this kind.
table Form | field: Str                       | mine: Str    | theirs: Str  | button: Str {
  home     | "Their home"                     | "11 Elm Row" | "9 Elm Row"  | "Save"
  address  | "Its address"                    | "1b Elm Row" | "1a Elm Row" | "Save"
  length   | "Length in meters"               | "45"         | "77"         | "Save"
  pace     | "Percent who have to pass it on" | "45"         | "77"         | "Save"
  name     | "Your name"                      | "Addie"      | "Adam"       | "Save name"
}

fn open(form: Form, elm: ElmRow) -> BrowserTab {
  (address, clicks): (Text, List<Text>) = match form {
    :home => ("/people", ["Change the home of owner10@example.com"])
    :address => ("/map?home={elm.home(1)}", ["Change this home", "Correct the address"])
    :length => ("/map?home={elm.home(1)}", ["Correct the path to 2 Elm Row"])
    :pace => ("/map", ["Ring sizes"])
    :name => ("/account", [])
  }

  tab = elm.steward.open_tab(address)
  for target in clicks { tab.click(target) }
  tab
}

fn change_elsewhere(form: Form, elm: ElmRow) {
  match form {
    :home => elm.move(elm.owner_id(10), from: 10, to: 9)
    :address => {
      _ = elm.steward.send(Server.homes.rename(elm.home(1), Edit.of("1 Elm Row", "1a Elm Row")))
    }
    :length => elm.set_length(1, 2, was: 30, now: 77)
    :pace => elm.set_pace(first_ring: 5, percent: 77)
    :name => take_name(elm.steward, "Adam")
  }
}

test "a form says in words what someone else has changed, and never shows an id"
    with scenarios, test_tabs {
  set_time_limit(2m)
  form = each(Form.all)
  play(() => {
    elm = ElmRow()
    tab = open(form, elm)
    tab.type(form.field, form.mine)
    change_elsewhere(form, elm)
    wait(5s)
    for button in [form.button, "Use theirs"] {
      tab.click(button)
      shown = tab.texts(css("body")).join(" ") + tab.value(form.field)
      expect not elm.home_ids.any(id => shown.contains(id))
      expect shown.contains("changed to “{form.theirs}”") == (button == form.button)
    }

    expect tab.value(form.field) == form.theirs
  })
}
