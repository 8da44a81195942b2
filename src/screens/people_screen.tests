import calls
import sim
import test_tabs { BrowserTab, css }
import server/scenarios { checkpoint, wait }
import ../account
import ../helpers/accounts { accept, invite_by_form, joined, mailed_code, signed_in }
import ../helpers/neighborhood { ElmRow, add_street }
import ../homes { Address }
import ../main { play }
import ../residents

test "a steward lists a newcomer, invites a housemate, and moves someone out"
    with scenarios, test_tabs {
  play(() => {
    (steward, ann) = (signed_in("admin"), joined("ann"))
    _ = add_street(steward, "Elm Row", "1-3")
    ann.send(Server.residents.claim_address("number two"))
    tab = steward.open_tab("/people")
    expect tab.has_text(css(".list"), "ann says that they live at number two")
    tab.click("List ann@example.com at a home")
    tab.type("Their home", "2")
    tab.click(test_tabs.role(:option, "2 Elm Row"))
    tab.click("Save")
    expect not tab.is_visible("Waiting to be listed")

    tab.click("Invite someone")
    tab.type("Their home", "2 Elm Row")
    tab.type("Their name", "bo")
    tab.type("Their email", "bo@example.com")
    tab.click("Invite")
    expect tab.texts(css("tbody .link")) == ["Choose a home", "2 Elm Row", "2 Elm Row"]
    expect tab.texts(css("tbody tr > :nth-child(5)")) == ["Newcomer", "Resident", "Invited"]

    tab.click("Change the home of ann@example.com")
    tab.type("Their home", "")
    tab.press("enter")
    expect ann.send(Server.residents.my_home()).address is none

    tab.click("Change bo@example.com")
    tab.click("Invite again")
    tab.click("Map")
    expect tab.is_visible("3 homes · 0 lived in · 2 paths")
    expect tab.texts(css("tbody tr:nth-child(2) > *")) == ["2 Elm Row", "bo", "Invited"]
    tab.click("People")
    tab.click("Change bo@example.com")
    tab.click("Withdraw the invitation")
    tab.click("Map")
    expect tab.is_visible("3 homes · 0 lived in · 2 paths")
    expect tab.texts(css("tbody tr:nth-child(2) > *")) == ["2 Elm Row", "", "Empty"]
  })
}

fn names_and_homes(tab: BrowserTab) -> List<Text> {
  tab.texts(css("tbody tr > :first-child, tbody .link"))
}

type Sequel = accepts | is_invited_again | is_withdrawn

test "an address that's already invited is refused, and its invitation stands"
    with scenarios, test_tabs {
  set_time_limit(2m)
  sequel = each(Sequel.all)
  play(() => {
    _ = add_street(signed_in("admin"), "Elm Row", "1-9")
    (tab, at_first) = (signed_in("admin").open_tab("/people"), checkpoint())
    invite_by_form(tab, "Ann", "ann@example.com", "3 Elm Row")
    code = mailed_code("ann", at_first)
    invite_by_form(tab, "Bo", "Ann@Example.com", "9 Elm Row")
    expect tab.is_visible("That address is already invited, as Ann.")
    expect ["Their name", "Their email", "Their home"].map(field => tab.value(field))
      == ["Bo", "Ann@Example.com", "9 Elm Row"]
    tab.click("Cancel")
    wait(1m)
    expect names_and_homes(tab) == ["Admin", "Choose a home", "Ann", "3 Elm Row"]
    expect at_first.outgoing_calls("MAIL").size == 1

    since = checkpoint()
    tab.click("Change ann@example.com")
    match sequel {
      :accepts => accept(code)
      :is_invited_again => {
        tab.click("Invite again")
        accept(mailed_code("ann", since))
      }
      :is_withdrawn => {
        tab.click("Withdraw the invitation")
        invite_by_form(tab, "Bo", "ann@example.com", "9 Elm Row")
        accept(mailed_code("ann", since))
      }
    }

    account = signed_in("ann")
    expect (
      account.send(Server.account.my_name()),
      account.send(Server.residents.my_home()).address,
    ) == if sequel is :is_withdrawn { ("Bo", "9 Elm Row") } else { ("Ann", "3 Elm Row") }
  })
}

fn pick_for_number_10(elm: ElmRow, address: Str) -> BrowserTab {
  tab = elm.steward.open_tab("/people")
  tab.click("Change the home of owner10@example.com")
  tab.type("Their home", address.first_bytes(2))
  tab.click(test_tabs.role(:option, address))
  tab
}

fn address_of_number_10(elm: ElmRow) -> Text? {
  elm.owner(10).send(Server.residents.my_home()).address
}

test "a steward is told where another has moved someone, and chooses which to keep"
    with scenarios, test_tabs {
  set_time_limit(2m)
  (theirs, news) = each(
    (some(9), "This changed to “9 Elm Row” while you were editing."),
    (none, "This changed while you were editing. They now have no home."),
  )
  (pause, keeps_mine) = (each(0s, 5s), each(false, true))
  play(() => {
    elm = ElmRow()
    tab = pick_for_number_10(elm, "11 Elm Row")
    elm.move(elm.owner_id(10), from: 10, to: theirs)
    wait(pause)  // For the screen to hear of it first, or not.
    tab.click("Save")
    their_address = theirs.map(number => Text("{number} Elm Row"))
    expect address_of_number_10(elm) == their_address
    expect tab.has_text(css("dialog"), news)

    tab.click(if keeps_mine { "Keep mine" } else { "Use theirs" })
    expect tab.value("Their home") == if keeps_mine { "11 Elm Row" } else { their_address else "" }
    expect not tab.has_text(css("dialog"), news)
    tab.click("Save")
    expect tab.count(css("dialog[open]")) == 0
    expect address_of_number_10(elm) == if keeps_mine { some("11 Elm Row") } else { their_address }
  })
}

test "a form follows another steward's move until it's typed in, and no longer"
    with scenarios, test_tabs {
  play(() => {
    elm = ElmRow()
    tab = elm.steward.open_tab("/people")
    tab.click("Change the home of owner10@example.com")
    elm.move(elm.owner_id(10), from: 10, to: 9)
    wait(5s)
    expect tab.value("Their home") == "9 Elm Row" and not tab.is_visible("Keep mine")

    tab.type("Their home", "11")
    elm.move(elm.owner_id(10), from: 9, to: 8)
    wait(5s)
    tab.click(test_tabs.role(:option, "11 Elm Row"))
    for _ in 0..2 { tab.click("Save") }
    expect address_of_number_10(elm) == "8 Elm Row"

    tab.click("Keep mine")
    elm.move(elm.owner_id(10), from: 8, to: 7)
    tab.click("Save")
    expect address_of_number_10(elm) == "7 Elm Row"
    expect tab.is_visible("This changed to “7 Elm Row” while you were editing.")
  })
}

test "neither a corrected address nor the steward's own save is taken for someone else's move"
    with scenarios, test_tabs {
  number = each(10, 11)
  play(() => {
    elm = ElmRow()
    tab = pick_for_number_10(elm, "11 Elm Row")
    address: Address = if number == 10 { "10 Elm Row" } else { "11 Elm Row" }
    _ = elm.steward.send(Server.homes.rename(elm.home(number), calls.Edit.of(address, "The Lodge")))
    wait(5s)
    sim.always(() => not tab.is_visible("Keep mine"), () => tab.click("Save"))
    expect address_of_number_10(elm) == if number == 11 { "The Lodge" } else { "11 Elm Row" }
  })
}
