import test_tabs { css }
import server/scenarios
import ../account { joined, signed_in }
import ../homes { add_street }
import ../main { play }
import ../residents

test "a steward lists a newcomer, invites a housemate, and moves someone out"
    with scenarios, test_tabs {
  play(() => {
    (steward, ann) = (signed_in("admin"), joined("ann"))
    _ = add_street(steward, "Elm Row", "1-3")
    ann.send(Server.residents.claim_address("number two"))
    tab = steward.open_tab("/people")
    expect tab.has_text(css(".list"), "ann says that they live at number two")
    tab.click("List ann@example.com at a home")
    tab.type("Their home", "2")
    tab.click(test_tabs.role(:option, "2 Elm Row"))
    tab.click("Save")
    expect not tab.is_visible("Waiting to be listed")

    tab.click("Invite someone")
    tab.type("Their home", "2 Elm Row")
    tab.type("Their name", "bo")
    tab.type("Their email", "bo@example.com")
    tab.click("Invite")
    expect tab.texts(css("tbody .link")) == ["Choose a home", "2 Elm Row", "2 Elm Row"]
    expect tab.texts(css("tbody tr > :nth-child(5)")) == ["Newcomer", "Resident", "Invited"]

    tab.click("Change the home of ann@example.com")
    tab.type("Their home", "")
    tab.press("enter")
    expect ann.send(Server.residents.my_home()).address is none

    tab.click("Change bo@example.com")
    tab.click("Invite again")
    tab.click("Map")
    expect tab.is_visible("3 homes · 0 lived in · 2 paths")
    expect tab.texts(css("tbody tr:nth-child(2) > *")) == ["2 Elm Row", "bo", "Invited"]
    tab.click("People")
    tab.click("Change bo@example.com")
    tab.click("Withdraw the invitation")
    tab.click("Map")
    expect tab.is_visible("3 homes · 0 lived in · 2 paths")
    expect tab.texts(css("tbody tr:nth-child(2) > *")) == ["2 Elm Row", "", "Empty"]
  })
}
