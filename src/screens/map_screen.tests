import test_tabs { css }
import server/scenarios
import ../helpers/accounts { signed_in }
import ../helpers/neighborhood { ElmRow }
import ../main { play }

test "a steward draws three streets, and is warned of the one that's cut off"
    with scenarios, test_tabs {
  play(() => {
    tab = signed_in("admin").open_tab("/")
    tab.click("Draw the map")
    tab.click("Add homes")
    tab.type("Street", "Elm Row")
    tab.type("House numbers", "1-5 odd")
    tab.click("Add 3 homes")

    tab.click("Add homes")
    tab.type("Street", "Elm Row")
    tab.type("House numbers", "1, 2")
    tab.type("Meters between them", "35")
    tab.type("Join the first one to (optional)", "3 Elm Row")
    tab.type("Meters from that home", "45")
    tab.click("Add 2 homes")
    expect tab.is_visible("1 Elm Row would be listed twice.")
    tab.type("Street", "Mill Lane")
    tab.click("Add 2 homes")
    expect tab.count(css(".alert.warning")) == 0

    tab.click("Add homes")
    tab.type("Street", "Far Farm")
    tab.type("House numbers", "9")
    tab.click("Add 1 home")
    expect tab.is_visible("6 homes · 0 lived in · 4 paths")
    expect tab.texts(css(".house text")) == ["1", "3", "5", "1", "2", "9"]
    expect tab.texts(css(".street")) == ["Elm Row", "Mill Lane", "Far Farm"]
    expect tab.texts(css(".length")).sorted() == ["20", "20", "35", "45"]
    expect tab.is_visible("No path joins 9 Far Farm to the rest, so posts can't cross.")
  })
}

test "a home's rings are redrawn as its paths and the pace change" with scenarios, test_tabs {
  play(() => {
    tab = ElmRow().steward.open_tab("/map")
    first_ring = css(".house.ring-1 text")
    tab.click(css(".house", text: "1"))
    expect tab.texts(first_ring) == ["2", "3", "4", "5", "6"]

    tab.click("Add a path")
    tab.type("Leads to", "12 Elm Row")
    tab.type("Length in meters", "40")
    tab.click("Add the path")
    expect tab.texts(first_ring) == ["2", "3", "4", "11", "12"]
    expect tab.texts(css("aside li a")) == ["2 Elm Row", "12 Elm Row"]

    tab.click("Correct the path to 12 Elm Row")
    tab.type("Length in meters", "100")
    tab.click("Save")
    expect tab.texts(first_ring) == ["2", "3", "4", "5", "12"] and tab.is_visible("100 m")

    tab.click("Remove the path to 2 Elm Row")
    tab.click("Remove it")
    tab.click("Ring sizes")
    tab.type("Households in the first ring", "3")
    tab.click("Save")
    expect tab.texts(first_ring) == ["10", "11", "12"]
  })
}

test "a steward corrects an address, and is told why a home can't be removed"
    with scenarios, test_tabs {
  play(() => {
    tab = ElmRow().steward.open_tab("/map")
    tab.click("3 Elm Row")
    tab.click("Change this home")
    tab.click("Correct the address")
    tab.type("Its address", "3a Elm Row")
    tab.click("Save")
    expect tab.texts(css("tbody tr:nth-child(3) > *")) == ["3a Elm Row", "Owner 3", "Lived in"]

    tab.click("Move it north")
    expect tab.attribute(css(".house.chosen"), "transform") == "translate(60 -10)"
    tab.click("Change this home")
    tab.click("Remove this home")
    tab.click("Remove it")
    expect tab.is_visible("Someone lives there. Move them out first.")
  })
}

test "a home that's only invited is in no ring, but has its names and can't be removed"
    with scenarios, test_tabs {
  play(() => {
    tab = ElmRow(only_invited: [3, 4]).steward.open_tab("/map")
    expect tab.is_visible("12 homes · 10 lived in · 11 paths")
    tab.click("1 Elm Row")
    expect tab.texts(css(".house.ring-1 text")) == ["2", "5", "6", "7", "8"]
    expect tab.texts(css(".house.vacant text")) == ["3", "4"]

    tab.click("3 Elm Row")
    expect tab.has_text(css("aside"), "Owner 3")
    expect tab.is_visible("It's in no ring until someone here accepts their invitation.")
    tab.click("Change this home")
    tab.click("Remove this home")
    tab.click("Remove it")
    expect tab.is_visible("Someone lives there. Move them out first.")
  })
}
