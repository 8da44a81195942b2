import test_tabs { css }
import server/scenarios
import ../account { signed_in }
import ../main { play }

test "a steward draws three streets, and is warned of the one that's cut off"
    with scenarios, test_tabs {
  play(() => {
    tab = signed_in("admin").open_tab("/")
    tab.click("Draw the map")
    tab.click("Add homes")
    tab.type("Street", "Elm Row")
    tab.type("House numbers", "1-5 odd")
    tab.click("Add 3 homes")

    tab.click("Add homes")
    tab.type("Street", "Elm Row")
    tab.type("House numbers", "1, 2")
    tab.type("Meters between them", "35")
    tab.type("Join the first one to (optional)", "3 Elm Row")
    tab.type("Meters from that home", "45")
    tab.click("Add 2 homes")
    expect tab.is_visible("1 Elm Row would be listed twice.")
    tab.type("Street", "Mill Lane")
    tab.click("Add 2 homes")
    expect tab.count(css(".alert.warning")) == 0

    tab.click("Add homes")
    tab.type("Street", "Far Farm")
    tab.type("House numbers", "9")
    tab.click("Add 1 home")
    expect tab.is_visible("6 homes · 0 lived in · 4 paths")
    expect tab.texts(css(".house text")) == ["1", "3", "5", "1", "2", "9"]
    expect tab.texts(css(".length")).sorted() == ["20", "20", "35", "45"]
    expect tab.is_visible("No path joins 9 Far Farm to the rest, so posts can't cross.")
  })
}
