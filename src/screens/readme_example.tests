// The example in README.md, step by step. Change the two together.
import test_tabs { BrowserTab, css, open_tab }
import server/scenarios { checkpoint }
import ../helpers/accounts { invite_by_form, mailed_code, sign_in_by_form }
import ../main { play }

fn switch_to(tab: BrowserTab, name: Str) {
  tab.click("Sign out")
  sign_in_by_form(tab, name, "a-password")
}

test "five people take a post from an empty board to a second ring" with scenarios, test_tabs {
  set_time_limit(2m)
  play(() => {
    tab = open_tab("/")
    sign_in_by_form(tab, "admin", "a-password")

    tab.click("Draw the map")
    tab.click("Add homes")
    tab.type("Street", "Elm Row")
    tab.type("House numbers", "1-5")
    tab.click("Add 5 homes")
    tab.click("Ring sizes")
    tab.type("Households in the first ring", "3")
    tab.click("Save")

    tab.click("People")
    tab.click(css("tbody .link", text: "Choose a home"))
    tab.type("Their home", "1 Elm Row")
    tab.click("Save")
    (names, since) = (["bo", "cy", "di", "ed"], checkpoint())
    for index, name in names {
      invite_by_form(tab, name, "{name}@example.com", "{index + 2} Elm Row")
    }

    for name in names {
      tab.visit("/reset#{mailed_code(name, since)}")
      tab.type("Password", "a-password")
      tab.click("Set password")
    }

    tab.visit("/")
    tab.click("Write a post")
    tab.type("Headline", "Lost cat")
    tab.click("Post to 3 households")
    expect tab.is_visible("Reached 3 homes")

    switch_to(tab, "ed")
    expect tab.is_visible("All quiet. Nothing has reached your home lately.")
    switch_to(tab, "bo")
    tab.click("Pass it on: Lost cat")
    switch_to(tab, "ed")
    expect tab.texts(css(".post h2")) == ["Lost cat"]
    switch_to(tab, "admin")
    expect tab.is_visible("Reached 4 homes")
  })
}
