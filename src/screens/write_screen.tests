import test_tabs { css }
import server/scenarios { wait }
import ../helpers/neighborhood { ElmRow, headlines }
import ../main { play }

const warning = "Close neighbors may still guess who wrote it, and a steward could find out."

test "a writer sees whom a post will reach, and it's posted once" with scenarios, test_tabs {
  play(() => {
    elm = ElmRow()
    (tab, bo) = (elm.resident("ann", 1).open_tab("/"), elm.resident("bo", 2))
    tab.click("Write a post")
    expect tab.is_visible("It starts with the 5 households nearest to you on foot.")
    expect tab.has_text(css("aside"), "reached all 11.")
    expect tab.count(css(".reached .dot")) == 5 and tab.count(css(".dot")) == 11
    expect tab.is_visible(warning)

    tab.click("Giving away")
    tab.type("Headline", " ")
    tab.type("Details", "Bring a bag.")
    tab.click("Sign it with my name")
    expect tab.is_visible(warning)
    tab.click("Post to 5 households")
    expect tab.is_visible("Write a headline of up to 100 characters.")

    tab.type("Headline", "Plums")
    tab.set_network(each(:lost_request(1), :lost_reply(1), :repeat(5s)))
    tab.click("Post to 5 households")
    wait(45s)
    expect headlines(bo) == ["Plums"]
    expect bo.open_tab("/").texts(css(".topic, .writer, .details"))
      == ["Giving away", "ann", "Bring a bag."]
  })
}

test "the first person to join is told why they can't post yet" with scenarios, test_tabs {
  play(() => {
    tab = ElmRow(only_invited: List.filled_by(11, index => index + 2)).owner(1).open_tab("/write")
    expect tab.has_text(css("aside"), "No neighbor has joined yet")
    expect tab.is_disabled("Post to 0 households") and tab.is_visible(warning)
  })
}
