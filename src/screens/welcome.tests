import test_tabs
import server/scenarios { becomes_true }
import ../helpers/accounts { invited, signed_in }
import ../helpers/neighborhood { ElmRow, write_post }
import ../main { play }

test "a newcomer gives their address, and their board opens once they're listed"
    with scenarios, test_tabs {
  play(() => {
    (elm, (bo, bo_id)) = (ElmRow(), invited("bo"))
    _ = write_post(elm.resident("ann", 1), "Lost cat")
    tab = bo.open_tab("/")
    tab.type("Your address", "2 Elm Row")
    tab.click("Tell the stewards")
    expect tab.is_visible("You've told the stewards that you live at 2 Elm Row.")
    expect tab.is_visible("Sign out") and not tab.is_visible("People")

    elm.move(bo_id, from: none, to: 2)
    expect becomes_true(15s, () => tab.is_visible("Lost cat"))
  })
}

test "the first admin is told where to begin" with scenarios, test_tabs {
  play(() => {
    expect signed_in("admin").open_tab("/").is_visible("Draw the map")
  })
}
