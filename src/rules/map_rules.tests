import server/private_rows { Private }
import ../helpers/rule_breaking { is_allowed }
import ../state { Home }

test "only a steward changes the map or the pace" {
  home = Private("new", Home { address: "9 Elm Row" })
  expect is_allowed("sam", db => db.homes.put("new", home))
  expect not is_allowed("bo", db => db.homes.put("new", home))
  expect not is_allowed("bo", db => db.paths.put(("1", "2"), 5))
  expect not is_allowed("bo", db => { db.pace.percent = 1 })
}

test "a path joins two listed homes" {
  expect is_allowed("sam", db => db.paths.put(("1", "3"), 5))
  expect not is_allowed("sam", db => db.paths.put(("2", each("1", "2", "9")), 5))
  expect not is_allowed("sam", db => db.homes.remove("8"))
}
