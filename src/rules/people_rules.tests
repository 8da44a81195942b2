import server/members
import server/private_rows { Private }
import ../helpers/rule_breaking { elm_row, is_allowed, is_allowed_from }
import ../roles { Role }
import ../state { database }

test "only a steward can set someone else's name" {
  expect is_allowed(each("ann", "sam"), db => db.names.put("ann", "Ann"))
  expect not is_allowed("bo", db => db.names.put("ann", "Ann"))
}

test "only a steward says who lives where, and that's in a listed home" {
  expect is_allowed("sam", db => db.residents.put("bo", "1"))
  expect not is_allowed("bo", db => db.residents.put("bo", "1"))
  expect not is_allowed("sam", db => db.residents.put("bo", "9"))
  expect not is_allowed("sam", db => {
    db.paths.remove(("7", "8"))
    db.homes.remove("8")
  })
}

test "someone is a resident only once they've accepted" {
  var tx = saved_state.fake_tx("", Moment.epoch(), Role.steward.rank())
  zed = members.add_account(edit tx, "zed@example.com", members.no_password(), database).id
  (user_id, has_accepted) = (each(copy zed, Text("bo")), each(false, true))
  before = elm_row()
  var after = copy before
  after.move_in(user_id, "3", has_accepted)
  saved_state.run_rules(before, after, edit tx)
  expect (tx.broken_rule is none) == (has_accepted == (user_id == "bo"))
}

test "only a steward says where an invitee lives, and that home isn't removed" {
  var before = elm_row()
  before.move_in("sam", "8", has_accepted: false)
  before.paths.remove(("7", "8"))
  expect not is_allowed_from(before, "sam", db => db.homes.remove("8"))
  before.move_in("bo", "8", has_accepted: false)
  expect is_allowed_from(before, "bo", db => db.set_accepted("bo", true))
  expect not is_allowed_from(before, "bo", db => db.move_in("bo", "2"))
  expect not is_allowed_from(before, "bo", db => db.invitees.remove("sam"))
}

test "nobody claims an address for someone else" {
  expect is_allowed("zed", db => db.claims.put("zed", Private("zed", "9 Elm Row")))
  expect not is_allowed("bo", db => db.claims.put("zed", Private("zed", "9 Elm Row")))
}

test "only a steward drops someone else's claim" {
  var before = elm_row()
  before.claims.put("zed", Private("zed", "9 Elm Row"))
  role = each(Role.all)
  var tx = saved_state.fake_tx("bo", Moment.epoch(), role.rank())
  var after = copy before
  after.claims.remove("zed")
  saved_state.run_rules(before, after, edit tx)
  expect (tx.broken_rule is none) == (role is not :member)
}

test "nobody switches someone else's emails" {
  expect is_allowed("bo", db => db.alerts_since.put("bo", Moment.epoch()))
  expect not is_allowed("sam", db => db.alerts_since.put("bo", Moment.epoch()))
}
