// The rules for people's names, homes, claims to an address and email switches.
import server/saved_state { Checks, Tx }
import ../state { State, is_invited }

pub fn check_change(before: State, after: State, edit tx: Tx, is_steward: Bool) {
  State { names, residents, invitees, claims, alerts_since, .. } = after

  only_own_name = names.all_changes(before.names, (member_id, _, _) => member_id == tx.user_id)
  kept_names =
    tx.keeps_rule("only a steward can set someone else's name", only_own_name or is_steward)
  proved require kept_names

  nobody_moves = residents.all_changes(
    before.residents,
    (id, _, _) => after.listed_home(id) == before.listed_home(id),
  )
    and invitees.all_changes(
      before.invitees,
      (id, _, _) => after.listed_home(id) == before.listed_home(id),
    )
  kept_residents = tx.keeps_rule("only a steward says who lives where", is_steward or nobody_moves)
  proved require kept_residents

  have_accepted = residents.all_changes(
    before.residents,
    (id, _, home) => home is none or not is_invited(tx.members, id),
  )
  have_not = invitees.all_changes(
    before.invitees,
    (id, _, home) => home is none or is_invited(tx.members, id),
  )
  tx.guard_rule("someone is a resident only once they've accepted", have_accepted and have_not)

  only_own_claim = claims.all_changes(
    before.claims,
    (id, _, row) => id == tx.user_id or (row is none and is_steward),
  )
  kept_only_own_claim = tx.keeps_rule(
    "nobody claims an address for someone else, and only a steward drops their claim",
    only_own_claim,
  )
  proved require kept_only_own_claim

  only_own_alerts = alerts_since.all_changes(before.alerts_since, (id, _, _) => id == tx.user_id)
  kept_only_own_alerts = tx.keeps_rule("nobody switches someone else's emails", only_own_alerts)
  proved require kept_only_own_alerts
}

pub fn check_rows(before: State, after: State, edit checks: Checks) {
  State { homes, residents, invitees, .. } = after

  is_listed = residents.all_new_values(before.residents, id => id, id => homes.has(id))
    and invitees.all_new_values(before.invitees, id => id, id => homes.has(id))
  kept_is_listed = checks.keeps_rule("a resident or an invitee has a listed home", is_listed)
  proved require kept_is_listed
}
