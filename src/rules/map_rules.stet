// The rules for homes, paths and the pace.
import server/saved_state { Checks, Tx }
import ../state { State }

pub fn check_change(before: State, after: State, edit tx: Tx, is_steward: Bool) {
  State { homes, paths, pace, .. } = after

  is_same_map = homes.all_changes(before.homes, (_, _, _) => false)
    and paths.all_changes(before.paths, (_, _, _) => false)
    and pace == before.pace
  kept_map = tx.keeps_rule("only a steward changes the map or the pace", is_steward or is_same_map)
  proved require kept_map
}

pub fn check_rows(before: State, after: State, edit checks: Checks) {
  State { homes, paths, .. } = after

  joins_homes = paths.all_changes(before.paths, (ends, _, meters) => {
    meters is none or (ends.0 < ends.1 and homes.has(ends.0) and homes.has(ends.1))
  })

  kept_joins_homes = checks.keeps_rule("a path joins two listed homes", joins_homes)
  proved require kept_joins_homes

  is_unused = homes.all_changes(before.homes, (id, _, home) => {
    home is not none or (paths.count_by(it => it.end, id) == 0 and not after.has_anyone_listed(id))
  })

  kept_is_unused = checks.keeps_rule("a home that's in use isn't removed", is_unused)
  proved require kept_is_unused
}
