// The rule for deliveries, which keeps each board's order.
import server/saved_state { Tx }
import ../state { State }

pub fn check_change(before: State, after: State, edit tx: Tx) {
  State { posts, deliveries, .. } = after

  has_same_places = deliveries.by_post.all_changes(before.deliveries.by_post, (id, was, row) => {
    now = row else return not posts.has(id)
    was is none or (was is some(earlier) and now.value.starts_with(earlier.value))
  }) and deliveries.home_numbers.all_old_rows(before.deliveries.home_numbers, _ => false)

  kept_places =
    tx.keeps_rule("a post keeps its place at each home that it has come to", has_same_places)
  proved require kept_places
}
