import ../helpers/rule_breaking { elm_row, is_allowed_from }
import ../spreading

test "a post keeps its place at each home that it has come to" {
  var before = elm_row()
  before.deliveries.record(before.posts.all().to_list(), before.footpaths())
  expect is_allowed_from(before, "sam", db => {
    db.set_path("1", "8", 10)
    spreading.along_new_paths(edit db, before)
  })

  expect not is_allowed_from(before, "sam", db => db.deliveries.by_post.remove("ice"))
  expect not is_allowed_from(before, "sam", db => db.deliveries.home_numbers.put("2", 99))
  expect not is_allowed_from(before, "sam", db => {
    db.deliveries.by_post.remove("ice")
    db.deliveries.record(db.posts.all().to_list(), db.footpaths())
  })
}
