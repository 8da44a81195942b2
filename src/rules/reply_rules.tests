import ../helpers/rule_breaking { is_allowed, reply_from }

test "people reply as themselves, and only they or a steward remove it" {
  expect is_allowed("cy", db => db.replies.put(("ice", 2), reply_from("cy")))
  expect not is_allowed("cy", db => db.replies.put(("ice", 2), reply_from("di")))
  expect not is_allowed("cy", db => db.replies.put(("ice", 1), reply_from("cy")))
  expect is_allowed(each("bo", "sam"), db => db.replies.remove(("ice", 1)))
  expect not is_allowed("ann", db => db.replies.remove(("ice", 1)))
}

test "a reply doesn't outlive its post" {
  expect not is_allowed("ann", db => db.posts.remove("ice"))
  expect not is_allowed("cy", db => db.replies.put(("gone", 1), reply_from("cy")))
}

// Bo has one reply already.
test "nobody fills a thread" {
  total = each(100, 101)
  expect is_allowed("bo", db => {
    for number in 2..=total { db.replies.put(("ice", number), reply_from("bo")) }
  }) == (total == 100)
}
