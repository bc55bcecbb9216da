test "a curator's 50,000 picks include those taken back, and don't limit anyone else" {
  (feed, now) = (FeedId { curator: "ann", name: "a" }, Moment.epoch())
  var state = State {}
  for number in 0..50_000 { pick(edit state, (feed, "{number}"), now) }
  take_back(edit state, (feed, "0"), now + 1h)

  other = FeedId { ..feed, name: "b" }
  expect pick(edit state, (other, "0"), now + 2h) fails error.Error { status: 409, .. }
  pick(edit state, (feed, "0"), now + 2h)
  pick(edit state, (FeedId { ..feed, curator: "bo" }, "0"), now + 2h)
}

test "an add-on counts as one of those 50,000" {
  (feed, now) = (FeedId { curator: "ann", name: "a" }, Moment.epoch())
  (rails, roads) =
    (AddonId { author: "ed", name: "rails" }, AddonId { author: "ed", name: "roads" })
  var state = State {}
  for number in 1..50_000 { pick(edit state, (feed, "{number}"), now) }
  pick_addon(edit state, feed, rails, now)
  take_back_addon(edit state, feed, rails, now + 1h)

  expect pick(edit state, (feed, "0"), now + 2h) fails error.Error { status: 409, .. }
  expect pick_addon(edit state, feed, roads, now + 2h) fails error.Error { status: 409, .. }
  pick_addon(edit state, feed, rails, now + 2h)
  pick_addon(edit state, FeedId { ..feed, curator: "bo" }, roads, now + 2h)
}
