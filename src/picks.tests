test "a curator's 50,000 picks include those taken back, and don't limit anyone else" {
  (feed, now) = (FeedId { curator: "ann", name: "a" }, Moment.epoch())
  var state = State {}
  for number in 0..50_000 { pick(edit state, feed, :release("{number}"), now) }
  take_back(edit state, feed, :release("0"), now + 1h)

  other = FeedId { ..feed, name: "b" }
  expect pick(edit state, other, :release("0"), now + 2h) fails error.Error { status: 409, .. }
  pick(edit state, feed, :release("0"), now + 2h)
  pick(edit state, FeedId { ..feed, curator: "bo" }, :release("0"), now + 2h)
}

test "an add-on counts as one of those 50,000" {
  (feed, now) = (FeedId { curator: "ann", name: "a" }, Moment.epoch())
  (rails, roads) =
    (AddonId { author: "ed", name: "rails" }, AddonId { author: "ed", name: "roads" })
  var state = State {}
  for number in 1..50_000 { pick(edit state, feed, :release("{number}"), now) }
  pick(edit state, feed, :addon(rails), now)
  take_back(edit state, feed, :addon(rails), now + 1h)

  expect pick(edit state, feed, :release("0"), now + 2h) fails error.Error { status: 409, .. }
  expect pick(edit state, feed, :addon(roads), now + 2h) fails error.Error { status: 409, .. }
  pick(edit state, feed, :addon(rails), now + 2h)
  pick(edit state, FeedId { ..feed, curator: "bo" }, :addon(roads), now + 2h)
}
