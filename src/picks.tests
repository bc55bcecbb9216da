test "a curator's 50,000 picks include those taken back, and don't limit anyone else" {
  (feed, now) = (FeedId { curator: "ann", name: "a" }, Moment.epoch())
  var state = State {}
  for number in 0..50_000 { pick(edit state, (feed, "{number}"), now) }
  take_back(edit state, (feed, "0"), now + 1h)

  other = FeedId { ..feed, name: "b" }
  expect pick(edit state, (other, "0"), now + 2h) fails error.Error { status: 409, .. }
  pick(edit state, (feed, "0"), now + 2h)
  pick(edit state, (FeedId { ..feed, curator: "bo" }, "0"), now + 2h)
}
