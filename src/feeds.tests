test "the service has room for 20,000 feeds" {
  var state = State {}
  for number in 0..20_000 {
    if number == 19_999 { check_room(state, "ann") }
    state.feeds.insert(FeedId { curator: "{number}", name: "a" }, Feed { definition: :picks })
  }

  expect check_room(state, "ann") fails error.Error { status: 409, .. }
}
