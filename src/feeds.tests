test "the service may have 20,000 feeds" {
  var state = State {}
  for number in 0..20_000 {
    if number == 19_999 { check_quotas(state, "ann") }
    state.feeds.insert(FeedId { curator: "{number}", name: "a" }, Feed { definition: :picks })
  }

  expect check_quotas(state, "ann") fails error.Error { status: 409, .. }
}
