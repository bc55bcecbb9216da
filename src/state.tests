// These tests break each rule in `State.rules` on purpose. The routes never do, so nothing else
// would notice if a rule were weakened or removed.

fn release_by(author: Name, version: Version) -> Release {
  Release { author, addon: "rails", version, posted_at: Moment.epoch() }
}

const base = FeedId { curator: "ann", name: "base" }
const top = FeedId { curator: "ann", name: "top" }

const changed_at = Moment.epoch() + 1h

// Its last change is an hour ahead of the clock, as if that had been set back.
fn sample() -> State {
  var state = State { last_change: changed_at }
  state.members.insert("ann's id", "ann")
  state.members.insert("bo's id", "bo")
  state.releases.insert("live", release_by("ann", "1"))
  state.releases.insert("gone", Release { ..release_by("ann", "2"), withdrawn_at: Moment.epoch() })
  state.feeds.insert(base, Feed { definition: :picks })
  state.feeds.insert(top, Feed { definition: :feed(base) })
  state.subscriptions.insert(("bo's id", top), Subscription {})
  state
}

// Returns whether the rules let this member make this edit to the sample.
fn is_allowed(name: Str, make_edit: fn(edit State)) -> Bool {
  before = sample()
  var after = copy before, tx = saved_state.fake_tx("{name}'s id", Moment.epoch())
  make_edit(edit after)
  saved_state.run_rules(before, after, edit tx)
  tx.broken_rule is none
}

test "a member chooses their own name, once" {
  expect is_allowed("cy", state => state.members.insert("cy's id", "cy"))
  expect not is_allowed("ann", state => state.members.insert("cy's id", "cy"))
  expect not is_allowed("ann", state => state.members.put("ann's id", "anna"))
  expect not is_allowed("ann", state => state.members.remove("ann's id"))
}

fn set_withdrawn(edit state: State, id: Str, time: Moment?) {
  expect state.releases.update(id, release => { release.withdrawn_at = time })
}

// Gives a release that has no tags one, and records that at this time.
fn add_tag(edit state: State, id: Str, at: Moment) {
  expect state.releases.update(id, release => { release.tags = ["trains"] })
  state.corrections.put(id, [Correction { replaced: [], at }])
}

test "only its author posts or changes a release" {
  name = each("ann", "bo", "nobody")
  is_author = name == "ann"
  expect is_allowed(name, state => state.releases.insert("new", release_by("ann", "3")))
    == is_author
  expect is_allowed(name, state => set_withdrawn(edit state, "live", Moment.epoch())) == is_author
  expect is_allowed(name, state => add_tag(edit state, "live", changed_at)) == is_author
}

test "only a release's tags change, until it's withdrawn for good" {
  expect not is_allowed("ann", state => set_withdrawn(edit state, "gone", none))
  expect not is_allowed("ann", state => set_withdrawn(edit state, "gone", Moment.epoch() + 1h))
  expect not is_allowed("ann", state => state.releases.put("live", release_by("ann", "3")))
  expect not is_allowed("bo", state => state.releases.put("live", release_by("bo", "1")))
  expect not is_allowed("ann", state => state.releases.remove("live"))
  expect not is_allowed("ann", state => add_tag(edit state, "gone", changed_at))
  expect not is_allowed("ann", state => {
    add_tag(edit state, "live", changed_at)
    expect state.releases.update("live", release => { release.notes = "x" })
  })
}

test "each change of tags is recorded once, as it's made" {
  expect not is_allowed("ann", state => add_tag(edit state, "live", changed_at - 1us))
  expect not is_allowed("ann", state => add_tag(edit state, "live", changed_at + 1us))

  right = Correction { replaced: [], at: changed_at }
  expect not is_allowed("ann", state => state.corrections.put("live", [right]))
  wrong: Corrections = each([], [right, right], [Correction { ..right, replaced: ["maps"] }])
  expect not is_allowed("ann", state => {
    add_tag(edit state, "live", changed_at)
    state.corrections.put("live", wrong)
  })
}

test "only its curator changes a feed" {
  name = each("ann", "bo")
  expect is_allowed(name, state => state.feeds.put(top, Feed { definition: :picks }))
    == (name == "ann")
  expect is_allowed(name, state => state.feeds.remove(top)) == (name == "ann")
}

test "no feed depends on itself" {
  expect not is_allowed("ann", state => state.feeds.put(base, Feed {
    definition: :feed(each(base, top)),
  }))
}

test "every feed that a definition names exists" {
  missing = FeedId { curator: "bo", name: "base" }
  expect not is_allowed("ann", state => state.feeds.put(top, Feed { definition: :feed(missing) }))
  expect not is_allowed("ann", state => state.feeds.remove(base))
}

test "only its curator picks for a feed" {
  name = each("ann", "bo")
  picked = timeline.starting(Moment.epoch())
  expect is_allowed(name, state => state.picks.put((base, "live"), picked)) == (name == "ann")

  rails = AddonId { author: "ann", name: "rails" }
  expect is_allowed(name, state => state.addon_picks.put((base, rails), picked)) == (name == "ann")
}

test "only its subscriber changes a subscription" {
  name = each("ann", "bo")
  is_subscriber = name == "bo"
  expect is_allowed(name, state => state.subscriptions.put(("bo's id", base), Subscription {}))
    == is_subscriber
  expect is_allowed(name, state => state.subscriptions.remove(("bo's id", top))) == is_subscriber
}

test "a withdrawal takes effect at once" {
  expect not is_allowed("ann", state => set_withdrawn(edit state, "live", state.last_change + 1us))
}

test "time never goes back" {
  expect is_allowed("ann", state => state.last_change += 1us)
  expect not is_allowed("ann", state => state.last_change -= 1us)
}

test "a release that holds room is withdrawn without a new key, and an older one has none till then" {
  var state = State {}
  holds_room = each(true, false)
  state.releases.insert("new", Release { ..release_by("ann", "1"), holds_room })
  expect state.releases.all_by(it => it.end).count() == if holds_room { 1 } else { 0 }
  set_withdrawn(edit state, "new", Moment.epoch())
  expect state.releases.all_by(it => it.end).count() == 1
  expect state.releases.all_with_key(it => it.end, Moment.epoch()).keys() == ["new"]
}
