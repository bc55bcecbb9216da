import random
import ./feeds
import ./model
import ./network
import ./picks
import ./propagation
import ./release { Release }
import ./state { Subscription }
import ./world { World }

fn is_refused(before: State, after: State) -> Bool {
  check(before, after) catch error.Error { status: 507, .. } { return true }
  false
}

fn in_shortage(edit rng: random.Rng) -> World {
  var run = World { budget: world.random_budget(edit rng) }
  for _ in 0..60 { run.step(edit rng) }
  run.state.shortages.put("memory", Shortage {})
  run.model.now += 1
  run
}

test "only a shortage refuses a new member or subscription" {
  var before = State {}
  is_short = each(true, false)
  if is_short { before.shortages.put("memory", Shortage {}) }
  var after = copy before
  if each(true, false) {
    after.members.insert("id", "ann")
  } else {
    after.subscriptions.insert(("id", model.feed_id(0)), Subscription {})
  }

  expect is_refused(before, after) == is_short
}

test "whatever anyone builds, a shortage lets things be taken out" (seed: u32) {
  var rng = random.new(seed)
  run = in_shortage(edit rng)
  var after = copy run.state
  for cell in after.picks.all().keys() { picks.take_back(edit after, cell, run.now()) }
  for (feed, addon) in after.addon_picks.all().keys() {
    picks.take_back_addon(edit after, feed, addon, run.now())
  }

  for id, release in after.releases.all().to_map() {
    after.releases.put(id, Release { ..release, withdrawn_at: release.withdrawn_at else run.now() })
  }

  propagation.follow(run.state, edit after, run.now(), run.budget)
  expect not is_refused(run.state, after)

  for feed in run.model.feeds.keys() {
    after = copy run.state
    feeds.remove(edit after, feed)
    propagation.follow(run.state, edit after, run.now(), propagation.Budget {})
    if network.readers(run.state, feed).is_empty() { expect not is_refused(run.state, after) }
  }
}
