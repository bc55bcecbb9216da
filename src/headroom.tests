import random
import ./feeds
import ./model
import ./network
import ./picks
import ./propagation/budget { Budget }
import ./release { Release }
import ./state { Subscription }
import ./world { World }

fn is_refused(before: State, after: State) -> Bool {
  check(before, after) catch error.Error { status: 507, .. } { return true }
  false
}

fn in_shortage(edit rng: random.Rng) -> World {
  var run = World { budget: world.random_budget(edit rng) }
  for _ in 0..60 { run.step(edit rng) }
  run.state.shortages.put("memory", Shortage {})
  run.model.now += 1
  run
}

test "only a shortage refuses a new member or subscription" {
  var before = State {}
  is_short = each(true, false)
  if is_short { before.shortages.put("memory", Shortage {}) }
  var after = copy before
  if each(true, false) {
    after.members.insert("id", "ann")
  } else {
    after.subscriptions.insert(("id", model.feed_id(0)), Subscription {})
  }

  expect is_refused(before, after) == is_short
}

// Takes back every pick, and withdraws every release.
fn take_all_out(edit state: State, now: Moment) {
  for (feed, id) in state.picks.all().keys() {
    picks.take_back(edit state, feed, :release(id), now)
  }

  for (feed, addon) in state.addon_picks.all().keys() {
    picks.take_back(edit state, feed, :addon(addon), now)
  }

  for id, release in state.releases.all().to_map() {
    state.releases.put(id, Release { ..release, withdrawn_at: release.withdrawn_at else now })
  }
}

test "whatever anyone builds, a shortage lets things be taken out" (seed: u32) {
  var rng = random.new(seed)
  var run = in_shortage(edit rng)
  expect not is_refused(run.state, run.state_after(state => take_all_out(edit state, run.now())))

  run.budget = Budget {}
  for feed in run.model.feeds.keys() {
    after = run.state_after(state => feeds.remove(edit state, feed))
    if network.readers(run.state, feed).is_empty() { expect not is_refused(run.state, after) }
  }
}
