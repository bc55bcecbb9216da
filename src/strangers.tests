// What happens to releases that some feeds can't draw on doesn't make those feeds costlier to read.
import random
import ./definition { Definition, Tagged }
import ./explanation
import ./helpers { steps }
import ./listing
import ./names { AddonId, FeedId }
import ./picks
import ./propagation/budget { Budget }
import ./release { Release }
import ./releases
import ./state { Feed }
import ./world { World, release_id }

// The stranger's feeds come before the model's, so a search that's cut short reaches them first.
fn strangers_feed(number: Int) -> FeedId { FeedId { curator: "a-stranger", name: "{number}" } }

fn World.add_strangers_feeds(edit self, count: Int) {
  source = Definition.any_of([:picks, :author("vic")])
  definition = Definition.newest(:tagged(Tagged { tag: "trains", of: source }))
  @change(
    it => for number in 0..count {
      it.state.feeds.put(strangers_feed(number), Feed { definition })
    }
  )
}

// Vic posts a release, and he and the stranger do all that they can with it, down to withdrawing
// it.
fn World.use_up(edit self, number: Int) {
  (id, feed) = ("junk{number}", strangers_feed(0))
  addon = AddonId { author: "vic", name: "junk{number % 8}" }
  for change in 0..6 {
    @model.now += 1
    now = @now()
    @change(it => match change {
      0 => it.state.releases.insert(id, Release {
        author: addon.author,
        addon: addon.name,
        version: "{number}",
        posted_at: now,
      })
      1 => _ = releases.correct(edit it.state, id, ["trains"], now)
      2 => picks.pick(edit it.state, feed, :release(id), now)
      3 => picks.pick(edit it.state, feed, :addon(addon), now)
      4 => picks.take_back(edit it.state, feed, :addon(addon), now)
      else => expect it.state.releases.update(id, release => { release.withdrawn_at = now })
    })
  }
}

// Counting the work that's waiting takes up to about this many, even in a read of no feeds.
const steps_to_count = 5_000

// The steps that it takes to list all of the model's feeds together, and to explain a release.
fn World.cost_of_reading(self) -> Int {
  (began, feeds) = (steps(), @model.feeds.keys())
  _ = listing.page(@state, feeds, @now(), none, 50)
  _ = explanation.of(@state, feeds, release_id(0), @now())
  steps() - began
}

test "ten times as many changes to a stranger's releases don't make a read cost more" (seed: u32) {
  var rng = random.new(seed)
  var run = World { budget: Budget {} }
  if rng.below(2) == 0 { run.start_with_rivals(edit rng) } else { run.start_with_filters(edit rng) }
  for _ in 0..20 { run.step(edit rng) }
  run.add_strangers_feeds(1 + rng.below(4))
  while run.run_job(edit rng) {}

  // This leaves some of each kind of work waiting, since a read looks at its sources once for each.
  run.budget = Budget { max_effort: 0 }
  for number in 0..8 { run.use_up(number) }
  usual = run.cost_of_reading()

  run.budget = world.random_budget(edit rng)
  for number in 8..80 {
    if rng.below(8) == 0 { _ = run.run_job(edit rng) }
    run.use_up(number)
  }

  expect run.cost_of_reading() <= usual * 3 / 2 + steps_to_count
}
