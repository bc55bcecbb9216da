import random
import tasks
import ./model
import ./world { World, release_id, time_of }

fn all_pages(run: World, feeds: [FeedId], limit: Int) -> List<Item> {
  var items = List<Item>(), from: Position? = none
  loop {
    found = page(run.state, feeds, run.now(), from, limit)
    expect found.items.size == limit or (found.items.size < limit and found.next is none)
    items.extend(found.items)
    from = Position.read("{found.next else return items}")
  }
}

fn expected_items(run: World, feeds: [FeedId]) -> List<Item> {
  run.model.supplied(feeds).map(((since, release)) => Item {
    position: Position { since: time_of(since), release: release_id(release) },
    suppliers: feeds.filter(feed => run.model.has(feed, release, run.model.now)),
  })
}

test "after every step, whatever work is left over, lists are what the model makes from scratch" (
  seed: u32,
) {
  var rng = random.new(seed)
  var run = World { budget: world.random_budget(edit rng) }
  for _ in 0..80 {
    run.step(edit rng)
    feeds = run.model.feeds.keys()
    for feed in feeds {
      expect all_pages(run, [feed], 2) == expected_items(run, [feed])
    }

    several = feeds.filter(_ => rng.below(2) == 0)
    expect all_pages(run, several, 1 + rng.below(3)) == expected_items(run, several)
  }
}

test "as versions are withdrawn, the model's older ones take their places at once and for good" (
  seed: u32,
) {
  var rng = random.new(seed)
  var run = World { budget: world.random_budget(edit rng) }
  run.start_with_rivals(edit rng)
  for release in 0..run.model.releases.size {
    for _ in 0..10 { run.step(edit rng) }
    run.model.now += 1
    run.withdraw_and_follow(release)
    for _ in 0..2 {
      for feed in run.model.feeds.keys() {
        expect all_pages(run, [feed], 2) == expected_items(run, [feed])
      }

      for _ in 0..20 { _ = run.run_job(edit rng) }
    }
  }
}

test "as tags are corrected, lists follow the model's at once, whatever work is left over" (
  seed: u32,
) {
  var rng = random.new(seed)
  var run = World { budget: world.random_budget(edit rng) }
  run.start_with_filters(edit rng)
  for _ in 0..30 {
    run.step(edit rng)
    run.model.now += rng.below(2)
    run.correct_and_follow(rng.below(run.model.releases.size), model.random_tags(edit rng))
    for feed in run.model.feeds.keys() {
      expect all_pages(run, [feed], 2) == expected_items(run, [feed])
    }

    for _ in 0..rng.below(10) { _ = run.run_job(edit rng) }
  }
}

// Each release arrives in the first feed, and then in each of the others a minute later.
test "an inbox is quick to read when its feeds bring the same releases at different times" {
  feeds = List.filled_by(200, number => FeedId { curator: "ann", name: "{number}" })
  var state = State {}
  for at, feed in feeds {
    for number in 0..50 {
      arrival = Moment.epoch() + at * 1m + number * 1s
      state.entries.put((feed, release_id(number)), timeline.starting(arrival))
    }
  }

  found = tasks.isolated(limits: tasks.Limits { cpu: :total(1s) }, () => {
    page(state, feeds, time_of(24), none, 2)
  })

  expect found.items.map(item => copy item.position.release) == ["r49", "r48"]
}

// Feeds whose releases come and go at random. The higher `spread` is, the fewer times are tied.
fn scattered(edit rng: random.Rng, feeds: [FeedId], spread: Int) -> State {
  (releases, most_stays) = (1 + rng.below(20), 1 + rng.below(4))
  var state = State {}
  for feed in feeds {
    for number in 0..releases {
      var entry = timeline.empty(), ticks = 0
      for change in 0..1 + rng.below(2 * most_stays) {
        ticks += 1 + rng.below(spread)
        at = time_of(ticks)
        entry = if change % 2 == 0 { entry.or_from(at) } else { entry.ended_at(at) }
      }

      state.entries.put((feed, release_id(number)), entry)
    }
  }

  state
}

test "a page takes time in proportion to the stays in its feeds, however they overlap" (seed: u32) {
  var rng = random.new(seed)
  feeds = List.filled_by(1 + rng.below(200), number => FeedId { curator: "ann", name: "{number}" })
  spread = 1 << rng.below(12)
  state = scattered(edit rng, feeds, spread)
  stays = feeds.map(feed => state.entries.all_by(it => it.arrival).under(feed).count()).sum()
  (now, limit) = (time_of(rng.below(10 * spread)), 1 + rng.below(20))
  _ = tasks.isolated(limits: tasks.Limits { cpu: :total(1ms + stays * 20us) }, () => {
    page(state, feeds, now, none, limit)
  })
}
