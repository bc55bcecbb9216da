import random
import system
import system
import ./listing
import ./model { feed_count, feed_id }
import ./picks
import ./propagation/unsettled { is_idle }
import ./release { Release }
import ./view
import ./world { World, release_id, time_of }

test "once the jobs are done, every saved entry is what the model makes from scratch" (seed: u32) {
  var rng = random.new(seed)
  budget = Budget {
    ..world.random_budget(edit rng),
    max_spans: 64,
    max_effort: Budget {}.max_effort,
  }

  var run = World { budget }
  for _ in 0..4 {
    run.budget = budget
    for _ in 0..25 { run.step(edit rng) }

    // What was left out for lack of room has to be saved once there's enough.
    run.budget.room_per_curator = system.no_limit
    while run.run_job(edit rng) {}
    expect run.state.backlog.size() == 0

    for number in 0..feed_count {
      for release in 0..run.model.releases.size {
        entry = listing.supply(run.state, view.as_saved(), [feed_id(number)], release_id(release))

        // This goes past the present, since an entry also says when a delay will end.
        for at in 0..run.model.now + 5 {
          expect entry.has(time_of(at)) == run.model.has(feed_id(number), release, at)
        }
      }
    }
  }
}

test "whatever anyone builds, no curator's feeds take more than their room" (seed: u32) {
  var rng = random.new(seed)
  room = rng.below(8)
  var run = World { budget: Budget { ..world.random_budget(edit rng), room_per_curator: room } }
  for _ in 0..100 {
    run.step(edit rng)
    for curator in model.authors {
      entries =
        run.state.entries.all().to_list().filter((((feed, _), _)) => feed.curator == curator)
      waiting = run.state.backlog.all().keys().count(((feed, _)) => feed.curator == curator)
      expect entries.sum(((_, entry)) => entry.spans.size) + waiting <= room
    }
  }
}

fn saved_cells(state: State) -> List<Cell> {
  state.entries.all().keys() + state.backlog.all().keys()
}

// How many rows of entries or of waiting work were added, edited or removed.
fn rows_written(before: State, after: State) -> Int {
  cells = Set.of(saved_cells(before) + saved_cells(after))
  rebuilt = Set.of(before.rebuilds.all().keys() + after.rebuilds.all().keys())
  searched = Set.of(before.searches.all().keys() + after.searches.all().keys())
  cells.count(cell => before.entries.get(cell) != after.entries.get(cell))
    + cells.count(cell => before.backlog.get(cell) != after.backlog.get(cell))
    + rebuilt.count(feed => before.rebuilds.get(feed) != after.rebuilds.get(feed))
    + searched.count(id => before.searches.get(id) != after.searches.get(id))
}

fn busy_world(seed: u32) -> World {
  var rng = random.new(seed)
  var run = World { budget: world.random_budget(edit rng) }
  for _ in 0..40 + rng.below(80) { run.step(edit rng) }
  run.model.now += 1
  run
}

// Others can use up a full store's reserve, so these two have to work without it.
test "whatever anyone builds, taking a pick back writes no other row" (seed: u32) {
  run = busy_world(seed)
  for (feed, id) in run.state.picks.all().keys() {
    after = run.state_after(state => picks.take_back(edit state, feed, :release(id), run.now()))
    expect rows_written(run.state, after) == 0
  }

  for (feed, addon) in run.state.addon_picks.all().keys() {
    after = run.state_after(state => picks.take_back(edit state, feed, :addon(addon), run.now()))
    expect rows_written(run.state, after) == 0
  }
}

test "whatever anyone builds, a withdrawal writes no other row" (seed: u32) {
  run = busy_world(seed)
  for id, release in run.state.releases.all().to_map() {
    withdrawn = Release { ..release, withdrawn_at: release.withdrawn_at else run.now() }
    after = run.state_after(state => state.releases.put(id, withdrawn))
    expect rows_written(run.state, after) == 0
  }
}

test "a correction that has too many feeds to look into reaches them all in the background" (
  seed: u32,
) {
  var rng = random.new(seed)
  var run = World { budget: Budget {} }
  run.start_with_filters(edit rng)
  run.model.now += 1
  run.budget = Budget { max_effort: 1 }
  run.correct_and_follow(
    0,
    if run.model.releases[0].tags.is_empty() { ["maps", "trains"] } else { [] },
  )
  expect run.state.searches.has(release_id(0)) and run.state.backlog.size() == 0

  run.budget = Budget { batch: 1 + rng.below(6) }
  while run.run_job(edit rng) {}
  expect is_idle(run.state)
  for feed in run.model.feeds.keys() {
    for release in 0..run.model.releases.size {
      expect run.state.saved_entry((feed, release_id(release))).has(run.now())
        == run.model.has(feed, release, run.model.now)
    }
  }
}
