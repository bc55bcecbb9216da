import random
import ./model { feed_count, feed_id }
import ./world { World, release_id, time_of }

test "once the jobs are done, every saved entry is what the model makes from scratch" (seed: u32) {
  var rng = random.new(seed)
  budget = Budget { ..world.random_budget(edit rng), max_spans: 64 }
  var run = World { budget }
  for _ in 0..4 {
    run.budget = budget
    for _ in 0..25 { run.step(edit rng) }

    // What was left out for lack of room has to be saved once there's enough.
    run.budget.room_per_curator = system.no_limit
    while run.run_job(edit rng) {}
    expect run.state.backlog.size() == 0

    for number in 0..feed_count {
      for release in 0..run.model.releases.size {
        entry = saved_entry(run.state, (feed_id(number), release_id(release)))

        // This goes past the present, since an entry also says when a delay will end.
        for at in 0..run.model.now + 5 {
          expect entry.has(time_of(at)) == run.model.has(feed_id(number), release, at)
        }
      }
    }
  }
}

test "whatever anyone builds, no curator's feeds take more than their room" (seed: u32) {
  var rng = random.new(seed)
  room = rng.below(8)
  var run = World { budget: Budget { ..world.random_budget(edit rng), room_per_curator: room } }
  for _ in 0..100 {
    run.step(edit rng)
    for curator in model.authors {
      entries =
        run.state.entries.all().to_list().filter((((feed, _), _)) => feed.curator == curator)
      waiting = run.state.backlog.all().keys().count(((feed, _)) => feed.curator == curator)
      expect entries.sum(((_, entry)) => entry.spans.size) + waiting <= room
    }
  }
}
