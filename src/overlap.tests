import random
import ./recipe
import ./world { World, time_of }

test "it finds just the pending releases that a feed draws on, whichever side is smaller" (
  seed: u32,
) {
  var rng = random.new(seed)
  var run = World { budget: world.random_budget(edit rng) }
  run.start_with_rivals(edit rng)
  for release in 0..run.model.releases.size {
    for _ in 0..20 { run.step(edit rng) }
    run.withdraw_and_follow(release)
    pending = Pending.withdrawn_since(time_of(rng.below(run.model.now + 1)))
    var finder = Finder(run.state, pending)
    for feed in run.model.feeds.keys() {
      current = recipe.of(run.state, feed) else panic("it's there")
      drawn = pending.list(run.state).filter(id => current.draws_on(run.state, id))
      expect Set.of(finder.drawn_on_by(run.state, current)) == Set.of(drawn)
    }
  }
}
