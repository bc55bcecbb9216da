// Finds the costliest of some feeds, when there may not be time to try them all.
import ./names { FeedId }
import ./network
import ./propagation/unsettled { Unsettled }
import ./recipe { Recipe }
import ./state { State }

// How a read of just one feed went.
pub type Trial = took(Duration) | too_much

// A smaller difference may be noise, and then the earlier suspect is kept.
const margin = 20ms

// Tries each feed, starting with the highest guess. Returns the first that's too much alone, or
// else the slowest.
pub fn costliest<E>(
  feeds: [FeedId],
  guesses: Map<FeedId, F64>,
  trial: fn(FeedId) -> Trial fails E,
) -> FeedId {
  require not feeds.is_empty()
  claim if succeeds { feeds.has(result) }

  ranked = feeds.sorted_by(feed => -(guesses.get(feed) else 0.0))
  var worst = copy ranked[0], longest = 0s
  for at, feed in ranked {
    :took(time) = trial(feed) else return copy feed
    if at == 0 or time > longest + margin { (worst, longest) = (copy feed, time) }
  }

  worst
}

// How many stays a read may have to work out for a feed, and the work that those and the ones
// upstream may take. They're floats, since they can grow at each feed of a chain.
data Guess { stays: F64, work: F64 }

// Guesses how much work each of these feeds is to read. It only looks at definitions and at how
// much is saved or waiting, so it's quick, and may be far out.
pub fn guess_work(state: State, feeds: [FeedId]) -> Map<FeedId, F64> {
  var guesses = Map<FeedId, Guess>(), unsettled = Unsettled(state)
  for feed in network.upstream(state, feeds) {
    current = recipe.of(state, feed) else panic("only feeds that exist are read")
    var stays = F64(count_unsettled(edit unsettled, state, current)), upstream = 0.0
    for input in current.sources.feeds {
      stays += guesses[input].stays
      upstream += guesses[input].work
    }

    // Only a delay can make a stay begin or end at a new time.
    stays *= F64(1 + current.definition.delay_count())
    guesses[feed] = Guess { stays, work: upstream + stays * F64(current.definition.term_count()) }
  }

  Map.of(feeds, feed => {
    saved = state.entries.all_by(it => it.arrival).under(feed).count()
    (feed, guesses[feed].work + F64(saved))
  })
}

// How many of a feed's entries a read has to work out, counting their rivals.
fn count_unsettled(edit unsettled: Unsettled, state: State, current: Recipe) -> Int {
  waiting = unsettled.in_feed(state, current)
  if not current.sources.has_newest { return waiting.size }

  addons = Set.of(waiting.map(id => state.addon_of(id)))
  addons.keys().sum(addon => state.count_releases(addon))
}
