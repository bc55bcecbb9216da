import random
import ./definition { Definition, Delay }
import ./release { Release }
import ./state { Feed, Waiting }

fn feed_id(name: Str) -> FeedId { FeedId { curator: "ann", name } }

test "a feed that's too much alone is blamed, and otherwise the slowest" (seed: u32) {
  var rng = random.new(seed)
  feeds = List.filled_by(1 + rng.below(200), number => feed_id("{number}"))
  times = Map.of(feeds, feed => (feed, rng.below(40) * 100ms))
  guesses = Map.of(feeds, feed => (feed, rng.float()))
  slowest = costliest(feeds, guesses, feed => :took(times[feed]))
  expect feeds.all(feed => times[feed] <= times[slowest])

  culprit = feeds[rng.below(feeds.size)]
  expect costliest(feeds, guesses, feed => if feed == culprit {
    :too_much
  } else {
    :took(times[feed])
  }) == culprit
}

test "when the times say nothing, the highest guess is blamed" {
  (low, high) = (feed_id("a"), feed_id("b"))
  guesses = Map.of_pairs([(low, 1.0), (high, 2.0)])
  noise = each(0s, 5ms)
  expect costliest([low, high], guesses, feed => :took(if feed == low { noise } else { 0s }))
    == high
}

// Adds a chain of delays with some releases waiting at its start, and returns its last feed.
fn add_chain(edit state: State, name: Str, length: Int, waiting: Int) -> FeedId {
  var last = feed_id(name)
  state.feeds.put(last, Feed { definition: :picks })
  for number in 0..waiting {
    state.backlog.put((last, "r{number}"), Waiting { due: none })
  }

  for number in 0..length {
    definition: Definition = :delay(Delay { seconds: 1, of: :feed(last) })
    last = feed_id("{name}-{number}")
    state.feeds.put(last, Feed { definition })
  }

  last
}

test "a guess follows the work that's waiting upstream, and how far it may grow" {
  var state = State {}
  settled = add_chain(edit state, "settled", 50, 0)
  short = add_chain(edit state, "short", 3, 1)
  busy = add_chain(edit state, "busy", 3, 10)
  long = add_chain(edit state, "long", 10, 1)
  endless = add_chain(edit state, "endless", 1_100, 1)  // Its guess is too large for a float.
  feeds: List<FeedId> = [settled, short, busy, long, endless]
  guesses = guess_work(state, feeds)
  for i in 1..feeds.size { expect guesses[feeds[i - 1]] < guesses[feeds[i]] }
}

test "a guess counts all the versions that one waiting release brings with it" {
  var state = State {}
  for number in 0..100 {
    release = Release {
      author: "ed",
      addon: "rails",
      version: "{number}",
      posted_at: Moment.epoch(),
    }

    state.releases.insert("r{number}", release)
  }

  (busy, newest) = (add_chain(edit state, "busy", 0, 10), add_chain(edit state, "newest", 0, 1))
  state.feeds.put(newest, Feed { definition: :newest(:picks) })
  guesses = guess_work(state, [busy, newest])
  expect guesses[busy] < guesses[newest]
}
