// Lists what some feeds supply between them, each release once, with the latest arrival first.
import ./names { FeedId }
import ./release { ReleaseId }
import ./state { State }
import ./timeline { Timeline }
import ./view { View }

// A place in a list. A `Cursor` holds the one at which its page ended.
pub data Position { since: Moment, release: ReleaseId }

pub Position is Ordered

pub Position is Shown {
  fn text(self) -> Text { "{@since.micros()}.{@release}" }
}

pub Position is FromText {
  misfit = "must be an earlier page's next"

  fn read(text: Str) -> Position? {
    (micros, release) = text.cut('.')
    Position { since: try Moment.checked_from_micros(try micros.to_int()), release: try release }
  }
}

pub data Item { position: Position, suppliers: List<FeedId> }
pub data Page { items: List<Item>, next: Position? }

// When these feeds supply a release between them. This is where a withdrawal takes effect.
pub fn supply(state: State, seen: View, feeds: [FeedId], id: ReleaseId) -> Timeline {
  claim every time: Moment {
    result.covers(time)
      == (not state.is_withdrawn_by(id, time)
        and any feed in feeds { seen.shows(state, feed, id, time) })
  }

  merged = merge(feeds.map(feed => seen.entry(state, feed, id)))
  some(some(withdrawn_at)) =
    state.releases.read(id, release => release.withdrawn_at) else return merged
  merged.ended_at(withdrawn_at)
}

fn merge(entries: [Timeline]) -> Timeline {
  claim terminates
  claim every time: Moment {
    result.covers(time) == entries.any(entry => entry.covers(time))
  }

  // Merging them all at once would look at every feed for each change in any of them.
  if entries.size <= 2 { return timeline.at_least(1, entries) }
  half = entries.size / 2

  // allow(deep-input): the list is halved each time.
  timeline.at_least(1, [merge(entries[..half]), merge(entries[half..])])
}

// A time at which a release may have arrived, and the feed whose index it came from, if any.
data Arrival { position: Position, feed: FeedId? }

fn is_later(a: Arrival, b: Arrival) -> Bool { a.position > b.position }

// A release's stay in the list began when one of its spans in one of the feeds did. So this merges
// the feeds' arrivals, and keeps those that began a stay which is still going on.
pub fn page(state: State, feeds: [FeedId], now: Moment, from: Position?, limit: Int) -> Page {
  require limit >= 1
  claim every item in result.items { not state.is_withdrawn_by(item.position.release, now) }
  claim every j in 0..result.items.size {
    every i in 0..j {
      result.items[i].position.release != result.items[j].position.release
    }
  }

  seen = view.of_feeds(state, feeds)
  var last = from else Position { since: now + 1us, release: "" }
  var arrivals = Heap<Arrival>(), items = List<Item>()
  var began = Map<ReleaseId, Moment?>()  // A release comes up again for each of its arrivals.
  for feed in feeds {
    if arrival_before(state, feed, last) is some(arrival) { arrivals.push(arrival, is_later) }
    for release in seen.out_of_date(feed) {
      for span in seen.entry(state, feed, release).spans {
        arrivals.push(
          Arrival { position: Position { since: span.from, release }, feed: none },
          is_later,
        )
      }
    }
  }

  while arrivals.pop(is_later) is some(Arrival { position, feed }) {
    invariant every item in items {
      item.position >= last
        and stay_began(state, seen, feeds, item.position.release, now) == item.position.since
    }

    invariant every item in items { not state.is_withdrawn_by(item.position.release, now) }
    invariant every id: ReleaseId {
      if began.has(id) {
        began[id] == stay_began(state, seen, feeds, id, now)
          and (began[id] is none or not state.is_withdrawn_by(id, now))
      }
    }

    invariant every j in 0..items.size {
      every i in 0..j { items[i].position.release != items[j].position.release }
    }

    if feed is some(source) and arrival_before(state, source, position) is some(earlier) {
      arrivals.push(earlier, is_later)
    }

    if position >= last { continue }
    last = position

    id = position.release
    if not began.has(id) { began[id] = supply(state, seen, feeds, id).since(now) }

    if began[id] != position.since { continue }
    if items.size == limit { return Page { next: items[limit - 1].position, items } }

    suppliers = feeds.filter(each => seen.entry(state, each, id).has(now))
    items.push(Item { position, suppliers })
  }

  Page { items, next: none }
}

spec fn stay_began(
  state: State,
  seen: View,
  feeds: [FeedId],
  id: ReleaseId,
  now: Moment,
) -> Moment? {
  supply(state, seen, feeds, id).since(now)
}

fn arrival_before(state: State, feed: FeedId, position: Position) -> Arrival? {
  earlier = state.entries
    .all_by(it => it.arrival)
    .under(feed)
    .before((feed, position.since, position.release))
  for row in earlier.reversed() {
    (_, since, release) = row.walk_key()
    return Arrival { position: Position { since, release }, feed }
  }

  none
}
