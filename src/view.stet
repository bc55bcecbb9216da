// Reads feeds as they'll be once the background work is done, so that nobody sees one half updated.
import ./names { FeedId }
import ./network
import ./propagation/unsettled { Unsettled, is_idle }
import ./recipe { Recipe }
import ./release { ReleaseId }
import ./state { State }
import ./timeline { Timeline }

// Fresh entries for the cells whose saved ones are out of date. Usually there are none. Like a
// saved entry, what a view shows is only true until the release is withdrawn.
pub type View { fresh: Map<FeedId, Map<ReleaseId, Timeline>> = Map() }

// The entries just as they're saved.
pub fn as_saved() -> View { View {} }

pub spec fn View.shows(self, state: State, feed: FeedId, release: ReleaseId, time: Moment) -> Bool {
  (@fresh_entry(feed, release) else state.entries.row((feed, release))) is some(entry)
    and entry.covers(time)
}

pub spec fn View.has_entry(self, state: State, feed: FeedId, release: ReleaseId) -> Bool {
  @fresh_entry(feed, release) is not none or state.entries.row((feed, release)) is not none
}

pub spec fn View.fresh_entry(self, feed: FeedId, release: ReleaseId) -> Timeline? {
  (try @fresh.get(feed)).get(release)
}

// A view of every release in these feeds, and in the feeds that they depend on.
pub fn of_feeds(state: State, feeds: [FeedId]) -> View {
  var unsettled = Unsettled(state)
  refresh(state, feeds, current => unsettled.in_feed(state, current))
}

// A view of just one release in those feeds, and of its add-on wherever a `newest` term reads that.
pub fn of_release(state: State, feeds: [FeedId], release: ReleaseId) -> View {
  if is_idle(state) { return View {} }

  choosers = network.upstream(state, feeds)
    .filter(feed => recipe.of(state, feed)?.sources.has_newest == true)
  (compared, addon) = (Set.of(network.upstream(state, choosers)), state.addon_of(release))
  var unsettled = Unsettled(state)
  refresh(state, feeds, current => {
    if not compared.has(current.feed) { return [release] }
    unsettled.in_feed(state, current).filter(id => state.addon_of(id) == addon)
  })
}

// Works out again what's unsettled, and whatever reads an entry that turns out to have changed.
fn refresh(state: State, feeds: [FeedId], unsettled_in: fn(Recipe) -> List<ReleaseId>) -> View {
  var view = View {}
  if is_idle(state) { return view }

  for feed in network.upstream(state, feeds) {
    current = recipe.of(state, feed) else panic("only feeds that exist are read")
    var doubtful = Set.of(unsettled_in(current))
    for input in current.sources.feeds { doubtful.extend(view.out_of_date(input)) }

    for first in doubtful.keys() {
      if not doubtful.has(first) { continue }
      rivals = current.rivals(state, first)
      entries = current.definition.evaluate(rivals.map(id => current.facts(state, view, id)))
      for at, release in rivals {
        _ = doubtful.swap_remove(release)
        if entries[at] != state.saved_entry((feed, release)) {
          view.fresh.get_or_insert(feed, Map())[release] = entries[at]
        }
      }
    }
  }

  view
}

pub fn View.entry(self, state: State, feed: FeedId, release: ReleaseId) -> Timeline {
  claim every time: Moment { result.covers(time) == @shows(state, feed, release, time) }

  if @fresh.get(feed)?.get(release) is some(entry) { return entry }
  state.saved_entry((feed, release))
}

// The releases that the saved entries, and so their index, have wrong for this feed.
pub fn View.out_of_date(self, feed: FeedId) -> List<ReleaseId> { @fresh.get(feed)?.keys() else [] }
