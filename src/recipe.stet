// Works out one cell from the stored rows and from the cells that it reads.
import ./definition { Definition, Facts, Sources }
import ./names { FeedId }
import ./release { ReleaseId }
import ./state { State }
import ./timeline { Timeline }

pub data Recipe { feed: FeedId, definition: Definition, sources: Sources }

pub fn of(state: State, feed: FeedId) -> Recipe? {
  definition = (try state.feeds.get(feed)).definition
  Recipe { feed, sources: definition.sources(), definition }
}

// `entry_in` gives the release's timeline in another feed.
pub fn Recipe.facts(self, state: State, id: ReleaseId, entry_in: fn(FeedId) -> Timeline) -> Facts {
  var feeds = Map<FeedId, Timeline>()
  for input in @sources.feeds {
    entry = entry_in(input)
    if not entry.is_empty() { feeds[input] = entry }
  }

  release = state.releases.get(id) else panic("a release is never removed")
  Facts {
    author: release.author,
    tags: release.tags,
    published: release.published(),
    picked: state.picks.get((@feed, id)) else timeline.empty(),
    feeds,
  }
}
