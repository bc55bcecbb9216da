// Works out one cell from the stored rows and from the cells that it reads.
import ./consistency
import ./definition { Definition, Facts, Sources }
import ./names { FeedId, Name }
import ./release { ReleaseId }
import ./state { State }
import ./timeline { Timeline }
import ./view { View }

pub type Recipe {
  pub readonly feed: FeedId,
  pub readonly definition: Definition,
  pub readonly sources: Sources,
}
  claim every id: FeedId { @sources.feeds.has(id) == @definition.mentions(:feed(id)) }
  claim every name: Name {
    @sources.authors.has(name) == @definition.mentions(:author(name))
  }

pub fn of(state: State, feed: FeedId) -> Recipe? {
  claim result?.definition == state.feeds.row(feed)?.definition
  claim if result is some(found) { found.feed == feed }

  definition = (try state.feeds.get(feed)).definition
  Recipe { feed, sources: definition.sources(), definition }
}

pub fn Recipe.facts(self, state: State, seen: View, id: ReleaseId) -> Facts {
  claim consistency.are_facts_for(result, state, seen, @definition, @feed, id)

  var feeds = Map<FeedId, Timeline>()
  for done, input in @sources.feeds {
    invariant every other: FeedId {
      every time: Moment {
        (feeds.has(other) and feeds[other].covers(time))
          == (@sources.feeds[..done].has(other) and seen.shows(state, other, id, time))
      }
    }

    entry = seen.entry(state, input, id)
    if not entry.is_empty() { feeds[input] = entry }
  }

  release = state.releases.get(id) else panic("a release is never removed")
  Facts {
    author: release.author,
    tags: release.tags,
    published: release.published(),
    picked: state.picks.get((@feed, id)) else timeline.empty(),
    addon_picked: state.addon_picks.get((@feed, release.addon_id())) else timeline.empty(),
    feeds,
  }
}
