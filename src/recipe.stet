// Works out one cell from the stored rows and from the cells that it reads.
//
// In a feed with a `newest` term, all of an add-on's releases are *rivals*: each one's entry
// depends on what the others read too, so they're worked out together. Elsewhere a release is its
// only rival.
import ./consistency
import ./definition { Definition, Facts, Sources }
import ./names { FeedId, Name }
import ./rank
import ./release { ReleaseId }
import ./state { State }
import ./timeline { Timeline }
import ./view { View }

pub type Recipe {
  pub readonly feed: FeedId,
  pub readonly definition: Definition,
  pub readonly sources: Sources,
}
  claim every id: FeedId { @sources.feeds.has(id) == @definition.mentions(:feed(id)) }
  claim every name: Name {
    @sources.authors.has(name) == @definition.mentions(:author(name))
  }
  claim @sources.has_newest == @definition.has_newest()
  claim @sources.has_tagged == @definition.has_tagged()

pub fn of(state: State, feed: FeedId) -> Recipe? {
  claim result?.definition == state.feeds.row(feed)?.definition
  claim if result is some(found) { found.feed == feed }

  definition = (try state.feeds.get(feed)).definition
  Recipe { feed, sources: definition.sources(), definition }
}

// A release's rivals, from the newest.
pub fn Recipe.rivals(self, state: State, id: ReleaseId) -> List<ReleaseId> {
  claim every other: ReleaseId {
    result.has(other) == consistency.are_rivals(state, @definition, id, other)
  }

  claim if @definition.has_newest() { rank.is_in_order(state, result) }

  if not @sources.has_newest { return [id] }
  rank.newest_first(state, state.addon_of(id))
}

// Whether anything that the definition names has ever had the release, going by the saved entries.
pub fn Recipe.draws_on(self, state: State, id: ReleaseId) -> Bool {
  claim result == consistency.draws_on(state, view.as_saved(), @definition, @feed, id)

  addon = state.addon_of(id)
  @sources.authors.has(addon.author)
    or state.picks.has((@feed, id))
    or state.addon_picks.has((@feed, addon))
    or @sources.feeds.any(input => state.entries.has((input, id)))
}

pub fn Recipe.facts(self, state: State, seen: View, id: ReleaseId) -> Facts {
  claim consistency.are_facts_for(result, state, seen, @definition, @feed, id)

  var feeds = Map<FeedId, Timeline>()
  for done, input in @sources.feeds {
    invariant every other: FeedId {
      every time: Moment {
        (feeds.has(other) and feeds[other].covers(time))
          == (@sources.feeds[..done].has(other) and seen.shows(state, other, id, time))
      }
    }

    entry = seen.entry(state, input, id)
    if not entry.is_empty() { feeds[input] = entry }
  }

  state.read_release(id, release => Facts {
    id,
    version: release.version,
    author: release.author,
    tags: release.tags,
    corrections: if @sources.has_tagged { state.corrections_of(id) } else { [] },
    published: release.published(),
    picked: state.picks.get((@feed, id)) else timeline.empty(),
    addon_picked: state.addon_picks.get((@feed, release.addon_id())) else timeline.empty(),
    feeds,
  })
}
