// What the saved entries should be, for proofs. An entry is *consistent* if it's what its feed's
// definition makes of the entries that it reads, until the release is withdrawn.
import ./definition { Definition, Facts }
import ./names { FeedId }
import ./rank
import ./release { Release, ReleaseId }
import ./state { Cell, State }
import ./view { View }

// What a term of this feed's definition makes of the entries in a view.
pub spec fn gives(
  state: State,
  seen: View,
  term: Definition,
  feed: FeedId,
  id: ReleaseId,
  time: Moment,
) -> Bool {
  release = state.releases.row(id) else return false
  if not release.is_out(time) { return false }
  match term {
    :picks => (state.picks.row((feed, id)) is some(picked) and picked.covers(time))
      or (state.addon_picks.row((feed, release.addon_id())) is some(whole) and whole.covers(time))
    :author(name) => release.author == name
    :feed(input) => seen.shows(state, input, id, time)
    :any_of(parts) => parts.count(part => gives(state, seen, part, feed, id, time)) >= 1
    :all_of(parts) => parts.count(part => gives(state, seen, part, feed, id, time)) >= parts.size
    :at_least(rule) => rule.of.count(part => gives(state, seen, part, feed, id, time)) >= rule.count
    :minus(rule) => gives(state, seen, rule.from, feed, id, time)
      and not gives(state, seen, rule.without, feed, id, time)
    :tagged(rule) => release.tags.has(rule.tag) and gives(state, seen, rule.of, feed, id, time)
    :delay(rule) => every earlier: Moment {
      if 0s <= time - earlier <= rule.seconds * 1s {
        gives(state, seen, rule.of, feed, id, earlier)
      }
    }
    :newest(of) => gives(state, seen, of, feed, id, time) and every other: ReleaseId {
      if rank.supersedes(state, other, id) { not gives(state, seen, of, feed, other, time) }
    }
  }
}

// The same for its whole definition. A feed that doesn't exist should have nothing.
pub spec fn should_have(
  state: State,
  seen: View,
  feed: FeedId,
  id: ReleaseId,
  time: Moment,
) -> Bool {
  state.feeds.row(feed) is some(row) and gives(state, seen, row.definition, feed, id, time)
}

pub spec fn is_consistent(state: State, seen: View, feed: FeedId, id: ReleaseId) -> Bool {
  opaque

  every time: Moment {
    state.is_withdrawn_by(id, time)
      or seen.shows(state, feed, id, time) == should_have(state, seen, feed, id, time)
  }
}

// Whether these are the true facts for a term of this feed.
pub spec fn are_facts_for(
  facts: Facts,
  state: State,
  seen: View,
  term: Definition,
  feed: FeedId,
  id: ReleaseId,
) -> Bool {
  state.releases.row(id) is some(release)
    and facts.author == release.author
    and facts.tags == release.tags
    and (every time: Moment { facts.published.covers(time) == release.is_out(time) })
    and (every time: Moment {
      facts.picked.covers(time)
        == (state.picks.row((feed, id)) is some(picked) and picked.covers(time))
    })
    and (every time: Moment {
      facts.addon_picked.covers(time)
        == (state.addon_picks.row((feed, release.addon_id())) is some(whole) and whole.covers(time))
    })
    and every input: FeedId {
      every time: Moment {
        if term.mentions(:feed(input)) {
          (facts.feeds.has(input) and facts.feeds[input].covers(time))
            == seen.shows(state, input, id, time)
        }
      }
    }
}

pub proof fn true_facts_give_the_same(
  facts: Facts,
  state: State,
  seen: View,
  term: Definition,
  feed: FeedId,
  id: ReleaseId,
) {
  require are_facts_for(facts, state, seen, term, feed, id)
  decreases term.weight()
  claim every time: Moment {
    term.admits([facts], 0, time) == gives(state, seen, term, feed, id, time)
  }

  prove every part in term.parts() {
    every time: Moment {
      part.admits([facts], 0, time) == gives(state, seen, part, feed, id, time)
    }
  } by {
    true_facts_give_the_same(facts, state, seen, part, feed, id)
  }
}

// Whether all that a term reads is the same in two states and their views.
pub spec fn has_same_sources(
  before: State,
  was_seen: View,
  after: State,
  seen: View,
  term: Definition,
  feed: FeedId,
  id: ReleaseId,
) -> Bool {
  after.releases.row(id) == before.releases.row(id)
    and after.picks.row((feed, id)) == before.picks.row((feed, id))
    and identical(before.addon_picks, after.addon_picks)
    and every input: FeedId {
      every time: Moment {
        if term.mentions(:feed(input)) {
          seen.shows(after, input, id, time) == was_seen.shows(before, input, id, time)
        }
      }
    }
}

proof fn same_sources_give_the_same(
  before: State,
  was_seen: View,
  after: State,
  seen: View,
  term: Definition,
  feed: FeedId,
  id: ReleaseId,
) {
  require has_same_sources(before, was_seen, after, seen, term, feed, id)
  decreases term.weight()
  claim every time: Moment {
    gives(after, seen, term, feed, id, time) == gives(before, was_seen, term, feed, id, time)
  }

  prove every part in term.parts() {
    every time: Moment {
      gives(after, seen, part, feed, id, time) == gives(before, was_seen, part, feed, id, time)
    }
  } by {
    same_sources_give_the_same(before, was_seen, after, seen, part, feed, id)
  }
}

// An entry is consistent if it was worked out earlier, and nothing that it reads has changed since.
pub proof fn becomes_consistent(
  before: State,
  was_seen: View,
  after: State,
  seen: View,
  feed: FeedId,
  id: ReleaseId,
) {
  require every time: Moment {
    after.is_withdrawn_by(id, time)
      or seen.shows(after, feed, id, time) == should_have(before, was_seen, feed, id, time)
  }

  require after.feeds.row(feed)?.definition == before.feeds.row(feed)?.definition
  require if before.feeds.row(feed) is some(row) {
    has_same_sources(before, was_seen, after, seen, row.definition, feed, id)
  }

  claim is_consistent(after, seen, feed, id)

  if before.feeds.row(feed) is some(row) {
    same_sources_give_the_same(before, was_seen, after, seen, row.definition, feed, id)
  }
}

// An entry stays consistent while neither it, its definition nor anything that it reads changes.
pub proof fn stays_consistent(
  before: State,
  was_seen: View,
  after: State,
  seen: View,
  feed: FeedId,
  id: ReleaseId,
) {
  require is_consistent(before, was_seen, feed, id)
  require after.releases.row(id) == before.releases.row(id)
  require after.feeds.row(feed)?.definition == before.feeds.row(feed)?.definition
  require every time: Moment {
    seen.shows(after, feed, id, time) == was_seen.shows(before, feed, id, time)
  }

  require if before.feeds.row(feed) is some(row) {
    has_same_sources(before, was_seen, after, seen, row.definition, feed, id)
  }

  claim is_consistent(after, seen, feed, id)

  becomes_consistent(before, was_seen, after, seen, feed, id)
}

// Whether the one difference between two states' sources is that this release was withdrawn.
pub spec fn is_withdrawal(before: State, after: State, id: ReleaseId) -> Bool {
  identical(before.feeds, after.feeds)
    and identical(before.picks, after.picks)
    and identical(before.addon_picks, after.addon_picks)
    and identical(before.entries, after.entries)
    and after.releases.differs_only_at(before.releases, id)
    and after.releases.row(id) is some(release)
    and before.releases.row(id) == Release { ..release, withdrawn_at: none }
}

proof fn withdrawing_keeps_the_past(
  before: State,
  after: State,
  seen: View,
  term: Definition,
  feed: FeedId,
  id: ReleaseId,
) {
  require is_withdrawal(before, after, id)
  decreases term.weight()
  claim every time: Moment {
    after.is_withdrawn_by(id, time)
      or gives(after, seen, term, feed, id, time) == gives(before, seen, term, feed, id, time)
  }

  prove every part in term.parts() {
    every time: Moment {
      after.is_withdrawn_by(id, time)
        or gives(after, seen, part, feed, id, time) == gives(before, seen, part, feed, id, time)
    }
  } by {
    withdrawing_keeps_the_past(before, after, seen, part, feed, id)
  }
}

// A withdrawal puts no entry out of date, so there's nothing to pass on.
pub proof fn withdrawing_unsettles_nothing(
  before: State,
  after: State,
  seen: View,
  withdrawn: ReleaseId,
  feed: FeedId,
  id: ReleaseId,
) {
  require is_withdrawal(before, after, withdrawn) and is_consistent(before, seen, feed, id)
  claim is_consistent(after, seen, feed, id)

  if id != withdrawn {
    stays_consistent(before, seen, after, seen, feed, id)
  } else if before.feeds.row(feed) is some(row) {
    withdrawing_keeps_the_past(before, after, seen, row.definition, feed, id)
  }
}
