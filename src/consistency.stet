// What the saved entries should be, for proofs. An entry is *consistent* if it's what its feed's
// definition makes of the entries that it reads, until the release is withdrawn.
import ./definition { Definition, Facts }
import ./names { FeedId }
import ./rank
import ./release { Release, ReleaseId }
import ./state { Cell, State }
import ./tags { Correction }
import ./view { View }

// What a term of this feed's definition makes of the entries in a view.
pub spec fn gives(
  state: State,
  seen: View,
  term: Definition,
  feed: FeedId,
  id: ReleaseId,
  time: Moment,
) -> Bool {
  release = state.releases.row(id) else return false
  if not release.is_out(time) { return false }
  match term {
    :picks => (state.picks.row((feed, id)) is some(picked) and picked.covers(time))
      or (state.addon_picks.row((feed, release.addon_id())) is some(whole) and whole.covers(time))
    :author(name) => release.author == name
    :feed(input) => seen.shows(state, input, id, time)
    :any_of(parts) => parts.count(part => gives(state, seen, part, feed, id, time)) >= 1
    :all_of(parts) => parts.count(part => gives(state, seen, part, feed, id, time)) >= parts.size
    :at_least(rule) => rule.of.count(part => gives(state, seen, part, feed, id, time)) >= rule.count
    :minus(rule) => gives(state, seen, rule.from, feed, id, time)
      and not gives(state, seen, rule.without, feed, id, time)
    :tagged(rule) => tags.had(rule.tag, release.tags, state.corrections_of(id), time)
      and gives(state, seen, rule.of, feed, id, time)
    :delay(rule) => every earlier: Moment {
      if 0s <= time - earlier <= rule.seconds * 1s {
        gives(state, seen, rule.of, feed, id, earlier)
      }
    }
    :newest(of) => gives(state, seen, of, feed, id, time) and every other: ReleaseId {
      if rank.supersedes(state, other, id) { not gives(state, seen, of, feed, other, time) }
    }
  }
}

// The same for its whole definition. A feed that doesn't exist should have nothing.
pub spec fn should_have(
  state: State,
  seen: View,
  feed: FeedId,
  id: ReleaseId,
  time: Moment,
) -> Bool {
  state.feeds.row(feed) is some(row) and gives(state, seen, row.definition, feed, id, time)
}

pub spec fn is_consistent(state: State, seen: View, feed: FeedId, id: ReleaseId) -> Bool {
  opaque

  every time: Moment {
    state.is_withdrawn_by(id, time)
      or seen.shows(state, feed, id, time) == should_have(state, seen, feed, id, time)
  }
}

// Whether these are the true facts for a term of this feed.
pub spec fn are_facts_for(
  facts: Facts,
  state: State,
  seen: View,
  term: Definition,
  feed: FeedId,
  id: ReleaseId,
) -> Bool {
  state.releases.row(id) is some(release)
    and facts.id == id
    and facts.author == release.author
    and facts.tags == release.tags
    and (not term.has_tagged() or facts.corrections == state.corrections_of(id))
    and (every time: Moment { facts.published.covers(time) == release.is_out(time) })
    and (every time: Moment {
      facts.picked.covers(time)
        == (state.picks.row((feed, id)) is some(picked) and picked.covers(time))
    })
    and (every time: Moment {
      facts.addon_picked.covers(time)
        == (state.addon_picks.row((feed, release.addon_id())) is some(whole) and whole.covers(time))
    })
    and every input: FeedId {
      every time: Moment {
        if term.mentions(:feed(input)) {
          (facts.feeds.has(input) and facts.feeds[input].covers(time))
            == seen.shows(state, input, id, time)
        }
      }
    }
}

// Whether what a term makes of one release may depend on what it reads of the other.
pub spec fn are_rivals(state: State, term: Definition, id: ReleaseId, other: ReleaseId) -> Bool {
  other == id or (term.has_newest() and state.share_an_addon(id, other))
}

pub proof fn true_facts_give_the_same(
  versions: [Facts],
  state: State,
  seen: View,
  term: Definition,
  feed: FeedId,
  ids: [ReleaseId],
) {
  require versions.size == ids.size
  require every at in 0..ids.size {
    are_facts_for(versions[at], state, seen, term, feed, ids[at])
  }

  require if term.has_newest() { rank.is_in_order(state, ids) }
  decreases term.weight()
  claim every at in 0..ids.size {
    every time: Moment {
      term.admits(versions, at, time) == gives(state, seen, term, feed, ids[at], time)
    }
  }

  prove every part in term.parts() {
    every at in 0..ids.size {
      every time: Moment {
        part.admits(versions, at, time) == gives(state, seen, part, feed, ids[at], time)
      }
    }
  } by {
    true_facts_give_the_same(versions, state, seen, part, feed, ids)
  }
}

// Whether all that a term reads for a release is the same in two states and their views.
pub spec fn has_same_sources(
  before: State,
  was_seen: View,
  after: State,
  seen: View,
  term: Definition,
  feed: FeedId,
  id: ReleaseId,
) -> Bool {
  after.releases.row(id) == before.releases.row(id)
    and (not term.has_newest() or identical(before.releases, after.releases))
    and identical(before.addon_picks, after.addon_picks)
    and identical(before.corrections, after.corrections)
    and (every rival: ReleaseId {
      if are_rivals(before, term, id, rival) {
        after.picks.row((feed, rival)) == before.picks.row((feed, rival))
      }
    })
    and every rival: ReleaseId {
      every input: FeedId {
        every time: Moment {
          if are_rivals(before, term, id, rival) and term.mentions(:feed(input)) {
            seen.shows(after, input, rival, time) == was_seen.shows(before, input, rival, time)
          }
        }
      }
    }
}

proof fn same_sources_give_the_same(
  before: State,
  was_seen: View,
  after: State,
  seen: View,
  term: Definition,
  feed: FeedId,
  id: ReleaseId,
) {
  require has_same_sources(before, was_seen, after, seen, term, feed, id)
  decreases term.weight()
  claim every time: Moment {
    gives(after, seen, term, feed, id, time) == gives(before, was_seen, term, feed, id, time)
  }

  prove every part in term.parts() {
    every time: Moment {
      gives(after, seen, part, feed, id, time) == gives(before, was_seen, part, feed, id, time)
    }
  } by {
    same_sources_give_the_same(before, was_seen, after, seen, part, feed, id)
  }

  if term is :newest(of) {
    prove every other: ReleaseId {
      if rank.supersedes(before, other, id) {
        every time: Moment {
          gives(after, seen, of, feed, other, time)
            == gives(before, was_seen, of, feed, other, time)
        }
      }
    } by {
      same_sources_give_the_same(before, was_seen, after, seen, of, feed, other)
    }
  }
}

// An entry is consistent if it was worked out earlier, and nothing that it reads has changed since.
pub proof fn becomes_consistent(
  before: State,
  was_seen: View,
  after: State,
  seen: View,
  feed: FeedId,
  id: ReleaseId,
) {
  require every time: Moment {
    after.is_withdrawn_by(id, time)
      or seen.shows(after, feed, id, time) == should_have(before, was_seen, feed, id, time)
  }

  require after.feeds.row(feed)?.definition == before.feeds.row(feed)?.definition
  require if before.feeds.row(feed) is some(row) {
    has_same_sources(before, was_seen, after, seen, row.definition, feed, id)
  }

  claim is_consistent(after, seen, feed, id)

  if before.feeds.row(feed) is some(row) {
    same_sources_give_the_same(before, was_seen, after, seen, row.definition, feed, id)
  }
}

// An entry stays consistent while neither it, its definition nor anything that it reads changes.
pub proof fn stays_consistent(
  before: State,
  was_seen: View,
  after: State,
  seen: View,
  feed: FeedId,
  id: ReleaseId,
) {
  require is_consistent(before, was_seen, feed, id)
  require after.releases.row(id) == before.releases.row(id)
  require after.feeds.row(feed)?.definition == before.feeds.row(feed)?.definition
  require every time: Moment {
    seen.shows(after, feed, id, time) == was_seen.shows(before, feed, id, time)
  }

  require if before.feeds.row(feed) is some(row) {
    has_same_sources(before, was_seen, after, seen, row.definition, feed, id)
  }

  claim is_consistent(after, seen, feed, id)

  becomes_consistent(before, was_seen, after, seen, feed, id)
}

// Whether the one difference between two states' sources is that this release was withdrawn.
pub spec fn is_withdrawal(before: State, after: State, id: ReleaseId) -> Bool {
  identical(before.feeds, after.feeds)
    and identical(before.picks, after.picks)
    and identical(before.addon_picks, after.addon_picks)
    and identical(before.corrections, after.corrections)
    and identical(before.entries, after.entries)
    and after.releases.differs_only_at(before.releases, id)
    and after.releases.row(id) is some(release)
    and before.releases.row(id) == Release { ..release, withdrawn_at: none }
}

// Whether anything that a term of this feed names has ever had the release.
pub spec fn draws_on(
  state: State,
  seen: View,
  term: Definition,
  feed: FeedId,
  id: ReleaseId,
) -> Bool {
  state.releases.row(id) is some(release)
    and (term.mentions(:author(release.author))
      or state.picks.row((feed, id)) is not none
      or state.addon_picks.row((feed, release.addon_id())) is not none
      or any input: FeedId {
        term.mentions(:feed(input)) and seen.has_entry(state, input, id)
      })
}

proof fn gives_only_what_it_draws_on(
  state: State,
  seen: View,
  term: Definition,
  feed: FeedId,
  id: ReleaseId,
) {
  require not draws_on(state, seen, term, feed, id)
  decreases term.weight()
  claim every time: Moment { not gives(state, seen, term, feed, id, time) }

  prove every part in term.parts() {
    every time: Moment { not gives(state, seen, part, feed, id, time) }
  } by {
    gives_only_what_it_draws_on(state, seen, part, feed, id)
  }
}

// Whether a change to one release may change what a term makes of another, or of that one.
pub spec fn is_affected(
  state: State,
  seen: View,
  term: Definition,
  feed: FeedId,
  changed: ReleaseId,
  id: ReleaseId,
) -> Bool {
  are_rivals(state, term, id, changed) and draws_on(state, seen, term, feed, changed)
}

proof fn withdrawing_keeps_the_past(
  before: State,
  after: State,
  seen: View,
  term: Definition,
  feed: FeedId,
  withdrawn: ReleaseId,
  id: ReleaseId,
) {
  require is_withdrawal(before, after, withdrawn)
  decreases term.weight()
  claim every time: Moment {
    (after.is_withdrawn_by(withdrawn, time) and is_affected(after, seen, term, feed, withdrawn, id))
      or gives(after, seen, term, feed, id, time) == gives(before, seen, term, feed, id, time)
  }

  if id == withdrawn and not draws_on(after, seen, term, feed, id) {
    gives_only_what_it_draws_on(before, seen, term, feed, id)
    gives_only_what_it_draws_on(after, seen, term, feed, id)
    return
  }

  prove every part in term.parts() {
    every time: Moment {
      (after.is_withdrawn_by(withdrawn, time)
          and is_affected(after, seen, term, feed, withdrawn, id))
        or gives(after, seen, part, feed, id, time) == gives(before, seen, part, feed, id, time)
    }
  } by {
    withdrawing_keeps_the_past(before, after, seen, part, feed, withdrawn, id)
  }

  if term is :newest(of) {
    prove every other: ReleaseId {
      rank.supersedes(after, other, id) == rank.supersedes(before, other, id)
    }

    prove every other: ReleaseId {
      if rank.supersedes(after, other, id) {
        every time: Moment {
          (after.is_withdrawn_by(withdrawn, time)
              and is_affected(after, seen, term, feed, withdrawn, id))
            or gives(after, seen, of, feed, other, time)
              == gives(before, seen, of, feed, other, time)
        }
      }
    } by {
      withdrawing_keeps_the_past(before, after, seen, of, feed, withdrawn, other)
    }
  }
}

// A withdrawal changes nothing about the time before it. It only puts the release's other versions
// out of date, and only in feeds that have a `newest` term and draw on it.
pub proof fn withdrawing_unsettles_only_rivals(
  before: State,
  after: State,
  seen: View,
  withdrawn: ReleaseId,
  feed: FeedId,
  id: ReleaseId,
) {
  require is_withdrawal(before, after, withdrawn) and is_consistent(before, seen, feed, id)
  claim is_consistent(after, seen, feed, id)
    or (id != withdrawn
      and after.feeds.row(feed) is some(row)
      and is_affected(after, seen, row.definition, feed, withdrawn, id))
  claim every time: Moment {
    after.is_withdrawn_by(withdrawn, time)
      or after.is_withdrawn_by(id, time)
      or seen.shows(after, feed, id, time) == should_have(after, seen, feed, id, time)
  }

  if before.feeds.row(feed) is some(row) {
    withdrawing_keeps_the_past(before, after, seen, row.definition, feed, withdrawn, id)
  }
}

// Whether the one difference between two states' sources is that this release's tags were corrected
// at this time.
pub spec fn is_correction(before: State, after: State, id: ReleaseId, at: Moment) -> Bool {
  identical(before.feeds, after.feeds)
    and identical(before.picks, after.picks)
    and identical(before.addon_picks, after.addon_picks)
    and identical(before.entries, after.entries)
    and after.releases.differs_only_at(before.releases, id)
    and after.corrections.differs_only_at(before.corrections, id)
    and before.releases.row(id) is some(earlier)
    and after.releases.row(id) is some(later)
    and earlier == Release { ..later, tags: earlier.tags }
    and after.corrections_of(id)
      == before.corrections_of(id) + [Correction { replaced: earlier.tags, at }]
}

proof fn correcting_keeps_the_past(
  before: State,
  after: State,
  seen: View,
  term: Definition,
  feed: FeedId,
  corrected: ReleaseId,
  at: Moment,
  id: ReleaseId,
) {
  require is_correction(before, after, corrected, at)
  decreases term.weight()
  claim every time: Moment {
    (time >= at and term.has_tagged() and is_affected(after, seen, term, feed, corrected, id))
      or gives(after, seen, term, feed, id, time) == gives(before, seen, term, feed, id, time)
  }

  if id == corrected and not draws_on(after, seen, term, feed, id) {
    gives_only_what_it_draws_on(before, seen, term, feed, id)
    gives_only_what_it_draws_on(after, seen, term, feed, id)
    return
  }

  prove every part in term.parts() {
    every time: Moment {
      (time >= at and term.has_tagged() and is_affected(after, seen, term, feed, corrected, id))
        or gives(after, seen, part, feed, id, time) == gives(before, seen, part, feed, id, time)
    }
  } by {
    correcting_keeps_the_past(before, after, seen, part, feed, corrected, at, id)
  }

  if term is :tagged(rule)
      and before.releases.row(corrected) is some(earlier)
      and after.releases.row(corrected) is some(later) {
    tags.correcting_changes_only_later(
      rule.tag,
      earlier.tags,
      later.tags,
      before.corrections_of(corrected),
      at,
    )
  }

  if term is :newest(of) {
    prove every other: ReleaseId {
      rank.supersedes(after, other, id) == rank.supersedes(before, other, id)
    }

    prove every other: ReleaseId {
      if rank.supersedes(after, other, id) {
        every time: Moment {
          (time >= at and term.has_tagged() and is_affected(after, seen, term, feed, corrected, id))
            or gives(after, seen, of, feed, other, time)
              == gives(before, seen, of, feed, other, time)
        }
      }
    } by {
      correcting_keeps_the_past(before, after, seen, of, feed, corrected, at, other)
    }
  }
}

// A correction changes nothing about the time before it, so it can't shorten a delay. It only puts
// entries out of date in feeds that have a `tagged` term and draw on the release.
pub proof fn correcting_unsettles_only_filters(
  before: State,
  after: State,
  seen: View,
  corrected: ReleaseId,
  at: Moment,
  feed: FeedId,
  id: ReleaseId,
) {
  require is_correction(before, after, corrected, at) and is_consistent(before, seen, feed, id)
  claim is_consistent(after, seen, feed, id)
    or (after.feeds.row(feed) is some(row)
      and row.definition.has_tagged()
      and is_affected(after, seen, row.definition, feed, corrected, id))
  claim every time: Moment {
    time >= at
      or after.is_withdrawn_by(id, time)
      or seen.shows(after, feed, id, time) == should_have(after, seen, feed, id, time)
  }

  if before.feeds.row(feed) is some(row) {
    correcting_keeps_the_past(before, after, seen, row.definition, feed, corrected, at, id)
  }
}
