// What it means that no work is lost, for proofs. Each cell is settled, or else something that's
// saved says that it may not be.
import ../consistency
import ../names { FeedId }
import ../network
import ../release { ReleaseId }
import ../state { Cell, State }
import ../timeline { end_of_time }
import ../view

pub spec fn is_settled(state: State, feed: FeedId, id: ReleaseId) -> Bool {
  consistency.is_consistent(state, view.as_saved(), feed, id)
}

pub spec fn are_rivals(state: State, feed: FeedId, id: ReleaseId, other: ReleaseId) -> Bool {
  other == id or (network.has_term(state, feed, :newest) and state.share_an_addon(id, other))
}

pub spec fn stands_for(state: State, cell: Cell, feed: FeedId, id: ReleaseId) -> Bool {
  feed == cell.0 and are_rivals(state, feed, cell.1, id)
}

pub spec fn is_tracked(state: State, feed: FeedId, id: ReleaseId) -> Bool {
  is_settled(state, feed, id)
    or (state.rebuilds.row(feed) is some(rebuild) and id > rebuild.done)
    or any rival: ReleaseId {
      are_rivals(state, feed, id, rival) and is_waiting(state, feed, rival)
    }
}

spec fn is_waiting(state: State, feed: FeedId, id: ReleaseId) -> Bool {
  state.backlog.row((feed, id)) is not none
    or (is_to_be_searched(state, feed, id) and draws_on(state, feed, id))
    or (state.endings_since is some(since) and is_ended(state, feed, id, since, end_of_time))
}

pub spec fn is_to_be_searched(state: State, feed: FeedId, id: ReleaseId) -> Bool {
  state.searches.row(id) is some(search) and is_after(feed, search.done)
}

pub spec fn is_after(feed: FeedId, done: FeedId?) -> Bool {
  if done is some(last) { feed > last }
}

// Whether a pick of the release or of its add-on was last taken back between these times, or it was
// withdrawn then and an older version may take its place.
pub spec fn is_ended(
  state: State,
  feed: FeedId,
  id: ReleaseId,
  from: Moment,
  until: Moment,
) -> Bool {
  (state.picks.row((feed, id)) is some(picked) and from <= picked.end() < until)
    or (state.releases.row(id) is some(release)
      and state.addon_picks.row((feed, release.addon_id())) is some(whole)
      and from <= whole.end() < until)
    or (state.releases.row(id)?.withdrawn_at is some(end)
      and from <= end < until
      and may_vacate(state, feed, id))
}

pub spec fn may_vacate(state: State, feed: FeedId, id: ReleaseId) -> Bool {
  network.has_term(state, feed, :newest) and draws_on(state, feed, id)
}

pub spec fn draws_on(state: State, feed: FeedId, id: ReleaseId) -> Bool {
  state.feeds.row(feed) is some(row)
    and consistency.draws_on(state, view.as_saved(), row.definition, feed, id)
}

// Each saved entry follows from those that it reads, or else there's work waiting for it.
pub spec fn no_work_is_lost(state: State) -> Bool {
  every feed: FeedId {
    every id: ReleaseId { is_tracked(state, feed, id) }
  }
}

// The same, apart from these cells and their rivals.
pub spec fn tracks_all_but(state: State, cells: [Cell]) -> Bool {
  every feed: FeedId {
    every id: ReleaseId {
      is_tracked(state, feed, id) or any rival: ReleaseId {
        are_rivals(state, feed, id, rival) and cells.has((feed, rival))
      }
    }
  }
}

pub proof fn untouched_cells_stay_settled(before: State, after: State) {
  require identical(before.entries, after.entries) and identical(before.feeds, after.feeds)
  require identical(before.releases, after.releases) and identical(before.picks, after.picks)
  require identical(before.addon_picks, after.addon_picks)
  require identical(before.corrections, after.corrections)
  claim every feed: FeedId {
    every id: ReleaseId {
      if is_settled(before, feed, id) { is_settled(after, feed, id) }
    }
  } by {
    consistency.stays_consistent(before, view.as_saved(), after, view.as_saved(), feed, id)
  }
}
