// Finds the cells that a post, a pick of an add-on, a correction or an ending affects.
import ../effort
import ../names { AddonId, FeedId }
import ../network
import ../recipe
import ../release { Release, ReleaseId }
import ../state { Cell, Search, State }
import ./budget { Budget, soon }
import ./tracking { draws_on, is_after, is_ended, is_to_be_searched, may_vacate }

// A new release's cells in the feeds that name its author, or have picked its add-on.
pub fn reached_by_post(state: State, id: ReleaseId, posted: Release) -> List<Cell> {
  followers = state.feeds.all_with_key(it => it.reads_author, posted.author).keys()
  pickers = state.addon_picks.all_with_key(it => it.addon, posted.addon_id()).keys()
  followers.map(feed => (feed, id)) + pickers.map(((feed, _)) => (feed, id))
}

// The cells that a feed's pick of an add-on concerns.
pub fn cells_of(state: State, pick: (FeedId, AddonId)) -> List<Cell> {
  claim every id: ReleaseId {
    if state.releases.row(id) is some(release) and release.addon_id() == pick.1 {
      result.has((pick.0, id))
    }
  }

  state.releases_of(pick.1).map(id => (pick.0, id))
}

// A release's cells in the feeds where its tags may matter.
pub fn retagged(edit state: State, id: ReleaseId, clock: Moment, budget: Budget) -> List<Cell> {
  claim every feed: FeedId {
    if network.has_term(state, feed, :tagged) and draws_on(state, feed, id) {
      result.has((feed, id)) or is_to_be_searched(state, feed, id)
    }
  }

  cells_among(edit state, network.with_term(state, :tagged), id, clock, budget)
}

// A withdrawn release's cells in the feeds where an older version may take its place.
fn vacated_by(edit state: State, id: ReleaseId, clock: Moment, budget: Budget) -> List<Cell> {
  claim keeps_searches(old state, state)
  claim every feed: FeedId {
    if may_vacate(state, feed, id) { result.has((feed, id)) or is_to_be_searched(state, feed, id) }
  }

  cells_among(edit state, network.with_term(state, :newest), id, clock, budget)
}

// A release's cells in those of these feeds that draw on it. If there are too many feeds to look
// into, it begins a search instead.
fn cells_among(
  edit state: State,
  feeds: [FeedId],
  id: ReleaseId,
  clock: Moment,
  budget: Budget,
) -> List<Cell> {
  claim keeps_searches(old state, state)
  claim every feed in feeds {
    if draws_on(state, feed, id) { result.has((feed, id)) or is_to_be_searched(state, feed, id) }
  }

  // No feed is given work for a release that it has nothing to do with.
  claim every cell in result { cell.1 == id and draws_on(state, cell.0, id) }

  var cells = List<Cell>(), spent = 0
  for done, feed in feeds {
    invariant every i in 0..done {
      if draws_on(state, feeds[i], id) { cells.has((feeds[i], id)) }
    }

    if spent >= budget.max_effort {
      state.searches.put(id, Search { done: none, due: soon(clock) })
      return []
    }

    current = recipe.of(state, feed) else continue
    spent += effort.to_read_cell(current.definition.term_count())
    if current.draws_on(state, id) { cells.push((feed, id)) }
  }

  cells
}

// Whether the one difference is that more may be left to searches.
spec fn keeps_searches(before: State, after: State) -> Bool {
  identical(after, State { ..before, searches: after.searches }) and every cell: Cell {
    if is_to_be_searched(before, cell.0, cell.1) { is_to_be_searched(after, cell.0, cell.1) }
  }
}

// A release's cells in the feeds that draw on it, after `done` and up to `last`.
pub fn cells_between(state: State, id: ReleaseId, done: FeedId?, last: FeedId?) -> List<Cell> {
  claim every feed: FeedId {
    if is_after(feed, done)
        and (last is none or not is_after(feed, last))
        and draws_on(state, feed, id) {
      result.has((feed, id))
    }
  }

  left = state.feeds.all().after(done)
  feeds = if last is some(end) { left.through(end).keys() } else { left.keys() }
  prove every feed: FeedId {
    if is_after(feed, done)
        and (last is none or not is_after(feed, last))
        and state.feeds.row(feed) is not none {
      feeds.has(feed)
    }
  }

  var cells = List<Cell>()
  for at, feed in feeds {
    invariant every i in 0..at {
      if draws_on(state, feeds[i], id) { cells.has((feeds[i], id)) }
    }

    if recipe.of(state, feed) is some(current) and current.draws_on(state, id) {
      cells.push((feed, id))
    }
  }

  cells
}

pub fn ended_between(
  edit state: State,
  from: Moment,
  until: Moment,
  clock: Moment,
  budget: Budget,
) -> List<Cell> {
  claim keeps_searches(old state, state)
  claim every cell: Cell {
    if is_ended(state, cell.0, cell.1, from, until) {
      result.has(cell)
        or (is_to_be_searched(state, cell.0, cell.1) and draws_on(state, cell.0, cell.1))
    }
  }

  picks_ended(state, from, until)
    + addon_picks_ended(state, from, until)
    + vacated(edit state, from, until, clock, budget)
}

fn picks_ended(state: State, from: Moment, until: Moment) -> List<Cell> {
  claim every cell: Cell {
    if state.picks.row(cell) is some(picked) and from <= picked.end() < until { result.has(cell) }
  }

  state.picks.all_by(it => it.end).from(from).before(until).keys()
}

fn addon_picks_ended(state: State, from: Moment, until: Moment) -> List<Cell> {
  claim every cell: Cell {
    if state.releases.row(cell.1) is some(release)
        and state.addon_picks.row((cell.0, release.addon_id())) is some(whole)
        and from <= whole.end() < until {
      result.has(cell)
    }
  }

  picks = state.addon_picks.all_by(it => it.end).from(from).before(until).keys()
  prove every pick: (FeedId, AddonId) {
    if state.addon_picks.row(pick) is some(whole) and from <= whole.end() < until {
      picks.has(pick)
    }
  }

  var cells = List<Cell>()
  for done, pick in picks {
    invariant every cell: Cell {
      if state.releases.row(cell.1) is some(release)
          and picks[..done].has((cell.0, release.addon_id())) {
        cells.has(cell)
      }
    }

    cells.append(cells_of(state, pick))
  }

  cells
}

fn vacated(
  edit state: State,
  from: Moment,
  until: Moment,
  clock: Moment,
  budget: Budget,
) -> List<Cell> {
  claim keeps_searches(old state, state)
  claim every cell: Cell {
    if state.releases.row(cell.1)?.withdrawn_at is some(end)
        and from <= end < until
        and may_vacate(state, cell.0, cell.1) {
      result.has(cell) or is_to_be_searched(state, cell.0, cell.1)
    }
  }

  withdrawn = state.releases.all_by(it => it.end).from(from).before(until).keys()
  prove every id: ReleaseId {
    if state.releases.row(id)?.withdrawn_at is some(end) and from <= end < until {
      withdrawn.has(id)
    }
  }

  var cells = List<Cell>()
  for done, id in withdrawn {
    invariant keeps_searches(old state, state)
    invariant every cell: Cell {
      if withdrawn[..done].has(cell.1) and may_vacate(state, cell.0, cell.1) {
        cells.has(cell) or is_to_be_searched(state, cell.0, cell.1)
      }
    }

    cells.append(vacated_by(edit state, id, clock, budget))
  }

  cells
}
