// A rebuild goes through a feed's cells in order, a batch at a time. A new definition needs one,
// and so does a feed that there was no room to save.
import ../names { FeedId, Name }
import ../recipe
import ../release { ReleaseId }
import ../state { Cell, Rebuild, State }
import ./budget { Budget, soon }
import ./tracking { is_tracked, stands_for, untouched_cells_stay_settled }

// The `done` of a rebuild that has yet to begin. It's before every release's id.
pub const from_the_start: ReleaseId = ""

const wait_for_room = 1h

// Moves a rebuild past its next few cells, and returns them for the caller to settle.
pub fn take_batch(
  edit state: State,
  feed: FeedId,
  done: ReleaseId,
  clock: Moment,
  budget: Budget,
) -> List<Cell> {
  batch = candidates(state, feed, done, budget.batch)
  if batch.size == budget.batch {
    state.rebuilds.put(feed, Rebuild { done: batch[batch.size - 1], due: soon(clock) })
  } else {
    state.rebuilds.remove(feed)
  }

  batch.map(release => (feed, release))
}

// Has the cell's feed rebuilt later from there on, which takes one row however many cells there's
// no room for. Until then, each read works those out for itself.
pub fn leave_to_rebuild(edit state: State, cell: Cell, clock: Moment) {
  claim every feed: FeedId {
    every id: ReleaseId {
      if stands_for(old state, cell, feed, id) or is_tracked(old state, feed, id) {
        is_tracked(state, feed, id)
      }
    }
  }

  spec before = state
  previous = state.entries.all().under(cell.0).before(cell).reversed().limit(1).keys()
  var done: ReleaseId = previous.first()?.1 else from_the_start
  if done >= cell.1 { panic("keys are in order, and a release's id isn't empty") }

  // A rival may be anywhere.
  if recipe.of(state, cell.0)?.sources.has_newest == true { done = from_the_start }

  // A rebuild only reaches the ids after `done`, so it would miss a rival whose id was empty. No
  // route makes one, but an id's type doesn't say so, and the claim above needs it.
  if state.releases.has(from_the_start) { panic("a release's id isn't empty") }

  if state.rebuilds.get(cell.0) is some(rebuild) and rebuild.done < done { done = rebuild.done }

  state.backlog.remove(cell)
  state.rebuilds.put(cell.0, Rebuild { done, due: clock + wait_for_room })
  proof untouched_cells_stay_settled(before, state)
}

// The first releases after `done` that the feed has, or that its definition could give it. It
// may include some others.
pub fn candidates(state: State, feed: FeedId, done: ReleaseId, limit: Int) -> List<ReleaseId> {
  var cells = state.entries.all().under(feed).after((feed, done)).limit(limit).keys()
  cells.append(state.backlog.all().under(feed).after((feed, done)).limit(limit).keys())
  cells.append(state.picks.all().under(feed).after((feed, done)).limit(limit).keys())

  var found = Set.of(by_picked_authors(state, feed, done, limit))
  if recipe.of(state, feed)?.sources is some(sources) {
    for input in sources.feeds {
      cells.append(state.entries.all().under(input).after((input, done)).limit(limit).keys())
    }

    for author in sources.authors {
      found.extend(
        state.releases.all_with_key(it => it.author, author).after(done).limit(limit).keys()
      )
    }
  }

  for (_, release) in cells { found.add(release) }

  var sorted = found.keys().sorted()
  sorted.truncate(limit)
  sorted
}

// The first releases after `done` by the authors whose add-ons a feed has picked. There may be
// 50,000 of those, so it only goes on with the one whose next release is earliest.
fn by_picked_authors(state: State, feed: FeedId, done: ReleaseId, limit: Int) -> List<ReleaseId> {
  var authors = Set<Name>(), heads = Heap<(ReleaseId, Name)>(), found = List<ReleaseId>()
  for row in state.addon_picks.all().under(feed) { authors.add(row.key().1.author) }
  for author in authors { push_next(edit heads, state, author, done) }
  while found.size < limit and heads.pop((a, b) => a < b) is some((id, author)) {
    push_next(edit heads, state, author, id)
    found.push(id)
  }

  found
}

fn push_next(edit heads: Heap<(ReleaseId, Name)>, state: State, author: Name, done: ReleaseId) {
  for row in state.releases.all_with_key(it => it.author, author).after(done).limit(1) {
    heads.push((row.key(), author), (a, b) => a < b)
  }
}
