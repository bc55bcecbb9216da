// Settles cells until one change's budget is spent, and leaves the rest as work for later.
import ../effort { Meter }
import ../names { FeedId }
import ../network
import ../recipe
import ../release { ReleaseId }
import ../room { Room }
import ../state { Cell, State, Waiting }
import ./budget { Budget, soon }
import ./queue { Queue }
import ./rebuilds { leave_to_rebuild }
import ./saving { how_many_fit, save }
import ./tracking {
  are_rivals, is_settled, is_tracked, no_work_is_lost, stands_for, tracks_all_but,
  untouched_cells_stay_settled,
}
import ./working_out { changes_among, work_out }

// A route's change leaves a costly cell to a job, so that what others build can't get it refused.
pub type Worker = route | job

// Works out these cells, and then the readers of any that change, until the budget is spent. A job
// always does the first. The rest go to the backlog.
pub fn settle(edit state: State, cells: [Cell], worker: Worker, clock: Moment, budget: Budget) {
  spec was_tracked = tracks_all_but(old state, cells)
  claim if was_tracked { no_work_is_lost(state) }

  var queue = Queue(), room = Room(budget.room_per_curator), spent = 0
  for cell in cells { queue.add(cell) }
  prove every cell in cells { queue.waiting.has(cell) }
  while spent < budget.effort and queue.next() is some(cell) {
    // Whatever is out of date, and not saved as work to do, is still in the queue.
    invariant if was_tracked { queue.has_the_rest(state) }

    spent += settle_one(edit state, edit queue, edit room, cell, worker, clock, budget)
  }

  while queue.next() is some(cell) {
    invariant if was_tracked { queue.has_the_rest(state) }

    if state.backlog.get(cell)?.due is none {
      put_off(edit state, edit room, cell, soon(clock), clock)
    }
  }
}

// Works out a cell, and queues its readers if it has changed. Returns the effort that took.
fn settle_one(
  edit state: State,
  edit queue: Queue,
  edit room: Room,
  cell: Cell,
  worker: Worker,
  clock: Moment,
  budget: Budget,
) -> Int {
  claim every feed: FeedId {
    every id: ReleaseId {
      if stands_for(old state, cell, feed, id) or (old queue).covers(old state, feed, id) {
        queue.covers(state, feed, id)
      }
    }
  }

  (feed, release) = cell
  current = recipe.of(state, feed)
  rivals = current?.rivals(state, release) else [release]
  forget_rivals(edit state, edit queue, cell, rivals)

  var meter = Meter(if worker is :job { budget.max_effort } else { budget.effort })
  found = work_out(state, feed, current, rivals, edit meter) catch _ {
    put_off(edit state, edit room, cell, if worker is :job { none } else { soon(clock) }, clock)
    return budget.effort
  }

  if found.any(it => it.timeline.spans.size > budget.max_spans) {
    put_off(edit state, edit room, cell, none, clock)
    return meter.spent
  }

  var changes = changes_among(state, feed, found)
  readers = if changes.is_empty() { [] } else { network.readers(state, feed) }
  (most, saving) = how_many_fit(state, feed, changes, readers.size, budget)
  is_all = changes.size <= most
  changes.truncate(most)

  growth =
    changes.sum(it => it.timeline.spans.size - state.saved_entry((feed, it.release)).spans.size)
  if not room.reserve(state, feed.curator, growth) {
    leave_to_rebuild(edit state, cell, clock)
    return meter.spent
  }

  save(edit state, edit queue, feed, changes, readers)

  // With every change saved, each rival is settled or queued, so the cell needn't stand for them.
  prove if is_all {
    every id: ReleaseId {
      if are_rivals(state, feed, release, id) {
        is_settled(state, feed, id) or queue.has_rival(state, feed, id)
      }
    }
  }

  if is_all {
    spec saved = state
    state.backlog.remove(cell)
    proof untouched_cells_stay_settled(saved, state)
  } else {
    put_off(edit state, edit room, cell, soon(clock), clock)
  }

  meter.spent + saving
}

// Leaves a cell to stand for its rivals, so that they aren't each worked out again.
fn forget_rivals(edit state: State, edit queue: Queue, cell: Cell, rivals: [ReleaseId]) {
  proved require every id in rivals { are_rivals(state, cell.0, cell.1, id) }
  claim every feed: FeedId {
    every id: ReleaseId {
      if (old queue).covers(old state, feed, id) {
        queue.covers(state, feed, id) or stands_for(state, cell, feed, id)
      }
    }
  }

  spec before = state
  for id in rivals {
    invariant every other: Cell {
      stands_for(before, cell, other.0, other.1)
        or (state.backlog.row(other) == before.backlog.row(other)
          and queue.waiting.has(other) == (old queue).waiting.has(other))
    }

    if id == cell.1 { continue }
    queue.drop((cell.0, id))
    state.backlog.remove((cell.0, id))
  }

  proof untouched_cells_stay_settled(before, state)
}

fn put_off(edit state: State, edit room: Room, cell: Cell, due: Moment?, clock: Moment) {
  claim every feed: FeedId {
    every id: ReleaseId {
      if stands_for(old state, cell, feed, id) or is_tracked(old state, feed, id) {
        is_tracked(state, feed, id)
      }
    }
  }

  if not state.backlog.has(cell) and not room.reserve(state, cell.0.curator, 1) {
    return leave_to_rebuild(edit state, cell, clock)
  }

  spec before = state
  state.backlog.put(cell, Waiting { due })
  proof untouched_cells_stay_settled(before, state)
}
