// Settles cells until one change's budget is spent, and leaves the rest as work for later.
import ../effort { Meter }
import ../names { FeedId }
import ../network
import ../recipe
import ../release { ReleaseId }
import ../room { Room }
import ../state { Cell, State, Waiting }
import ./budget { Budget, soon }
import ./queue { Queue }
import ./rebuilds { leave_to_rebuild }
import ./saving { how_many_fit, save, spans_added }
import ./tracking {
  are_rivals, is_settled, is_tracked, no_work_is_lost, stands_for, tracks_all_but,
  untouched_cells_stay_settled,
}
import ./working_out { Entry, changes_among, is_right, work_out }

// A route's change leaves a costly cell to a job, so that what others build can't get it refused.
pub type Worker = route | job

// What one change has to settle, and what it may use for that.
type Round { worker: Worker, clock: Moment, budget: Budget, room: Room, queue: Queue = Queue() }

// Works out these cells, and then the readers of any that change, until the budget is spent. A job
// always does the first. The rest go to the backlog.
pub fn settle(edit state: State, cells: [Cell], worker: Worker, clock: Moment, budget: Budget) {
  spec was_tracked = tracks_all_but(old state, cells)
  claim if was_tracked { no_work_is_lost(state) }

  var round = Round { worker, clock, budget, room: Room(budget.room_per_curator) }, spent = 0
  for cell in cells { round.queue.add(cell) }
  prove every cell in cells { round.queue.waiting.has(cell) }
  while spent < budget.effort and round.queue.next() is some(cell) {
    // Whatever is out of date, and not saved as work to do, is still in the queue.
    invariant if was_tracked { round.queue.has_the_rest(state) }

    spent += round.settle_one(edit state, cell)
  }

  while round.queue.next() is some(cell) {
    invariant if was_tracked { round.queue.has_the_rest(state) }

    if state.backlog.get(cell)?.due is none { round.put_off(edit state, cell, soon(clock)) }
  }
}

// Works out a cell, and queues its readers if it has changed. Returns the effort that took.
fn Round.settle_one(edit self, edit state: State, cell: Cell) -> Int {
  claim every feed: FeedId {
    every id: ReleaseId {
      if stands_for(old state, cell, feed, id) or (old @queue).covers(old state, feed, id) {
        @queue.covers(state, feed, id)
      }
    }
  }

  (feed, release) = cell
  current = recipe.of(state, feed)
  rivals = current?.rivals(state, release) else [release]
  forget_rivals(edit state, edit @queue, cell, rivals)

  var meter = Meter(@most_for_one_cell())
  found = work_out(state, feed, current, rivals, edit meter) catch _ {
    @put_off(edit state, cell, @next_try_if_too_costly())
    return @budget.effort
  }

  if found.any(it => it.timeline.spans.size > @budget.max_spans) {
    @put_off(edit state, cell, none)
    return meter.spent
  }

  meter.spent + @save_what_fits(edit state, cell, found)
}

fn Round.most_for_one_cell(self) -> Int {
  if @worker is :job { @budget.max_effort } else { @budget.effort }
}

// What's too much for a job is left to each read, until another change affects it.
fn Round.next_try_if_too_costly(self) -> Moment? {
  if @worker is :job { none } else { soon(@clock) }
}

// Saves what was found for a cell and its rivals, as far as the budget and the curator's room go,
// and leaves the rest for later. Returns the effort that took.
fn Round.save_what_fits(edit self, edit state: State, cell: Cell, found: [Entry]) -> Int {
  proved require every entry in found { is_right(state, cell.0, entry) }
  proved require every id: ReleaseId {
    if are_rivals(state, cell.0, cell.1, id) {
      any entry in found { entry.release == id }
    }
  }

  claim every feed: FeedId {
    every id: ReleaseId {
      if stands_for(old state, cell, feed, id) or (old @queue).covers(old state, feed, id) {
        @queue.covers(state, feed, id)
      }
    }
  }

  (feed, release) = cell
  var changes = changes_among(state, feed, found)
  readers = if changes.is_empty() { [] } else { network.readers(state, feed) }
  (most, spent) = how_many_fit(state, feed, changes, readers.size, @budget)
  is_all = changes.size <= most
  changes.truncate(most)

  if not @room.reserve(state, feed.curator, spans_added(state, feed, changes)) {
    leave_to_rebuild(edit state, cell, @clock)
    return 0
  }

  save(edit state, edit @queue, feed, changes, readers)

  // With every change saved, each rival is settled or queued, so the cell needn't stand for them.
  prove if is_all {
    every id: ReleaseId {
      if are_rivals(state, feed, release, id) {
        is_settled(state, feed, id) or @queue.has_rival(state, feed, id)
      }
    }
  }

  if is_all {
    spec saved = state
    state.backlog.remove(cell)
    proof untouched_cells_stay_settled(saved, state)
  } else {
    @put_off(edit state, cell, soon(@clock))
  }

  spent
}

// Leaves a cell to stand for its rivals, so that they aren't each worked out again.
fn forget_rivals(edit state: State, edit queue: Queue, cell: Cell, rivals: [ReleaseId]) {
  proved require every id in rivals { are_rivals(state, cell.0, cell.1, id) }
  claim every feed: FeedId {
    every id: ReleaseId {
      if (old queue).covers(old state, feed, id) {
        queue.covers(state, feed, id) or stands_for(state, cell, feed, id)
      }
    }
  }

  spec before = state
  for id in rivals {
    invariant every other: Cell {
      stands_for(before, cell, other.0, other.1)
        or (state.backlog.row(other) == before.backlog.row(other)
          and queue.waiting.has(other) == (old queue).waiting.has(other))
    }

    if id == cell.1 { continue }
    queue.drop((cell.0, id))
    state.backlog.remove((cell.0, id))
  }

  proof untouched_cells_stay_settled(before, state)
}

// Leaves a cell in the backlog, or to a rebuild if there's no room even for that.
fn Round.put_off(edit self, edit state: State, cell: Cell, due: Moment?) {
  claim every feed: FeedId {
    every id: ReleaseId {
      if stands_for(old state, cell, feed, id) or is_tracked(old state, feed, id) {
        is_tracked(state, feed, id)
      }
    }
  }

  if not state.backlog.has(cell) and not @room.reserve(state, cell.0.curator, 1) {
    return leave_to_rebuild(edit state, cell, @clock)
  }

  spec before = state
  state.backlog.put(cell, Waiting { due })
  proof untouched_cells_stay_settled(before, state)
}
