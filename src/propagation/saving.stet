// Saves the entries that have changed, and queues the cells that read them.
import ../consistency
import ../effort
import ../names { FeedId }
import ../network
import ../release { ReleaseId }
import ../state { Cell, State }
import ../view
import ./budget { Budget }
import ./queue { Queue }
import ./tracking { are_rivals, is_settled }
import ./working_out { Entry, is_right }

// How many of these to save in one change, and the effort that takes. Thousands of versions may
// have changed, and each may have thousands of readers. Each span has a key in an index.
pub fn how_many_fit(
  state: State,
  feed: FeedId,
  changes: [Entry],
  readers: Int,
  budget: Budget,
) -> (Size, Int) {
  var spent = 0
  for count, Entry { release, timeline: entry } in changes {
    if spent >= budget.effort { return (count, spent) }
    spans = entry.spans.size + state.saved_entry((feed, release)).spans.size
    spent += (1 + readers + spans) * effort.lookup
  }

  (changes.size, spent)
}

// How many more spans are saved once these changes are. It may be negative.
pub fn spans_added(state: State, feed: FeedId, changes: [Entry]) -> Int {
  changes.sum(it => it.timeline.spans.size - state.saved_entry((feed, it.release)).spans.size)
}

// Saves a feed's new entries, and queues the cells that read them.
pub fn save(
  edit state: State,
  edit queue: Queue,
  saved: FeedId,
  changes: [Entry],
  readers: [FeedId],
) {
  proved require every change in changes { is_right(state, saved, change) }
  proved require every reader: FeedId {
    if network.reads(state, reader, saved) { changes.is_empty() or readers.has(reader) }
  }

  claim every feed: FeedId {
    every id: ReleaseId {
      if (old queue).covers(old state, feed, id) { queue.covers(state, feed, id) }
    }
  }

  claim every id: ReleaseId {
    if is_settled(old state, saved, id) or any change in changes { change.release == id } {
      is_settled(state, saved, id) or queue.has_rival(state, saved, id)
    }
  }

  spec before = state
  for done, Entry { release, timeline: entry } in changes {
    invariant has_saved(before, state, saved, changes[..done])
    invariant every other: Cell {
      if (old queue).waiting.has(other) { queue.waiting.has(other) }
    }

    invariant every i in 0..done {
      every reader in readers { queue.waiting.has((reader, changes[i].release)) }
    }

    cell = (saved, release)
    if entry.is_empty() { state.entries.remove(cell) } else { state.entries.put(cell, entry) }
    queue.add_each(readers, release)
  }

  proof saving_settles(before, state, saved, changes)
}

// Whether these entries are now what they should have been, and the others are as they were.
spec fn has_saved(before: State, after: State, feed: FeedId, changes: [Entry]) -> Bool {
  (every cell: Cell {
    after.entries.row(cell) == before.entries.row(cell)
      or (cell.0 == feed and any change in changes { change.release == cell.1 })
  })
    and every change in changes {
      every time: Moment {
        view.as_saved().shows(after, feed, change.release, time)
          == consistency.should_have(before, view.as_saved(), feed, change.release, time)
      }
    }
}

// Saving what cells should have settles them, and can only unsettle the cells that read them or
// their rivals.
proof fn saving_settles(before: State, after: State, saved: FeedId, changes: [Entry]) {
  spec seen = view.as_saved()

  require identical(before.feeds, after.feeds) and identical(before.addon_picks, after.addon_picks)
  require identical(before.releases, after.releases) and identical(before.picks, after.picks)
  require identical(before.corrections, after.corrections)
  require has_saved(before, after, saved, changes)

  claim every feed: FeedId {
    every id: ReleaseId {
      if (is_settled(before, feed, id)
            or (feed == saved and any change in changes { change.release == id }))
          and not (network.reads(after, feed, saved)
            and any change in changes { are_rivals(after, feed, id, change.release) }) {
        is_settled(after, feed, id)
      }
    }
  } by {
    consistency.becomes_consistent(before, seen, after, seen, feed, id)
  }
}
