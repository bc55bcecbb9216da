// Passes changes through the network of definitions.
//
// Each cell's timeline is saved in `entries`, and is worked out again when something that it reads
// has changed. One change does a bounded amount of that, so that no network, however large, can
// hold it up. What's left is saved, and done in the background.
//
// So after every change, each entry is what its feed's definition makes of the entries that it
// reads, unless it's *unsettled*: not yet reached by its feed's rebuild, or with a rival (see
// recipe.stet) that's in the backlog, is being searched for, or was lately taken back or withdrawn.
// Read entries through view.stet, which allows for those.
//
// A withdrawal needs no room in the store. It ends the release in every feed at one moment and
// changes nothing earlier, so `listing.supply` just cuts off what's saved there. The older versions
// that take its place are left to the background, as a pick that's taken back is.
import ./consistency
import ./definition { Facts }
import ./effort { Meter }
import ./names { FeedId }
import ./network
import ./rank
import ./recipe { Recipe }
import ./release { ReleaseId }
import ./room { Room }
import ./state { Cell, State, Waiting }
import ./timeline { Timeline, end_of_time }
import ./view
import ./propagation/affected { cells_of, retagged }
import ./propagation/budget { Budget, soon }
import ./propagation/queue { Queue }
import ./propagation/rebuilds { leave_to_rebuild, take_batch }
import ./propagation/tracking {
  are_rivals, is_settled, is_tracked, no_work_is_lost, stands_for, tracks_all_but,
  untouched_cells_stay_settled,
}

// A route's change leaves a costly cell to a job, so that what others build can't get it refused.
pub type Worker = route | job

// Passes on whatever a change did to releases, their tags, picks and definitions. It runs at the
// end of every change, so no route has to remember it.
pub fn follow(before: State, edit after: State, clock: Moment, budget: Budget) {
  var cells = List<Cell>(), since = after.endings_since
  _ = after.picks.all_changes(before.picks, (cell, _, row) => {
    picked = row else return true  // A deleted feed is left to its rebuild.
    end = picked.end()
    if end == end_of_time { cells.push(cell) } else { since = min(since else end, end) }
    true
  })

  _ = after.addon_picks.all_changes(before.addon_picks, (key, _, row) => {
    end = (row else return true).end()
    if end == end_of_time {
      cells.append(cells_of(after, key))
    } else {
      since = min(since else end, end)
    }

    true
  })

  _ = after.releases.all_changes(before.releases, (id, was, row) => {
    if was is none and row is some(posted) {
      followers = after.feeds.all_with_key(it => it.reads_author, posted.author).keys()
      cells.append(followers.map(feed => (feed, id)))
      pickers = after.addon_picks.all_with_key(it => it.addon, posted.addon_id()).keys()
      cells.append(pickers.map(((feed, _)) => (feed, id)))
    }

    if row?.withdrawn_at is some(end) and network.any_has_term(after, :newest) {
      since = min(since else end, end)
    }

    true
  })

  var corrected = List<ReleaseId>()
  _ = after.corrections.all_changes(before.corrections, (id, _, _) => {
    corrected.push(id)
    true
  })

  for id in corrected { cells.append(retagged(edit after, id, clock, budget)) }

  // Taking something out has to work in a full store, so it adds no row, not even to the backlog.
  after.endings_since = since

  for feed in network.redefined(before, after) {
    cells.append(take_batch(edit after, feed, "", clock, budget))
  }

  settle(edit after, cells, :route, clock, budget)
}

// Works out these cells, and then the readers of any that change, until the budget is spent. A job
// always does the first. The rest go to the backlog.
pub fn settle(edit state: State, cells: [Cell], worker: Worker, clock: Moment, budget: Budget) {
  spec was_tracked = tracks_all_but(old state, cells)
  claim if was_tracked { no_work_is_lost(state) }

  var queue = Queue(), room = Room(budget.room_per_curator), spent = 0
  for cell in cells { queue.add(cell) }
  prove every cell in cells { queue.waiting.has(cell) }
  while spent < budget.effort and queue.next() is some(cell) {
    // Whatever is out of date, and not saved as work to do, is still in the queue.
    invariant if was_tracked { queue.has_the_rest(state) }

    spent += settle_one(edit state, edit queue, edit room, cell, worker, clock, budget)
  }

  while queue.next() is some(cell) {
    invariant if was_tracked { queue.has_the_rest(state) }

    if state.backlog.get(cell)?.due is none {
      put_off(edit state, edit room, cell, soon(clock), clock)
    }
  }
}

// Works out a cell, and queues its readers if it has changed. Returns the effort that took.
fn settle_one(
  edit state: State,
  edit queue: Queue,
  edit room: Room,
  cell: Cell,
  worker: Worker,
  clock: Moment,
  budget: Budget,
) -> Int {
  claim every feed: FeedId {
    every id: ReleaseId {
      if stands_for(old state, cell, feed, id) or (old queue).covers(old state, feed, id) {
        queue.covers(state, feed, id)
      }
    }
  }

  (feed, release) = cell
  current = recipe.of(state, feed)
  rivals = current?.rivals(state, release) else [release]
  forget_rivals(edit state, edit queue, cell, rivals)

  var meter = Meter(if worker is :job { budget.max_effort } else { budget.effort })
  found = work_out(state, feed, current, rivals, edit meter) catch _ {
    put_off(edit state, edit room, cell, if worker is :job { none } else { soon(clock) }, clock)
    return budget.effort
  }

  if found.any(it => it.timeline.spans.size > budget.max_spans) {
    put_off(edit state, edit room, cell, none, clock)
    return meter.spent
  }

  var changes = changes_among(state, feed, found)
  readers = if changes.is_empty() { [] } else { network.readers(state, feed) }
  (most, saving) = how_many_fit(state, feed, changes, readers.size, budget)
  is_all = changes.size <= most
  changes.truncate(most)

  growth =
    changes.sum(it => it.timeline.spans.size - state.saved_entry((feed, it.release)).spans.size)
  if not room.reserve(state, feed.curator, growth) {
    leave_to_rebuild(edit state, cell, clock)
    return meter.spent
  }

  save(edit state, edit queue, feed, changes, readers)

  // With every change saved, each rival is settled or queued, so the cell needn't stand for them.
  prove if is_all {
    every id: ReleaseId {
      if are_rivals(state, feed, release, id) {
        is_settled(state, feed, id) or queue.has_rival(state, feed, id)
      }
    }
  }

  if is_all {
    spec saved = state
    state.backlog.remove(cell)
    proof untouched_cells_stay_settled(saved, state)
  } else {
    put_off(edit state, edit room, cell, soon(clock), clock)
  }

  meter.spent + saving
}

// How many of these to save in one change, and the effort that takes. Thousands of versions may
// have changed, and each may have thousands of readers. Each span has a key in an index.
fn how_many_fit(
  state: State,
  feed: FeedId,
  changes: [Entry],
  readers: Int,
  budget: Budget,
) -> (Size, Int) {
  var spent = 0
  for count, Entry { release, timeline: entry } in changes {
    if spent >= budget.effort { return (count, spent) }
    spans = entry.spans.size + state.saved_entry((feed, release)).spans.size
    spent += (1 + readers + spans) * effort.lookup
  }

  (changes.size, spent)
}

// Leaves a cell to stand for its rivals, so that they aren't each worked out again.
fn forget_rivals(edit state: State, edit queue: Queue, cell: Cell, rivals: [ReleaseId]) {
  proved require every id in rivals { are_rivals(state, cell.0, cell.1, id) }
  claim every feed: FeedId {
    every id: ReleaseId {
      if (old queue).covers(old state, feed, id) {
        queue.covers(state, feed, id) or stands_for(state, cell, feed, id)
      }
    }
  }

  spec before = state
  for id in rivals {
    invariant every other: Cell {
      stands_for(before, cell, other.0, other.1)
        or (state.backlog.row(other) == before.backlog.row(other)
          and queue.waiting.has(other) == (old queue).waiting.has(other))
    }

    if id == cell.1 { continue }
    queue.drop((cell.0, id))
    state.backlog.remove((cell.0, id))
  }

  proof untouched_cells_stay_settled(before, state)
}

data Entry { release: ReleaseId, timeline: Timeline }

// Whether this is what the feed's definition makes of the saved entries that it reads.
spec fn is_right(state: State, feed: FeedId, found: Entry) -> Bool {
  every time: Moment {
    found.timeline.covers(time)
      == consistency.should_have(state, view.as_saved(), feed, found.release, time)
  }
}

// Those that aren't what's saved.
fn changes_among(state: State, feed: FeedId, found: [Entry]) -> List<Entry> {
  proved require every entry in found { is_right(state, feed, entry) }
  claim every change in result { is_right(state, feed, change) }
  claim every entry in found { is_settled(state, feed, entry.release) or result.has(entry) }

  found.filter(it => it.timeline != state.saved_entry((feed, it.release)))
}

// Saves a feed's new entries, and queues the cells that read them.
fn save(edit state: State, edit queue: Queue, saved: FeedId, changes: [Entry], readers: [FeedId]) {
  proved require every change in changes { is_right(state, saved, change) }
  proved require every reader: FeedId {
    if network.reads(state, reader, saved) { changes.is_empty() or readers.has(reader) }
  }

  claim every feed: FeedId {
    every id: ReleaseId {
      if (old queue).covers(old state, feed, id) { queue.covers(state, feed, id) }
    }
  }

  claim every id: ReleaseId {
    if is_settled(old state, saved, id) or any change in changes { change.release == id } {
      is_settled(state, saved, id) or queue.has_rival(state, saved, id)
    }
  }

  spec before = state
  for done, Entry { release, timeline: entry } in changes {
    invariant has_saved(before, state, saved, changes[..done])
    invariant every other: Cell {
      if (old queue).waiting.has(other) { queue.waiting.has(other) }
    }

    invariant every i in 0..done {
      every reader in readers { queue.waiting.has((reader, changes[i].release)) }
    }

    cell = (saved, release)
    if entry.is_empty() { state.entries.remove(cell) } else { state.entries.put(cell, entry) }
    queue.add_each(readers, release)
  }

  proof saving_settles(before, state, saved, changes)
}

// Whether these entries are now what they should have been, and the others are as they were.
spec fn has_saved(before: State, after: State, feed: FeedId, changes: [Entry]) -> Bool {
  (every cell: Cell {
    after.entries.row(cell) == before.entries.row(cell)
      or (cell.0 == feed and any change in changes { change.release == cell.1 })
  })
    and every change in changes {
      every time: Moment {
        view.as_saved().shows(after, feed, change.release, time)
          == consistency.should_have(before, view.as_saved(), feed, change.release, time)
      }
    }
}

fn put_off(edit state: State, edit room: Room, cell: Cell, due: Moment?, clock: Moment) {
  claim every feed: FeedId {
    every id: ReleaseId {
      if stands_for(old state, cell, feed, id) or is_tracked(old state, feed, id) {
        is_tracked(state, feed, id)
      }
    }
  }

  if not state.backlog.has(cell) and not room.reserve(state, cell.0.curator, 1) {
    return leave_to_rebuild(edit state, cell, clock)
  }

  spec before = state
  state.backlog.put(cell, Waiting { due })
  proof untouched_cells_stay_settled(before, state)
}

// Returns the rivals' entries, or fails if the meter runs out.
fn work_out(
  state: State,
  feed: FeedId,
  known: Recipe?,
  rivals: [ReleaseId],
  edit meter: Meter,
) -> List<Entry> {
  proved require state.feeds.row(feed)?.definition == known?.definition
  proved require if known is some(it) {
    it.feed == feed and if it.definition.has_newest() { rank.is_in_order(state, rivals) }
  }

  claim if succeeds {
    (every entry in result { is_right(state, feed, entry) }) and every id in rivals {
      any entry in result { entry.release == id }
    }
  }

  meter.spend(rivals.size * (5 + (known?.definition.term_count() else 0)) * effort.lookup)

  // A feed that's been deleted has nothing.
  current = known else return rivals.map(release => Entry { release, timeline: timeline.empty() })
  var versions = List<Facts>()
  for done, id in rivals {
    invariant versions.size == done and every at in 0..done {
      consistency.are_facts_for(
        versions[at],
        state,
        view.as_saved(),
        current.definition,
        current.feed,
        rivals[at],
      )
    }

    facts = current.facts(state, view.as_saved(), id)
    var spans = facts.picked.spans.size + facts.addon_picked.spans.size
    for _, entry in facts.feeds { spans += entry.spans.size }

    meter.spend(spans + facts.corrections.size * effort.lookup)
    versions.push(facts)
  }

  proof consistency.true_facts_give_the_same(
    versions,
    state,
    view.as_saved(),
    current.definition,
    current.feed,
    rivals,
  )
  entries = current.definition.evaluate_within(versions, edit meter)
  List.filled_by(rivals.size, at => Entry { release: rivals[at], timeline: entries[at] })
}

// Saving what cells should have settles them, and can only unsettle the cells that read them or
// their rivals.
proof fn saving_settles(before: State, after: State, saved: FeedId, changes: [Entry]) {
  spec seen = view.as_saved()

  require identical(before.feeds, after.feeds) and identical(before.addon_picks, after.addon_picks)
  require identical(before.releases, after.releases) and identical(before.picks, after.picks)
  require identical(before.corrections, after.corrections)
  require has_saved(before, after, saved, changes)

  claim every feed: FeedId {
    every id: ReleaseId {
      if (is_settled(before, feed, id)
            or (feed == saved and any change in changes { change.release == id }))
          and not (network.reads(after, feed, saved)
            and any change in changes { are_rivals(after, feed, id, change.release) }) {
        is_settled(after, feed, id)
      }
    }
  } by {
    consistency.becomes_consistent(before, seen, after, seen, feed, id)
  }
}
