// Passes changes through the network of definitions.
//
// Each cell's timeline is saved in `entries`, and is worked out again when something that it reads
// has changed. One change does a bounded amount of that, so that no network, however large, can
// hold it up. What's left is saved, and done in the background.
//
// So after every change, each entry is what its feed's definition makes of the entries that it
// reads, unless it's *unsettled*: not yet reached by its feed's rebuild, or with a rival (see
// recipe.stet) that's in the backlog, is being searched for, or was lately taken back or withdrawn.
// Read entries through view.stet, which allows for those.
//
// A withdrawal needs no room in the store. It ends the release in every feed at one moment and
// changes nothing earlier, so `listing.supply` just cuts off what's saved there. The older versions
// that take its place are left to the background, as a pick that's taken back is.
import tasks
import server/http
import server/jobs
import server/rules
import ./consistency
import ./definition { Facts }
import ./effort { Meter }
import ./names { AddonId, FeedId }
import ./network
import ./rank
import ./recipe { Recipe }
import ./release { ReleaseId }
import ./room { Room }
import ./state { Cell, Search, State, Waiting, database }
import ./timeline { Timeline, end_of_time }
import ./view
import ./propagation/budget { Budget, soon }
import ./propagation/queue { Queue }
import ./propagation/rebuilds { leave_to_rebuild, take_batch }
import ./propagation/tracking {
  are_rivals, draws_on, is_after, is_ended, is_settled, is_to_be_searched, is_tracked, may_vacate,
  no_work_is_lost, stands_for, tracks_all_but, untouched_cells_stay_settled,
}

// A route's change leaves a costly cell to a job, so that what others build can't get it refused.
type Worker = route | job

pub fn add_jobs(edit router: http.Router<Text>) {
  router.background(
    () => jobs.when_due(
      database,
      state => state.backlog.times(it => it.due),
      (state, tx, cell) => work_on_backlog(edit state, cell, tx.now, Budget {}),
    )
  )

  router.background(
    () => jobs.when_due(
      database,
      state => state.rebuilds.times(it => it.due),
      (state, tx, feed) => work_on_rebuild(edit state, feed, tx.now, Budget {}),
    )
  )

  router.background(
    () => jobs.when_due(
      database,
      state => state.searches.times(it => it.due),
      (state, tx, id) => work_on_search(edit state, id, tx.now, Budget {}),
    )
  )

  router.background(() => watch_endings())
}

// While the store is too full for the work, this fails, and the router starts it again later.
fn watch_endings() {
  loop {
    news = database.watch(state => state.endings_since is not none)
    if not news.key.wait_until(forever, () => news.is_due()) or tasks.is_canceled() { return }
    if database.state().endings_since is none { continue }
    database.change(
      rules.no_caller(),
      (state, tx) => work_on_endings(edit state, tx.now, Budget {}),
    )
  }
}

// Passes on whatever a change did to releases, their tags, picks and definitions. It runs at the
// end of every change, so no route has to remember it.
pub fn follow(before: State, edit after: State, clock: Moment, budget: Budget) {
  var cells = List<Cell>(), since = after.endings_since
  _ = after.picks.all_changes(before.picks, (cell, _, row) => {
    picked = row else return true  // A deleted feed is left to its rebuild.
    end = picked.end()
    if end == end_of_time { cells.push(cell) } else { since = min(since else end, end) }
    true
  })

  _ = after.addon_picks.all_changes(before.addon_picks, (key, _, row) => {
    end = (row else return true).end()
    if end == end_of_time {
      cells.append(cells_of(after, key))
    } else {
      since = min(since else end, end)
    }

    true
  })

  _ = after.releases.all_changes(before.releases, (id, was, row) => {
    if was is none and row is some(posted) {
      followers = after.feeds.all_with_key(it => it.reads_author, posted.author).keys()
      cells.append(followers.map(feed => (feed, id)))
      pickers = after.addon_picks.all_with_key(it => it.addon, posted.addon_id()).keys()
      cells.append(pickers.map(((feed, _)) => (feed, id)))
    }

    if row?.withdrawn_at is some(end) and network.any_has_term(after, :newest) {
      since = min(since else end, end)
    }

    true
  })

  var corrected = List<ReleaseId>()
  _ = after.corrections.all_changes(before.corrections, (id, _, _) => {
    corrected.push(id)
    true
  })

  for id in corrected { cells.append(retagged(edit after, id, clock, budget)) }

  // Taking something out has to work in a full store, so it adds no row, not even to the backlog.
  after.endings_since = since

  for feed in network.redefined(before, after) {
    cells.append(take_batch(edit after, feed, "", clock, budget))
  }

  settle(edit after, cells, :route, clock, budget)
}

// The cells that a feed's pick of an add-on concerns.
pub fn cells_of(state: State, pick: (FeedId, AddonId)) -> List<Cell> {
  claim every id: ReleaseId {
    if state.releases.row(id) is some(release) and release.addon_id() == pick.1 {
      result.has((pick.0, id))
    }
  }

  state.releases_of(pick.1).map(id => (pick.0, id))
}

// A release's cells in the feeds where its tags may matter.
fn retagged(edit state: State, id: ReleaseId, clock: Moment, budget: Budget) -> List<Cell> {
  claim every feed: FeedId {
    if network.has_term(state, feed, :tagged) and draws_on(state, feed, id) {
      result.has((feed, id)) or is_to_be_searched(state, feed, id)
    }
  }

  cells_among(edit state, network.with_term(state, :tagged), id, clock, budget)
}

pub fn work_on_backlog(edit state: State, first: Cell, clock: Moment, budget: Budget) {
  claim if no_work_is_lost(old state) { no_work_is_lost(state) }

  others = state.backlog.all_by(it => it.due.index).limit(budget.batch).keys()
  settle(edit state, [first] + others, :job, clock, budget)
}

pub fn work_on_rebuild(edit state: State, feed: FeedId, clock: Moment, budget: Budget) {
  rebuild = state.rebuilds.get(feed) else panic("a row that's due is there")
  cells = take_batch(edit state, feed, rebuild.done, clock, budget)
  settle(edit state, cells, :job, clock, budget)
}

// Moves a search past its next few feeds.
pub fn work_on_search(edit state: State, id: ReleaseId, clock: Moment, budget: Budget) {
  claim if no_work_is_lost(old state) { no_work_is_lost(state) }

  search = state.searches.get(id) else panic("a row that's due is there")
  last = state.feeds.all().after(search.done).limit(budget.batch).keys().get(budget.batch - 1)
  cells = cells_between(state, id, search.done, last)

  spec before = state
  if last is none {
    state.searches.remove(id)
  } else {
    state.searches.put(id, Search { done: last, due: soon(clock) })
  }

  proof untouched_cells_stay_settled(before, state)
  settle(edit state, cells, :job, clock, budget)
}

// A release's cells in the feeds that draw on it, after `done` and up to `last`.
fn cells_between(state: State, id: ReleaseId, done: FeedId?, last: FeedId?) -> List<Cell> {
  claim every feed: FeedId {
    if is_after(feed, done)
        and (last is none or not is_after(feed, last))
        and draws_on(state, feed, id) {
      result.has((feed, id))
    }
  }

  left = state.feeds.all().after(done)
  feeds = if last is some(end) { left.through(end).keys() } else { left.keys() }
  prove every feed: FeedId {
    if is_after(feed, done)
        and (last is none or not is_after(feed, last))
        and state.feeds.row(feed) is not none {
      feeds.has(feed)
    }
  }

  var cells = List<Cell>()
  for at, feed in feeds {
    invariant every i in 0..at {
      if draws_on(state, feeds[i], id) { cells.has((feeds[i], id)) }
    }

    if recipe.of(state, feed) is some(current) and current.draws_on(state, id) {
      cells.push((feed, id))
    }
  }

  cells
}

// Passes on the earliest of the endings: the picks that were taken back, and the withdrawals.
pub fn work_on_endings(edit state: State, clock: Moment, budget: Budget) {
  claim if no_work_is_lost(old state) { no_work_is_lost(state) }

  since = state.endings_since else return
  until = end_of_batch(state, since, budget)

  spec before = state
  cells = ended_between(edit state, since, until, clock, budget)
  state.endings_since = if until < end_of_time { until } else { none }
  proof untouched_cells_stay_settled(before, state)
  settle(edit state, cells, :job, clock, budget)
}

// A batch stops after the first add-on or withdrawal, since either may concern thousands of cells.
fn end_of_batch(state: State, since: Moment, budget: Budget) -> Moment {
  batch =
    state.picks.all_by(it => it.end).from(since).before(end_of_time).limit(budget.batch).values()
  var until = if batch.size == budget.batch {
    batch[batch.size - 1].end() + 1us
  } else {
    end_of_time
  }

  for row in state.addon_picks.all_by(it => it.end).from(since).before(until).limit(1) {
    until = row.walk_key() + 1us
  }

  for row in state.releases.all_by(it => it.end).from(since).before(until).limit(1) {
    until = row.walk_key() + 1us
  }

  until
}

// A withdrawn release's cells in the feeds where an older version may take its place.
fn vacated_by(edit state: State, id: ReleaseId, clock: Moment, budget: Budget) -> List<Cell> {
  claim keeps_searches(old state, state)
  claim every feed: FeedId {
    if may_vacate(state, feed, id) { result.has((feed, id)) or is_to_be_searched(state, feed, id) }
  }

  cells_among(edit state, network.with_term(state, :newest), id, clock, budget)
}

// A release's cells in those of these feeds that draw on it. If there are too many feeds to look
// into, it begins a search instead.
fn cells_among(
  edit state: State,
  feeds: [FeedId],
  id: ReleaseId,
  clock: Moment,
  budget: Budget,
) -> List<Cell> {
  claim keeps_searches(old state, state)
  claim every feed in feeds {
    if draws_on(state, feed, id) { result.has((feed, id)) or is_to_be_searched(state, feed, id) }
  }

  // No feed is given work for a release that it has nothing to do with.
  claim every cell in result { cell.1 == id and draws_on(state, cell.0, id) }

  var cells = List<Cell>(), spent = 0
  for done, feed in feeds {
    invariant every i in 0..done {
      if draws_on(state, feeds[i], id) { cells.has((feeds[i], id)) }
    }

    if spent >= budget.max_effort {
      state.searches.put(id, Search { done: none, due: soon(clock) })
      return []
    }

    current = recipe.of(state, feed) else continue
    spent += (5 + current.definition.term_count()) * effort.lookup
    if current.draws_on(state, id) { cells.push((feed, id)) }
  }

  cells
}

// Whether the one difference is that more may be left to searches.
spec fn keeps_searches(before: State, after: State) -> Bool {
  identical(after, State { ..before, searches: after.searches }) and every cell: Cell {
    if is_to_be_searched(before, cell.0, cell.1) { is_to_be_searched(after, cell.0, cell.1) }
  }
}

fn ended_between(
  edit state: State,
  from: Moment,
  until: Moment,
  clock: Moment,
  budget: Budget,
) -> List<Cell> {
  claim keeps_searches(old state, state)
  claim every cell: Cell {
    if is_ended(state, cell.0, cell.1, from, until) {
      result.has(cell)
        or (is_to_be_searched(state, cell.0, cell.1) and draws_on(state, cell.0, cell.1))
    }
  }

  picks_ended(state, from, until)
    + addon_picks_ended(state, from, until)
    + vacated(edit state, from, until, clock, budget)
}

fn picks_ended(state: State, from: Moment, until: Moment) -> List<Cell> {
  claim every cell: Cell {
    if state.picks.row(cell) is some(picked) and from <= picked.end() < until { result.has(cell) }
  }

  state.picks.all_by(it => it.end).from(from).before(until).keys()
}

fn addon_picks_ended(state: State, from: Moment, until: Moment) -> List<Cell> {
  claim every cell: Cell {
    if state.releases.row(cell.1) is some(release)
        and state.addon_picks.row((cell.0, release.addon_id())) is some(whole)
        and from <= whole.end() < until {
      result.has(cell)
    }
  }

  picks = state.addon_picks.all_by(it => it.end).from(from).before(until).keys()
  prove every pick: (FeedId, AddonId) {
    if state.addon_picks.row(pick) is some(whole) and from <= whole.end() < until {
      picks.has(pick)
    }
  }

  var cells = List<Cell>()
  for done, pick in picks {
    invariant every cell: Cell {
      if state.releases.row(cell.1) is some(release)
          and picks[..done].has((cell.0, release.addon_id())) {
        cells.has(cell)
      }
    }

    cells.append(cells_of(state, pick))
  }

  cells
}

fn vacated(
  edit state: State,
  from: Moment,
  until: Moment,
  clock: Moment,
  budget: Budget,
) -> List<Cell> {
  claim keeps_searches(old state, state)
  claim every cell: Cell {
    if state.releases.row(cell.1)?.withdrawn_at is some(end)
        and from <= end < until
        and may_vacate(state, cell.0, cell.1) {
      result.has(cell) or is_to_be_searched(state, cell.0, cell.1)
    }
  }

  withdrawn = state.releases.all_by(it => it.end).from(from).before(until).keys()
  prove every id: ReleaseId {
    if state.releases.row(id)?.withdrawn_at is some(end) and from <= end < until {
      withdrawn.has(id)
    }
  }

  var cells = List<Cell>()
  for done, id in withdrawn {
    invariant keeps_searches(old state, state)
    invariant every cell: Cell {
      if withdrawn[..done].has(cell.1) and may_vacate(state, cell.0, cell.1) {
        cells.has(cell) or is_to_be_searched(state, cell.0, cell.1)
      }
    }

    cells.append(vacated_by(edit state, id, clock, budget))
  }

  cells
}

// Works out these cells, and then the readers of any that change, until the budget is spent. A job
// always does the first. The rest go to the backlog.
fn settle(edit state: State, cells: [Cell], worker: Worker, clock: Moment, budget: Budget) {
  spec was_tracked = tracks_all_but(old state, cells)
  claim if was_tracked { no_work_is_lost(state) }

  var queue = Queue(), room = Room(budget.room_per_curator), spent = 0
  for cell in cells { queue.add(cell) }
  prove every cell in cells { queue.waiting.has(cell) }
  while spent < budget.effort and queue.next() is some(cell) {
    // Whatever is out of date, and not saved as work to do, is still in the queue.
    invariant if was_tracked { queue.has_the_rest(state) }

    spent += settle_one(edit state, edit queue, edit room, cell, worker, clock, budget)
  }

  while queue.next() is some(cell) {
    invariant if was_tracked { queue.has_the_rest(state) }

    if state.backlog.get(cell)?.due is none {
      put_off(edit state, edit room, cell, soon(clock), clock)
    }
  }
}

// Works out a cell, and queues its readers if it has changed. Returns the effort that took.
fn settle_one(
  edit state: State,
  edit queue: Queue,
  edit room: Room,
  cell: Cell,
  worker: Worker,
  clock: Moment,
  budget: Budget,
) -> Int {
  claim every feed: FeedId {
    every id: ReleaseId {
      if stands_for(old state, cell, feed, id) or (old queue).covers(old state, feed, id) {
        queue.covers(state, feed, id)
      }
    }
  }

  (feed, release) = cell
  current = recipe.of(state, feed)
  rivals = current?.rivals(state, release) else [release]
  forget_rivals(edit state, edit queue, cell, rivals)

  var meter = Meter(if worker is :job { budget.max_effort } else { budget.effort })
  found = work_out(state, feed, current, rivals, edit meter) catch _ {
    put_off(edit state, edit room, cell, if worker is :job { none } else { soon(clock) }, clock)
    return budget.effort
  }

  if found.any(it => it.timeline.spans.size > budget.max_spans) {
    put_off(edit state, edit room, cell, none, clock)
    return meter.spent
  }

  var changes = changes_among(state, feed, found)
  readers = if changes.is_empty() { [] } else { network.readers(state, feed) }
  (most, saving) = how_many_fit(state, feed, changes, readers.size, budget)
  is_all = changes.size <= most
  changes.truncate(most)

  growth =
    changes.sum(it => it.timeline.spans.size - state.saved_entry((feed, it.release)).spans.size)
  if not room.reserve(state, feed.curator, growth) {
    leave_to_rebuild(edit state, cell, clock)
    return meter.spent
  }

  save(edit state, edit queue, feed, changes, readers)

  // With every change saved, each rival is settled or queued, so the cell needn't stand for them.
  prove if is_all {
    every id: ReleaseId {
      if are_rivals(state, feed, release, id) {
        is_settled(state, feed, id) or queue.has_rival(state, feed, id)
      }
    }
  }

  if is_all {
    spec saved = state
    state.backlog.remove(cell)
    proof untouched_cells_stay_settled(saved, state)
  } else {
    put_off(edit state, edit room, cell, soon(clock), clock)
  }

  meter.spent + saving
}

// How many of these to save in one change, and the effort that takes. Thousands of versions may
// have changed, and each may have thousands of readers. Each span has a key in an index.
fn how_many_fit(
  state: State,
  feed: FeedId,
  changes: [Entry],
  readers: Int,
  budget: Budget,
) -> (Size, Int) {
  var spent = 0
  for count, Entry { release, timeline: entry } in changes {
    if spent >= budget.effort { return (count, spent) }
    spans = entry.spans.size + state.saved_entry((feed, release)).spans.size
    spent += (1 + readers + spans) * effort.lookup
  }

  (changes.size, spent)
}

// Leaves a cell to stand for its rivals, so that they aren't each worked out again.
fn forget_rivals(edit state: State, edit queue: Queue, cell: Cell, rivals: [ReleaseId]) {
  proved require every id in rivals { are_rivals(state, cell.0, cell.1, id) }
  claim every feed: FeedId {
    every id: ReleaseId {
      if (old queue).covers(old state, feed, id) {
        queue.covers(state, feed, id) or stands_for(state, cell, feed, id)
      }
    }
  }

  spec before = state
  for id in rivals {
    invariant every other: Cell {
      stands_for(before, cell, other.0, other.1)
        or (state.backlog.row(other) == before.backlog.row(other)
          and queue.waiting.has(other) == (old queue).waiting.has(other))
    }

    if id == cell.1 { continue }
    queue.drop((cell.0, id))
    state.backlog.remove((cell.0, id))
  }

  proof untouched_cells_stay_settled(before, state)
}

data Entry { release: ReleaseId, timeline: Timeline }

// Whether this is what the feed's definition makes of the saved entries that it reads.
spec fn is_right(state: State, feed: FeedId, found: Entry) -> Bool {
  every time: Moment {
    found.timeline.covers(time)
      == consistency.should_have(state, view.as_saved(), feed, found.release, time)
  }
}

// Those that aren't what's saved.
fn changes_among(state: State, feed: FeedId, found: [Entry]) -> List<Entry> {
  proved require every entry in found { is_right(state, feed, entry) }
  claim every change in result { is_right(state, feed, change) }
  claim every entry in found { is_settled(state, feed, entry.release) or result.has(entry) }

  found.filter(it => it.timeline != state.saved_entry((feed, it.release)))
}

// Saves a feed's new entries, and queues the cells that read them.
fn save(edit state: State, edit queue: Queue, saved: FeedId, changes: [Entry], readers: [FeedId]) {
  proved require every change in changes { is_right(state, saved, change) }
  proved require every reader: FeedId {
    if network.reads(state, reader, saved) { changes.is_empty() or readers.has(reader) }
  }

  claim every feed: FeedId {
    every id: ReleaseId {
      if (old queue).covers(old state, feed, id) { queue.covers(state, feed, id) }
    }
  }

  claim every id: ReleaseId {
    if is_settled(old state, saved, id) or any change in changes { change.release == id } {
      is_settled(state, saved, id) or queue.has_rival(state, saved, id)
    }
  }

  spec before = state
  for done, Entry { release, timeline: entry } in changes {
    invariant has_saved(before, state, saved, changes[..done])
    invariant every other: Cell {
      if (old queue).waiting.has(other) { queue.waiting.has(other) }
    }

    invariant every i in 0..done {
      every reader in readers { queue.waiting.has((reader, changes[i].release)) }
    }

    cell = (saved, release)
    if entry.is_empty() { state.entries.remove(cell) } else { state.entries.put(cell, entry) }
    queue.add_each(readers, release)
  }

  proof saving_settles(before, state, saved, changes)
}

// Whether these entries are now what they should have been, and the others are as they were.
spec fn has_saved(before: State, after: State, feed: FeedId, changes: [Entry]) -> Bool {
  (every cell: Cell {
    after.entries.row(cell) == before.entries.row(cell)
      or (cell.0 == feed and any change in changes { change.release == cell.1 })
  })
    and every change in changes {
      every time: Moment {
        view.as_saved().shows(after, feed, change.release, time)
          == consistency.should_have(before, view.as_saved(), feed, change.release, time)
      }
    }
}

fn put_off(edit state: State, edit room: Room, cell: Cell, due: Moment?, clock: Moment) {
  claim every feed: FeedId {
    every id: ReleaseId {
      if stands_for(old state, cell, feed, id) or is_tracked(old state, feed, id) {
        is_tracked(state, feed, id)
      }
    }
  }

  if not state.backlog.has(cell) and not room.reserve(state, cell.0.curator, 1) {
    return leave_to_rebuild(edit state, cell, clock)
  }

  spec before = state
  state.backlog.put(cell, Waiting { due })
  proof untouched_cells_stay_settled(before, state)
}

// Returns the rivals' entries, or fails if the meter runs out.
fn work_out(
  state: State,
  feed: FeedId,
  known: Recipe?,
  rivals: [ReleaseId],
  edit meter: Meter,
) -> List<Entry> {
  proved require state.feeds.row(feed)?.definition == known?.definition
  proved require if known is some(it) {
    it.feed == feed and if it.definition.has_newest() { rank.is_in_order(state, rivals) }
  }

  claim if succeeds {
    (every entry in result { is_right(state, feed, entry) }) and every id in rivals {
      any entry in result { entry.release == id }
    }
  }

  meter.spend(rivals.size * (5 + (known?.definition.term_count() else 0)) * effort.lookup)

  // A feed that's been deleted has nothing.
  current = known else return rivals.map(release => Entry { release, timeline: timeline.empty() })
  var versions = List<Facts>()
  for done, id in rivals {
    invariant versions.size == done and every at in 0..done {
      consistency.are_facts_for(
        versions[at],
        state,
        view.as_saved(),
        current.definition,
        current.feed,
        rivals[at],
      )
    }

    facts = current.facts(state, view.as_saved(), id)
    var spans = facts.picked.spans.size + facts.addon_picked.spans.size
    for _, entry in facts.feeds { spans += entry.spans.size }

    meter.spend(spans + facts.corrections.size * effort.lookup)
    versions.push(facts)
  }

  proof consistency.true_facts_give_the_same(
    versions,
    state,
    view.as_saved(),
    current.definition,
    current.feed,
    rivals,
  )
  entries = current.definition.evaluate_within(versions, edit meter)
  List.filled_by(rivals.size, at => Entry { release: rivals[at], timeline: entries[at] })
}

// Saving what cells should have settles them, and can only unsettle the cells that read them or
// their rivals.
proof fn saving_settles(before: State, after: State, saved: FeedId, changes: [Entry]) {
  spec seen = view.as_saved()

  require identical(before.feeds, after.feeds) and identical(before.addon_picks, after.addon_picks)
  require identical(before.releases, after.releases) and identical(before.picks, after.picks)
  require identical(before.corrections, after.corrections)
  require has_saved(before, after, saved, changes)

  claim every feed: FeedId {
    every id: ReleaseId {
      if (is_settled(before, feed, id)
            or (feed == saved and any change in changes { change.release == id }))
          and not (network.reads(after, feed, saved)
            and any change in changes { are_rivals(after, feed, id, change.release) }) {
        is_settled(after, feed, id)
      }
    }
  } by {
    consistency.becomes_consistent(before, seen, after, seen, feed, id)
  }
}
