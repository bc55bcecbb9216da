// Passes changes through the network of definitions.
//
// Each cell's timeline is saved in `entries`, and is worked out again when something that it reads
// has changed. One change does a bounded amount of that, so that no network, however large, can
// hold it up. What's left is saved, and done in the background.
//
// So after every change, each entry is what its feed's definition makes of the entries that it
// reads, unless it's *unsettled*: not yet reached by its feed's rebuild, or with a rival (see
// recipe.stet) that's in the backlog, or was lately taken back or withdrawn. Read entries through
// view.stet, which allows for those.
//
// A withdrawal needs no room in the store. It ends the release in every feed at one moment and
// changes nothing earlier, so `listing.supply` just cuts off what's saved there. The older versions
// that take its place are left to the background, as a pick that's taken back is.
import system
import tasks
import server/http
import server/jobs
import server/rules
import ./consistency
import ./definition { Facts }
import ./names { AddonId, FeedId, Name }
import ./network
import ./recipe { Recipe }
import ./release { ReleaseId }
import ./room { Room }
import ./state { Cell, Rebuild, State, Waiting, database }
import ./timeline { Timeline, end_of_time }
import ./view

pub data Budget {
  effort: Int = 200_000,  // for one change, in which a table lookup counts as `lookup_effort`
  batch: Int = 500,       // how many cells a change takes from the waiting work

  // Definitions can be built that double a timeline's length at each feed. Such a cell stays in the
  // backlog, where it's only a cost to those who read it.
  max_spans: Int = 64,

  // So does one whose rivals take more effort than this, since a change can't do just some of them.
  max_effort: Int = 4_000_000,

  // The most that's saved for one curator's feeds, counting each span and each cell in the backlog.
  // A feed that needs more is left to a later rebuild, so it too is only a cost to those who read
  // it.
  room_per_curator: Int = 1_000_000,
}

const lookup_effort = 20
const wait_for_room = 1h

pub spec fn is_settled(state: State, feed: FeedId, id: ReleaseId) -> Bool {
  consistency.is_consistent(state, view.as_saved(), feed, id)
}

spec fn is_tracked(state: State, feed: FeedId, id: ReleaseId) -> Bool {
  is_settled(state, feed, id)
    or state.backlog.row((feed, id)) is not none
    or (state.rebuilds.row(feed) is some(rebuild) and id > rebuild.done)
    or (state.taken_back_since is some(since) and is_ended(state, feed, id, since, end_of_time))
}

// Whether a pick of the release, or of its add-on, was last taken back between these times.
spec fn is_ended(state: State, feed: FeedId, id: ReleaseId, from: Moment, until: Moment) -> Bool {
  (state.picks.row((feed, id)) is some(picked) and from <= picked.end() < until)
    or (state.releases.row(id) is some(release)
      and state.addon_picks.row((feed, release.addon_id())) is some(whole)
      and from <= whole.end() < until)
}

// Each saved entry follows from those that it reads, or else there's work waiting for it.
pub spec fn no_work_is_lost(state: State) -> Bool {
  every feed: FeedId {
    every id: ReleaseId { is_tracked(state, feed, id) }
  }
}

// The same, apart from these cells.
spec fn tracks_all_but(state: State, cells: [Cell]) -> Bool {
  every feed: FeedId {
    every id: ReleaseId { is_tracked(state, feed, id) or cells.has((feed, id)) }
  }
}

pub fn add_jobs(edit router: http.Router<Text>) {
  router.background(
    () => jobs.when_due(
      database,
      state => state.backlog.times(it => it.due),
      (state, tx, cell) => work_on_backlog(edit state, cell, tx.now, Budget {}),
    )
  )

  router.background(
    () => jobs.when_due(
      database,
      state => state.rebuilds.times(it => it.due),
      (state, tx, feed) => work_on_rebuild(edit state, feed, tx.now, Budget {}),
    )
  )

  router.background(() => watch_taken_back())
}

// While the store is too full for the work, this fails, and the router starts it again later.
fn watch_taken_back() {
  loop {
    news = database.watch(state => state.taken_back_since is not none)
    if not news.key.wait_until(forever, () => news.is_due()) or tasks.is_canceled() { return }
    if database.state().taken_back_since is none { continue }
    database.change(
      rules.no_caller(),
      (state, tx) => work_on_taken_back(edit state, tx.now, Budget {}),
    )
  }
}

// Passes on whatever a change did to releases, picks and definitions. It runs at the end of every
// change, so no route has to remember it.
pub fn follow(before: State, edit after: State, clock: Moment, budget: Budget) {
  var cells = List<Cell>(), redefined = List<FeedId>(), since = after.taken_back_since
  _ = after.picks.all_changes(before.picks, (cell, _, row) => {
    picked = row else return true  // A deleted feed is left to its rebuild.
    end = picked.end()
    if end == end_of_time { cells.push(cell) } else { since = min(since else end, end) }
    true
  })

  _ = after.addon_picks.all_changes(before.addon_picks, (key, _, row) => {
    end = (row else return true).end()
    if end == end_of_time {
      cells.append(cells_of(after, key))
    } else {
      since = min(since else end, end)
    }

    true
  })

  _ = after.releases.all_changes(before.releases, (id, was, row) => {
    if was is none and row is some(posted) {
      followers = after.feeds.all_with_key(it => it.reads_author, posted.author).keys()
      cells.append(followers.map(feed => (feed, id)))
      pickers = after.addon_picks.all_with_key(it => it.addon, posted.addon_id()).keys()
      cells.append(pickers.map(((feed, _)) => (feed, id)))
    }

    if row?.withdrawn_at is some(end) and after.feeds.count_by(it => it.has_term, "newest") > 0 {
      since = min(since else end, end)
    }

    true
  })

  // Taking something out has to work in a full store, so it adds no row, not even to the backlog.
  after.taken_back_since = since

  _ = after.feeds.all_changes(before.feeds, (id, was, row) => {
    if was?.definition != row?.definition { redefined.push(id) }
    true
  })

  for feed in redefined {
    cells.append(take_batch(edit after, feed, "", clock, budget))
  }

  settle(edit after, cells, clock, budget)
}

// The cells that a feed's pick of an add-on concerns.
fn cells_of(state: State, pick: (FeedId, AddonId)) -> List<Cell> {
  state.releases_of(pick.1).map(id => (pick.0, id))
}

pub fn work_on_backlog(edit state: State, first: Cell, clock: Moment, budget: Budget) {
  claim if no_work_is_lost(old state) { no_work_is_lost(state) }

  others = state.backlog.all_by(it => it.due.index).limit(budget.batch).keys()
  settle(edit state, [first] + others, clock, budget)
}

pub fn work_on_rebuild(edit state: State, feed: FeedId, clock: Moment, budget: Budget) {
  rebuild = state.rebuilds.get(feed) else panic("a row that's due is there")
  cells = take_batch(edit state, feed, rebuild.done, clock, budget)
  settle(edit state, cells, clock, budget)
}

// Passes on the earliest of the picks that were taken back, and of the withdrawals.
pub fn work_on_taken_back(edit state: State, clock: Moment, budget: Budget) {
  claim if no_work_is_lost(old state) { no_work_is_lost(state) }

  since = state.taken_back_since else return
  until = end_of_batch(state, since, budget)
  withdrawn = state.releases.all_by(it => it.end).from(since).before(until).keys()
  cells =
    ended_between(state, since, until) + withdrawn.flat_map(id => vacated_by(state, id, budget))

  spec before = state
  state.taken_back_since = if until < end_of_time { until } else { none }
  proof untouched_cells_stay_settled(before, state)
  settle(edit state, cells, clock, budget)
}

// A batch stops after the first add-on or withdrawal, since either may concern thousands of cells.
fn end_of_batch(state: State, since: Moment, budget: Budget) -> Moment {
  batch =
    state.picks.all_by(it => it.end).from(since).before(end_of_time).limit(budget.batch).values()
  var until = if batch.size == budget.batch {
    batch[batch.size - 1].end() + 1us
  } else {
    end_of_time
  }

  for row in state.addon_picks.all_by(it => it.end).from(since).before(until).limit(1) {
    until = row.walk_key() + 1us
  }

  for row in state.releases.all_by(it => it.end).from(since).before(until).limit(1) {
    until = row.walk_key() + 1us
  }

  until
}

// A withdrawn release's cells in the feeds where an older version may take its place. If there are
// too many feeds to look into, the rest are all included.
fn vacated_by(state: State, id: ReleaseId, budget: Budget) -> List<Cell> {
  var cells = List<Cell>(), spent = 0
  for feed in network.with_newest(state) {
    if spent < budget.max_effort and recipe.of(state, feed) is some(current) {
      spent += (5 + current.definition.term_count()) * lookup_effort
      if not current.draws_on(state, id) { continue }
    }

    cells.push((feed, id))
  }

  cells
}

fn ended_between(state: State, from: Moment, until: Moment) -> List<Cell> {
  claim every cell: Cell {
    if is_ended(state, cell.0, cell.1, from, until) { result.has(cell) }
  }

  addons = state.addon_picks.all_by(it => it.end).from(from).before(until).keys()
  state.picks.all_by(it => it.end).from(from).before(until).keys()
    + addons.flat_map(pick => cells_of(state, pick))
}

// Whether every entry is settled.
pub fn is_idle(state: State) -> Bool {
  state.backlog.size() == 0 and state.rebuilds.size() == 0 and state.taken_back_since is none
}

// The releases whose entries in this feed, or whose rivals', may be out of date. Some may be listed
// twice.
pub fn unsettled(state: State, feed: FeedId) -> List<ReleaseId> {
  var cells = state.backlog.all().under(feed).keys()
  if state.taken_back_since is some(since) {
    FeedId { curator, name } = feed
    ended = state.picks.all_by(it => it.feed_and_end).from((curator, name, since))
    cells.append(ended.before((curator, name, end_of_time)).keys())
    addons = state.addon_picks.all_by(it => it.feed_and_end).from((curator, name, since))
    for row in addons.before((curator, name, end_of_time)) {
      cells.append(cells_of(state, row.key()))
    }

    if recipe.of(state, feed) is some(current) and current.sources.has_newest {
      for row in state.releases.all_by(it => it.end).from(since).before(end_of_time) {
        if current.draws_on(state, row.key()) { cells.push((feed, row.key())) }
      }
    }
  }

  waiting = cells.map(cell => copy cell.1)
  rebuild = state.rebuilds.get(feed) else return waiting
  waiting + candidates(state, feed, rebuild.done, system.no_limit)
}

// Moves a rebuild past its next few cells, and returns them for the caller to settle.
fn take_batch(
  edit state: State,
  feed: FeedId,
  done: ReleaseId,
  clock: Moment,
  budget: Budget,
) -> List<Cell> {
  batch = candidates(state, feed, done, budget.batch)
  if batch.size == budget.batch {
    state.rebuilds.put(feed, Rebuild { done: batch[batch.size - 1], due: soon(clock) })
  } else {
    state.rebuilds.remove(feed)
  }

  batch.map(release => (feed, release))
}

// The first releases after `done` that the feed has, or that its definition could give it. It
// may include some others.
fn candidates(state: State, feed: FeedId, done: ReleaseId, limit: Int) -> List<ReleaseId> {
  var cells = state.entries.all().under(feed).after((feed, done)).limit(limit).keys()
  cells.append(state.backlog.all().under(feed).after((feed, done)).limit(limit).keys())
  cells.append(state.picks.all().under(feed).after((feed, done)).limit(limit).keys())

  var found = Set.of(by_picked_authors(state, feed, done, limit))
  if recipe.of(state, feed)?.sources is some(sources) {
    for input in sources.feeds {
      cells.append(state.entries.all().under(input).after((input, done)).limit(limit).keys())
    }

    for author in sources.authors {
      found.extend(
        state.releases.all_with_key(it => it.author, author).after(done).limit(limit).keys()
      )
    }
  }

  for (_, release) in cells { found.add(release) }

  var sorted = found.keys().sorted()
  sorted.truncate(limit)
  sorted
}

// The first releases after `done` by the authors whose add-ons a feed has picked. There may be
// 50,000 of those, so it only goes on with the one whose next release is earliest.
fn by_picked_authors(state: State, feed: FeedId, done: ReleaseId, limit: Int) -> List<ReleaseId> {
  var authors = Set<Name>(), heads = Heap<(ReleaseId, Name)>(), found = List<ReleaseId>()
  for row in state.addon_picks.all().under(feed) { authors.add(row.key().1.author) }
  for author in authors { push_next(edit heads, state, author, done) }
  while found.size < limit and heads.pop((a, b) => a < b) is some((id, author)) {
    push_next(edit heads, state, author, id)
    found.push(id)
  }

  found
}

fn push_next(edit heads: Heap<(ReleaseId, Name)>, state: State, author: Name, done: ReleaseId) {
  for row in state.releases.all_with_key(it => it.author, author).after(done).limit(1) {
    heads.push((row.key(), author), (a, b) => a < b)
  }
}

// Works out these cells, and then the readers of any that change, until the budget is spent. It
// always does the first. The rest go to the backlog.
fn settle(edit state: State, cells: [Cell], clock: Moment, budget: Budget) {
  spec was_tracked = tracks_all_but(old state, cells)
  claim if was_tracked { no_work_is_lost(state) }

  var queue = Queue {}, room = Room(budget.room_per_curator), spent = 0
  for cell in cells { queue.add(cell) }
  while spent < budget.effort and queue.next() is some(cell) {
    // Whatever is out of date, and not saved as work to do, is still in the queue.
    invariant if was_tracked { queue.has_the_rest(state) }

    spent += settle_one(edit state, edit queue, edit room, cell, clock, budget)
  }

  while queue.next() is some(cell) {
    invariant if was_tracked { queue.has_the_rest(state) }

    if state.backlog.get(cell)?.due is none {
      put_off(edit state, edit room, cell, soon(clock), clock)
    }
  }
}

// Works out a cell, and queues its readers if it has changed. Returns the effort that took.
fn settle_one(
  edit state: State,
  edit queue: Queue,
  edit room: Room,
  cell: Cell,
  clock: Moment,
  budget: Budget,
) -> Int {
  claim every feed: FeedId {
    every id: ReleaseId {
      if (feed, id) == cell
          or is_tracked(old state, feed, id)
          or (old queue).waiting.has((feed, id)) {
        is_tracked(state, feed, id) or queue.waiting.has((feed, id))
      }
    }
  }

  (feed, release) = cell
  current = recipe.of(state, feed)
  rivals = current?.rivals(state, release) else [release]

  // From here on this cell stands for its rivals, so that they aren't each worked out again.
  for id in rivals {
    if id == release { continue }
    queue.drop((feed, id))
    state.backlog.remove((feed, id))
  }

  (worked_out, effort) = work_out(state, current, rivals, budget)
  if worked_out is not some(entries) or entries.any(entry => entry.spans.size > budget.max_spans) {
    put_off(edit state, edit room, cell, none, clock)
    return effort
  }

  var changes = changes_to(state, feed, rivals, entries)
  readers = if changes.is_empty() { [] } else { network.readers(state, feed) }

  // Thousands of versions may have changed, and each may have thousands of readers.
  effort_each = (1 + readers.size) * lookup_effort
  most = max(1, budget.effort / effort_each)
  is_all = changes.size <= most
  changes.truncate(most)

  growth =
    changes.sum(it => it.entry.spans.size - saved_entry(state, (feed, it.release)).spans.size)
  if not room.reserve(state, feed.curator, growth) {
    leave_to_rebuild(edit state, cell, clock)
    return effort
  }

  save(edit state, feed, changes)
  for change in changes {
    for reader in readers { queue.add((reader, change.release)) }
  }

  if is_all {
    state.backlog.remove(cell)
  } else {
    put_off(edit state, edit room, cell, soon(clock), clock)
  }

  effort + changes.size * effort_each
}

data Change { release: ReleaseId, entry: Timeline }

// Those of the releases' entries that aren't what's saved.
fn changes_to(state: State, feed: FeedId, ids: [ReleaseId], entries: [Timeline]) -> List<Change> {
  require entries.size == ids.size

  var changes = List<Change>()
  for at, release in ids {
    if entries[at] != saved_entry(state, (feed, release)) {
      changes.push(Change { release, entry: entries[at] })
    }
  }

  changes
}

fn save(edit state: State, feed: FeedId, changes: [Change]) {
  for Change { release, entry } in changes {
    cell = (feed, release)
    if entry.is_empty() { state.entries.remove(cell) } else { state.entries.put(cell, entry) }
  }
}

fn put_off(edit state: State, edit room: Room, cell: Cell, due: Moment?, clock: Moment) {
  claim every feed: FeedId {
    every id: ReleaseId {
      if (feed, id) == cell or is_tracked(old state, feed, id) { is_tracked(state, feed, id) }
    }
  }

  if not state.backlog.has(cell) and not room.reserve(state, cell.0.curator, 1) {
    return leave_to_rebuild(edit state, cell, clock)
  }

  spec before = state
  state.backlog.put(cell, Waiting { due })
  proof untouched_cells_stay_settled(before, state)
}

// Has the cell's feed rebuilt later from there on, which takes one row however many cells there's
// no room for. Until then, each read works those out for itself.
fn leave_to_rebuild(edit state: State, cell: Cell, clock: Moment) {
  claim every feed: FeedId {
    every id: ReleaseId {
      if (feed, id) == cell or is_tracked(old state, feed, id) { is_tracked(state, feed, id) }
    }
  }

  spec before = state
  previous = state.entries.all().under(cell.0).before(cell).reversed().limit(1).keys()
  var done: ReleaseId = previous.first()?.1 else ""
  if recipe.of(state, cell.0)?.sources.has_newest == true { done = "" }  // A rival may be anywhere.
  if done >= cell.1 { panic("a release's id isn't empty, and keys are in order") }
  if state.rebuilds.get(cell.0) is some(rebuild) and rebuild.done < done { done = rebuild.done }

  state.backlog.remove(cell)
  state.rebuilds.put(cell.0, Rebuild { done, due: clock + wait_for_room })
  proof untouched_cells_stay_settled(before, state)
}

// Returns the rivals' timelines, unless that's too much for a change, and about how much effort it
// took. A feed that has no recipe has been deleted.
fn work_out(
  state: State,
  current: Recipe?,
  rivals: [ReleaseId],
  budget: Budget,
) -> (List<Timeline>?, Int) {
  known = current else return (rivals.map(_ => timeline.empty()), lookup_effort)
  terms = known.definition.term_count()

  // Each delay may add as many spans again as were read.
  limit = if rivals.size == 1 {
    system.no_limit
  } else {
    budget.max_effort / (1 + known.definition.delay_count())
  }

  var versions = List<Facts>(), effort = rivals.size * (5 + terms) * lookup_effort
  for id in rivals {
    facts = known.facts(state, view.as_saved(), id)
    var spans = facts.picked.spans.size + facts.addon_picked.spans.size
    for _, entry in facts.feeds { spans += entry.spans.size }

    effort += terms * spans
    if effort > limit { return (none, effort) }
    versions.push(facts)
  }

  (known.definition.evaluate(versions), effort)
}

pub fn saved_entry(state: State, cell: Cell) -> Timeline {
  state.entries.get(cell) else timeline.empty()
}

// A job's step has to change its row's time, even if it runs in the millisecond that it was due.
fn soon(clock: Moment) -> Moment { clock + 1ms }

// Cells in the order that they were added. One that's already waiting isn't added again.
type Queue { order: Deque<Cell> = Deque(), waiting: Set<Cell> = Set() }
  claim every cell in @waiting { @order.items().has(cell) }

spec fn Queue.has_the_rest(self, state: State) -> Bool {
  every feed: FeedId {
    every id: ReleaseId { is_tracked(state, feed, id) or @waiting.has((feed, id)) }
  }
}

fn Queue.add(edit self, cell: Cell) {
  claim every other: Cell {
    @waiting.has(other) == (other == cell or (old @waiting).has(other))
  }

  if @waiting.has(cell) { return }
  @waiting.add(cell)
  @order.push_back(cell)
}

fn Queue.next(edit self) -> Cell? {
  claim every other: Cell {
    if (old @waiting).has(other) {
      result is some(taken) and (other == taken or @waiting.has(other))
    }
  }

  loop {
    cell = try @order.pop_front()
    if @waiting.swap_remove(cell) { return cell }
  }
}

fn Queue.drop(edit self, cell: Cell) { _ = @waiting.swap_remove(cell) }

proof fn untouched_cells_stay_settled(before: State, after: State) {
  require identical(before.entries, after.entries) and identical(before.feeds, after.feeds)
  require identical(before.releases, after.releases) and identical(before.picks, after.picks)
  require identical(before.addon_picks, after.addon_picks)
  claim every feed: FeedId {
    every id: ReleaseId {
      if is_settled(before, feed, id) { is_settled(after, feed, id) }
    }
  } by {
    consistency.stays_consistent(before, view.as_saved(), after, view.as_saved(), feed, id)
  }
}

// Saving what a cell should have settles it, and can only unsettle its readers.
proof fn saving_settles(
  before: State,
  after: State,
  saved: FeedId,
  release: ReleaseId,
  has_changed: Bool,
) {
  spec seen = view.as_saved()

  require identical(before.feeds, after.feeds) and identical(before.addon_picks, after.addon_picks)
  require identical(before.releases, after.releases) and identical(before.picks, after.picks)
  require every cell: Cell {
    (has_changed and cell == (saved, release))
      or after.entries.row(cell) == before.entries.row(cell)
  }

  require every time: Moment {
    seen.shows(after, saved, release, time)
      == consistency.should_have(before, seen, saved, release, time)
  }

  claim every feed: FeedId {
    every id: ReleaseId {
      if ((feed == saved and id == release) or is_settled(before, feed, id))
          and not (has_changed and id == release and network.reads(after, feed, saved)) {
        is_settled(after, feed, id)
      }
    }
  } by {
    consistency.becomes_consistent(before, seen, after, seen, feed, id)
  }
}
