// Passes additions and withdrawals through the network of definitions.
//
// Each cell's timeline is saved in `entries`, and is worked out again when something that it reads
// has changed. One change does a bounded amount of that, so that no network, however large, can
// keep an author from withdrawing a release. What's left is saved, and done in the background.
//
// So after every change, each entry is what its feed's definition makes of the entries that it
// reads, unless it's *unsettled*: in the backlog, or not yet reached by its feed's rebuild. Read
// entries through view.stet, which allows for those.
import system
import server/http
import server/jobs
import ./consistency
import ./names { FeedId }
import ./network
import ./recipe
import ./release { ReleaseId }
import ./state { Cell, Rebuild, State, Waiting, database }
import ./timeline { Timeline }
import ./view

pub data Budget {
  effort: Int = 200_000,  // for one change, in which a table lookup counts as `lookup_effort`
  batch: Int = 500,       // how many cells a change takes from a rebuild or from the backlog

  // Definitions can be built that double a timeline's length at each feed. Such a cell stays in the
  // backlog, where it's only a cost to those who read it.
  max_spans: Int = 64,
}

const lookup_effort = 20

pub fn add_jobs(edit router: http.Router<Text>) {
  router.background(
    () => jobs.when_due(
      database,
      state => state.backlog.times(it => it.due),
      (state, tx, cell) => work_on_backlog(edit state, cell, tx.now, Budget {}),
    )
  )

  router.background(
    () => jobs.when_due(
      database,
      state => state.rebuilds.times(it => it.due),
      (state, tx, feed) => work_on_rebuild(edit state, feed, tx.now, Budget {}),
    )
  )
}

// Passes on whatever a change did to releases, picks and definitions. It runs at the end of every
// change, so no route has to remember it.
pub fn follow(before: State, edit after: State, clock: Moment, budget: Budget) {
  var cells = List<Cell>(), redefined = List<FeedId>()
  _ = after.picks.all_changes(before.picks, (cell, _, _) => {
    if after.feeds.has(cell.0) { cells.push(cell) }  // A deleted feed is left to its rebuild.
    true
  })

  _ = after.releases.all_changes(before.releases, (id, _, row) => {
    release = row else return true  // `State.rules` is about to refuse this change.
    followers = after.feeds.all_with_key(it => it.reads_author, release.author).keys()
    cells.append(followers.map(feed => (feed, id)))
    cells.append(after.picks.all_with_key(it => it.release, id).keys())
    true
  })

  _ = after.feeds.all_changes(before.feeds, (id, was, row) => {
    if was?.definition != row?.definition { redefined.push(id) }
    true
  })

  for feed in redefined {
    cells.append(take_batch(edit after, feed, "", clock, budget))
  }

  settle(edit after, cells, clock, budget)
}

pub fn work_on_backlog(edit state: State, first: Cell, clock: Moment, budget: Budget) {
  others = state.backlog.all_by(it => it.due.index).limit(budget.batch).keys()
  settle(edit state, [first] + others, clock, budget)
}

pub fn work_on_rebuild(edit state: State, feed: FeedId, clock: Moment, budget: Budget) {
  rebuild = state.rebuilds.get(feed) else panic("a row that's due is there")
  cells = take_batch(edit state, feed, rebuild.done, clock, budget)
  settle(edit state, cells, clock, budget)
}

// The releases whose entries in this feed may be out of date. Some may be listed twice.
pub fn unsettled(state: State, feed: FeedId) -> List<ReleaseId> {
  waiting = state.backlog.all().under(feed).keys().map(cell => copy cell.1)
  rebuild = state.rebuilds.get(feed) else return waiting
  waiting + candidates(state, feed, rebuild.done, system.no_limit)
}

// Moves a rebuild past its next few cells, and returns them for the caller to settle.
fn take_batch(
  edit state: State,
  feed: FeedId,
  done: ReleaseId,
  clock: Moment,
  budget: Budget,
) -> List<Cell> {
  batch = candidates(state, feed, done, budget.batch)
  if batch.size == budget.batch {
    state.rebuilds.put(feed, Rebuild { done: batch[batch.size - 1], due: soon(clock) })
  } else {
    state.rebuilds.remove(feed)
  }

  batch.map(release => (feed, release))
}

// The first releases after `done` that the feed has, or that its definition could give it.
fn candidates(state: State, feed: FeedId, done: ReleaseId, limit: Int) -> List<ReleaseId> {
  var cells = state.entries.all().under(feed).after((feed, done)).limit(limit).keys()
  cells.append(state.backlog.all().under(feed).after((feed, done)).limit(limit).keys())
  cells.append(state.picks.all().under(feed).after((feed, done)).limit(limit).keys())

  var found = Set<ReleaseId>()
  if recipe.of(state, feed)?.sources is some(sources) {
    for input in sources.feeds {
      cells.append(state.entries.all().under(input).after((input, done)).limit(limit).keys())
    }

    for author in sources.authors {
      found.extend(
        state.releases.all_with_key(it => it.author, author).after(done).limit(limit).keys()
      )
    }
  }

  for (_, release) in cells { found.add(release) }

  var sorted = found.keys().sorted()
  sorted.truncate(limit)
  sorted
}

// Works out these cells, and then the readers of any that change, until the budget is spent. It
// always does the first. The rest go to the backlog.
fn settle(edit state: State, cells: [Cell], clock: Moment, budget: Budget) {
  var queue = Queue {}, spent = 0
  for cell in cells { queue.add(cell) }
  while spent < budget.effort and queue.next() is some(cell) {
    (entry, effort) = work_out(state, cell)
    spent += effort
    if entry.spans.size > budget.max_spans {
      state.backlog.put(cell, Waiting { due: none })
      continue
    }

    state.backlog.remove(cell)
    if entry == saved_entry(state, cell) { continue }
    if entry.is_empty() { state.entries.remove(cell) } else { state.entries.put(cell, entry) }

    (feed, release) = cell
    for reader in network.readers(state, feed) {
      queue.add((reader, release))
      spent += lookup_effort
    }
  }

  while queue.next() is some(cell) {
    if state.backlog.get(cell)?.due is none {
      state.backlog.put(cell, Waiting { due: soon(clock) })
    }
  }
}

// Returns the cell's timeline, and about how much effort that took.
fn work_out(state: State, cell: Cell) -> (Timeline, Int) {
  claim every time: Moment {
    result.0.covers(time) == consistency.should_have(state, view.as_saved(), cell.0, cell.1, time)
  }

  (feed, release) = cell
  current = recipe.of(state, feed) else return (timeline.empty(), lookup_effort)
  facts = current.facts(state, view.as_saved(), release)
  proof consistency.true_facts_give_the_same(
    facts,
    state,
    view.as_saved(),
    current.definition,
    feed,
    release,
  )

  var spans = facts.picked.spans.size
  for _, entry in facts.feeds { spans += entry.spans.size }

  effort = 5 * lookup_effort + current.definition.term_count() * (lookup_effort + spans)
  (current.definition.evaluate(facts), effort)
}

pub fn saved_entry(state: State, cell: Cell) -> Timeline {
  state.entries.get(cell) else timeline.empty()
}

// A job's step has to change its row's time, even if it runs in the millisecond that it was due.
fn soon(clock: Moment) -> Moment { clock + 1ms }

// Cells in the order that they were added. One that's already waiting isn't added again.
type Queue { order: Deque<Cell> = Deque(), waiting: Set<Cell> = Set() }

fn Queue.add(edit self, cell: Cell) {
  if @waiting.has(cell) { return }
  @waiting.add(cell)
  @order.push_back(cell)
}

fn Queue.next(edit self) -> Cell? {
  cell = try @order.pop_front()
  _ = @waiting.swap_remove(cell)
  cell
}
