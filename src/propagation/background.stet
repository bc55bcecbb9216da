// The four jobs that do the work which changes have left: the backlog, rebuilds, searches and
// endings. Each step of a job is one change, with a budget of its own.
import tasks
import server/http
import server/jobs
import server/rules
import ../names { FeedId }
import ../release { ReleaseId }
import ../state { Cell, Search, State, database }
import ../timeline { end_of_time }
import ./affected { cells_between, ended_between }
import ./budget { Budget, soon }
import ./rebuilds { take_batch }
import ./settling { settle }
import ./tracking { no_work_is_lost, untouched_cells_stay_settled }

pub fn add_jobs(edit router: http.Router<Text>) {
  router.background(
    () => jobs.when_due(
      database,
      state => state.backlog.times(it => it.due),
      (state, tx, cell) => work_on_backlog(edit state, cell, tx.now, Budget {}),
    )
  )

  router.background(
    () => jobs.when_due(
      database,
      state => state.rebuilds.times(it => it.due),
      (state, tx, feed) => work_on_rebuild(edit state, feed, tx.now, Budget {}),
    )
  )

  router.background(
    () => jobs.when_due(
      database,
      state => state.searches.times(it => it.due),
      (state, tx, id) => work_on_search(edit state, id, tx.now, Budget {}),
    )
  )

  router.background(() => watch_endings())
}

// While the store is too full for the work, this fails, and the router starts it again later.
fn watch_endings() {
  loop {
    news = database.watch(state => state.endings_since is not none)
    if not news.key.wait_until(forever, () => news.is_due()) or tasks.is_canceled() { return }
    if database.state().endings_since is none { continue }
    database.change(
      rules.no_caller(),
      (state, tx) => work_on_endings(edit state, tx.now, Budget {}),
    )
  }
}

pub fn work_on_backlog(edit state: State, first: Cell, clock: Moment, budget: Budget) {
  claim if no_work_is_lost(old state) { no_work_is_lost(state) }

  others = state.backlog.all_by(it => it.due.index).limit(budget.batch).keys()
  settle(edit state, [first] + others, :job, clock, budget)
}

pub fn work_on_rebuild(edit state: State, feed: FeedId, clock: Moment, budget: Budget) {
  rebuild = state.rebuilds.get(feed) else panic("a row that's due is there")
  cells = take_batch(edit state, feed, rebuild.done, clock, budget)
  settle(edit state, cells, :job, clock, budget)
}

// Moves a search past its next few feeds.
pub fn work_on_search(edit state: State, id: ReleaseId, clock: Moment, budget: Budget) {
  claim if no_work_is_lost(old state) { no_work_is_lost(state) }

  search = state.searches.get(id) else panic("a row that's due is there")
  last = state.feeds.all().after(search.done).limit(budget.batch).keys().get(budget.batch - 1)
  cells = cells_between(state, id, search.done, last)

  spec before = state
  if last is none {
    state.searches.remove(id)
  } else {
    state.searches.put(id, Search { done: last, due: soon(clock) })
  }

  proof untouched_cells_stay_settled(before, state)
  settle(edit state, cells, :job, clock, budget)
}

// Passes on the earliest of the endings: the picks that were taken back, and the withdrawals.
pub fn work_on_endings(edit state: State, clock: Moment, budget: Budget) {
  claim if no_work_is_lost(old state) { no_work_is_lost(state) }

  since = state.endings_since else return
  until = end_of_batch(state, since, budget)

  spec before = state
  cells = ended_between(edit state, since, until, clock, budget)
  state.endings_since = if until < end_of_time { until } else { none }
  proof untouched_cells_stay_settled(before, state)
  settle(edit state, cells, :job, clock, budget)
}

// A batch stops after the first add-on or withdrawal, since either may concern thousands of cells.
fn end_of_batch(state: State, since: Moment, budget: Budget) -> Moment {
  batch =
    state.picks.all_by(it => it.end).from(since).before(end_of_time).limit(budget.batch).values()
  var until = if batch.size == budget.batch {
    batch[batch.size - 1].end() + 1us
  } else {
    end_of_time
  }

  for row in state.addon_picks.all_by(it => it.end).from(since).before(until).limit(1) {
    until = row.walk_key() + 1us
  }

  for row in state.releases.all_by(it => it.end).from(since).before(until).limit(1) {
    until = row.walk_key() + 1us
  }

  until
}
