// Takes random steps in both the model and a State, with no server around it.
import error
import random
import ./feeds
import ./model { Model, Posted, feed_count, feed_id, tick }
import ./network
import ./picks
import ./propagation
import ./propagation/background
import ./propagation/budget { Budget }
import ./release { Release, ReleaseId }
import ./releases
import ./state { Feed, State }
import ./names { FeedId, Name }
import ./definition { Definition, Delay, Tagged }

const max_releases = 5

pub data World { budget: Budget, model: Model = Model {}, state: State = State {} }

pub fn time_of(ticks: Int) -> Moment { Moment.epoch() + ticks * tick }

pub fn release_id(number: Int) -> ReleaseId { "r{number}" }

pub fn World.now(self) -> Moment { time_of(@model.now) }

// The small budgets leave work over after nearly every change, and refuse to save some timelines.
pub fn random_budget(edit rng: random.Rng) -> Budget {
  budget = match rng.below(4) {
    0 => Budget {}
    1 => Budget { effort: 1, batch: 1 }
    2 => Budget { effort: 400, batch: 2, max_effort: 200 + rng.below(1_000) }
    else => Budget { effort: 400, batch: 2, max_spans: 1 }
  }

  if rng.below(3) == 0 { Budget { ..budget, room_per_curator: rng.below(8) } } else { budget }
}

// Makes an edit and passes it on, as the end of each of the store's changes does.
pub fn World.change(edit self, make_edit: fn(edit World)) {
  before = copy @state
  make_edit(edit self)
  propagation.follow(before, edit @state, @now(), @budget)
}

// The state that such a change would leave.
pub fn World.state_after(self, make_edit: fn(edit State)) -> State {
  var trial = copy self
  trial.change(it => make_edit(edit it.state))
  trial.state
}

pub fn World.step(edit self, edit rng: random.Rng) { @change(it => it.random_edit(edit rng)) }

fn World.random_edit(edit self, edit rng: random.Rng) {
  feed = feed_id(rng.below(feed_count))
  release = rng.below(max_releases)
  can_pick = @model.feeds.has(feed) and release < @model.releases.size
  match rng.below(27) {
    0..=1 => if @model.releases.size < max_releases { @post(@model.random_post(edit rng)) }
    2 => if release < @model.releases.size and rng.below(3) == 0 { @withdraw(release) }
    3..=6 => @define(feed, model.random_definition(edit rng, @model.feeds.keys()))
    7..=11 => if can_pick {
      @model.set_picked(feed, :release(release), true)
      picks.pick(edit @state, feed, :release(release_id(release)), @now())
    }
    12..=13 => if can_pick {
      @model.set_picked(feed, :release(release), false)
      picks.take_back(edit @state, feed, :release(release_id(release)), @now())
    }
    14..=16 => @model.now += 1
    17 => if @model.delete(feed) { feeds.remove(edit @state, feed) }
    18..=19 => if can_pick {
      addon = copy @model.releases[release].addon
      @model.set_picked(feed, :addon(addon), true)
      picks.pick(edit @state, feed, :addon(addon), @now())
    }
    20 => if can_pick {
      addon = copy @model.releases[release].addon
      @model.set_picked(feed, :addon(addon), false)
      picks.take_back(edit @state, feed, :addon(addon), @now())
    }
    21..=23 => if release < @model.releases.size { @correct(release, model.random_tags(edit rng)) }
    else => _ = @run_job(edit rng)
  }
}

// Begins with all the releases posted, and with feeds in which they compete.
pub fn World.start_with_rivals(edit self, edit rng: random.Rng) {
  @change(it => {
    while it.model.releases.size < max_releases { it.post(it.model.random_post(edit rng)) }
    for number in 0..3 {
      other = model.random_definition(edit rng, it.model.feeds.keys(), 1)
      it.define(feed_id(number), :newest(:any_of([:author("ann"), other])))
    }
  })
}

// Begins with all the releases posted, and with feeds that filter them by tag in several ways.
pub fn World.start_with_filters(edit self, edit rng: random.Rng) {
  @change(it => {
    while it.model.releases.size < max_releases { it.post(it.model.random_post(edit rng)) }
    for number in 0..feed_count {
      other = model.random_definition(edit rng, it.model.feeds.keys(), 1)
      source = if number == 0 {
        Definition.author("ann")
      } else {
        :feed(feed_id(rng.below(number)))
      }

      filter =
        Definition.tagged(Tagged { tag: model.random_tag(edit rng), of: :any_of([source, other]) })
      it.define(feed_id(number), match rng.below(3) {
        0 => filter
        1 => :newest(filter)
        else => :delay(Delay { seconds: tick.seconds(), of: filter })
      })
    }
  })
}

pub fn World.correct_and_follow(edit self, release: Int, tags: [Name]) {
  @change(it => it.correct(release, tags))
}

pub fn World.withdraw_and_follow(edit self, release: Int) { @change(it => it.withdraw(release)) }

fn World.post(edit self, posted: Posted) {
  number = @model.releases.size
  @model.releases.push(posted)
  release = Release {
    author: posted.addon.author,
    addon: posted.addon.name,
    version: posted.version,
    tags: posted.tags,
    posted_at: @now(),
    holds_room: number % 2 == 0,
  }

  @state.releases.insert(release_id(number), release)
}

fn World.correct(edit self, number: Int, tags: [Name]) {
  (id, now) = (release_id(number), @now())
  if @model.correct(number, tags) is none {
    expect releases.correct(edit @state, id, tags, now).tags == tags
  } else {
    expect releases.correct(edit @state, id, tags, now) fails error.Error { status: 409, .. }
  }
}

fn World.withdraw(edit self, number: Int) {
  if @model.releases[number].withdrawn is not none { return }
  @model.releases[number].withdrawn = @model.now
  now = @now()
  expect @state.releases.update(release_id(number), release => { release.withdrawn_at = now })
}

fn World.define(edit self, feed: FeedId, definition: Definition) {
  var changed = copy @state
  changed.feeds.put(feed, Feed { definition })
  would_loop = @model.leads_to(definition, feed)
  if network.find_loop(changed, feed) is some(path) {
    expect would_loop and path.size >= 2 and path.first() == feed and path.last() == feed
    for i in 1..path.size { expect network.inputs(changed, path[i - 1]).has(path[i]) }
  } else {
    expect not would_loop
    @model.feeds[feed] = definition
    @state.feeds.put(feed, Feed { definition })
  }
}

// Runs one of the background steps that are waiting, and returns false if there are none.
pub fn World.run_job(edit self, edit rng: random.Rng) -> Bool {
  cells = @state.backlog.all_by(it => it.due.index).keys()
  rebuilds = @state.rebuilds.all().keys()
  searches = @state.searches.all().keys()
  jobs = cells.size
    + rebuilds.size
    + searches.size
    + if @state.endings_since is none { 0 } else { 1 }
  if jobs == 0 { return false }

  chosen = rng.below(jobs)
  if chosen < cells.size {
    background.work_on_backlog(edit @state, cells[chosen], @now(), @budget)
  } else if rebuilds.get(chosen - cells.size) is some(feed) {
    background.work_on_rebuild(edit @state, feed, @now(), @budget)
  } else if searches.get(chosen - cells.size - rebuilds.size) is some(id) {
    background.work_on_search(edit @state, id, @now(), @budget)
  } else {
    background.work_on_endings(edit @state, @now(), @budget)
  }

  true
}
