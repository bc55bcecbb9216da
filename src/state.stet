// The stored data, and the rules that every change to it has to pass.
import server/saved_state { Tx }
import server/store { InMemory, Index, Table, Unsaved }
import ./cursor
import ./definition { Definition, TermKind }
import ./headroom { Shortage }
import ./names { AddonId, FeedId, Name }
import ./network
import ./propagation
import ./propagation/budget { Budget }
import ./release { Release, ReleaseId, Version }
import ./service_clock { Reading }
import ./tags { Correction, Corrections }
import ./timeline { Timeline, end_of_time }

pub data MemberIndexes { name: Index<Name> }

pub MemberIndexes is store.Indexes<Text, Name> {
  fn add_keys(edit self, _id: Text, name: Name) { @name.add_unique(name) }
}

pub data ReleaseIndexes {
  author: Index<Name>,
  version: Index<(Name, Name, Version)>,
  end: Index<Moment>,  // when it was withdrawn
}

pub ReleaseIndexes is store.Indexes<ReleaseId, Release> {
  fn add_keys(edit self, _id: ReleaseId, release: Release) {
    @author.add(release.author)
    @version.add_unique((release.author, release.addon, release.version))
    if release.withdrawn_at is not none or release.holds_room {
      @end.add(release.withdrawn_at else end_of_time)
    }
  }
}

pub type Description = Text where it.size <= 500

pub data Feed { description: Description = "", definition: Definition }

// The readers of a feed or of an author are the feeds whose definitions name them.
pub data FeedIndexes {
  curator: Index<Name>,
  reads_feed: Index<FeedId>,
  reads_author: Index<Name>,
  has_term: Index<Text>,  // by a TermKind's name, since a variant can't be a key
}

pub FeedIndexes is store.Indexes<FeedId, Feed> {
  fn add_keys(edit self, id: FeedId, feed: Feed) {
    claim every key: Name {
      @curator.has(key) == ((old @curator).has(key) or key == id.curator)
    }

    claim every key: FeedId {
      @reads_feed.has(key) == ((old @reads_feed).has(key) or feed.definition.mentions(:feed(key)))
    }

    claim every key: Name {
      @reads_author.has(key)
        == ((old @reads_author).has(key) or feed.definition.mentions(:author(key)))
    }

    claim every key: Text {
      @has_term.has(key)
        == ((old @has_term).has(key)
          or (key == TermKind.newest.name and feed.definition.has_newest())
          or (key == TermKind.tagged.name and feed.definition.has_tagged()))
    }

    @curator.add(id.curator)
    sources = feed.definition.sources()
    if sources.has_newest { @has_term.add(TermKind.newest.name) }
    if sources.has_tagged { @has_term.add(TermKind.tagged.name) }
    for done, input in sources.feeds {
      invariant every key: FeedId {
        @reads_feed.has(key) == ((old @reads_feed).has(key) or sources.feeds[..done].has(key))
      }

      @reads_feed.add(input)
    }

    for done, name in sources.authors {
      invariant every key: Name {
        @reads_author.has(key) == ((old @reads_author).has(key) or sources.authors[..done].has(key))
      }

      @reads_author.add(name)
    }
  }
}

// One release in one feed.
pub type Cell = (FeedId, ReleaseId)

// A pick that hasn't ended has these keys too, so that taking it back needs no more room.
pub data PickIndexes { end: Index<Moment>, feed_and_end: Index<(Name, Name, Moment)> }

pub PickIndexes is store.Indexes<Cell, Timeline> {
  fn add_keys(edit self, cell: Cell, picked: Timeline) {
    @end.add(picked.end())
    @feed_and_end.add((cell.0.curator, cell.0.name, picked.end()))
  }
}

pub data AddonPickIndexes {
  addon: Index<AddonId>,
  end: Index<Moment>,
  feed_and_end: Index<(Name, Name, Moment)>,
}

pub AddonPickIndexes is store.Indexes<(FeedId, AddonId), Timeline> {
  fn add_keys(edit self, key: (FeedId, AddonId), picked: Timeline) {
    (feed, addon) = key
    @addon.add(addon)
    @end.add(picked.end())
    @feed_and_end.add((feed.curator, feed.name, picked.end()))
  }
}

pub data Subscription {}

pub data EntryIndexes { arrival: Index<(FeedId, Moment, ReleaseId)> }

pub EntryIndexes is store.Indexes<Cell, Timeline> {
  fn add_keys(edit self, cell: Cell, entry: Timeline) {
    (feed, release) = cell
    for span in entry.spans { @arrival.add((feed, span.from, release)) }
  }
}

// A cell whose entry may be out of date, as may its rivals'. It has no time if it's too much to
// save.
pub data Waiting { due: Moment? }
pub data BacklogIndexes { due: store.Due }

pub BacklogIndexes is store.Indexes<Cell, Waiting> {
  fn add_keys(edit self, _cell: Cell, waiting: Waiting) { @due.add(waiting.due) }
}

// A feed whose definition has changed, or that there was no room to save. Its entries after `done`
// may be out of date.
pub data Rebuild { done: ReleaseId, due: Moment }
pub data RebuildIndexes { due: store.Due }

pub RebuildIndexes is store.Indexes<FeedId, Rebuild> {
  fn add_keys(edit self, _id: FeedId, rebuild: Rebuild) { @due.add(rebuild.due) }
}

// A release that was corrected or withdrawn when there were too many feeds to look into at once. In
// those after `done` that draw on it, its entries and its rivals' may be out of date.
pub data Search { done: FeedId?, due: Moment }
pub data SearchIndexes { due: store.Due }

pub SearchIndexes is store.Indexes<ReleaseId, Search> {
  fn add_keys(edit self, _id: ReleaseId, search: Search) { @due.add(search.due) }
}

pub type State {
  // Each member's name, by the id that they sign in as.
  pub members: Table<Text, Name, InMemory, MemberIndexes> = Table(),
  pub releases: Table<ReleaseId, Release, InMemory, ReleaseIndexes> = Table(),
  // These are apart from the releases, so that only `tagged` terms pay for reading them.
  pub corrections: Table<ReleaseId, Corrections> = Table(),
  pub feeds: Table<FeedId, Feed, InMemory, FeedIndexes> = Table(),
  // A pick that has ended is kept, since a delay further on may depend on when it did.
  pub picks: Table<Cell, Timeline, InMemory, PickIndexes> = Table(),
  pub addon_picks: Table<(FeedId, AddonId), Timeline, InMemory, AddonPickIndexes> = Table(),

  // By member id and feed. One outlasts its feed, so deleting a feed edits nobody else's rows.
  pub subscriptions: Table<(Text, FeedId), Subscription> = Table(),

  // These five follow from the others, and only propagation.stet and propagation/ edit them.
  pub entries: Table<Cell, Timeline, InMemory, EntryIndexes> = Table(),
  pub backlog: Table<Cell, Waiting, InMemory, BacklogIndexes> = Table(),
  pub rebuilds: Table<FeedId, Rebuild, InMemory, RebuildIndexes> = Table(),
  pub searches: Table<ReleaseId, Search, InMemory, SearchIndexes> = Table(),
  // An *ending* is a pick that's taken back, or a withdrawal that may let an older version in.
  // Those at this time or later may not have been passed on yet.
  pub endings_since: Moment? = none,

  // How many definitions have been made, and the number of each feed's, which cursor.stet keeps.
  // One that an older build saved has none.
  pub definitions_made: Int = 0,
  pub defined: Table<FeedId, Int> = Table(),

  pub last_change: Moment = Moment.epoch(),

  // What the process is running short of, which only headroom.stet edits.
  pub shortages: Table<Text, Shortage, Unsaved> = Table(),
}

pub State is store.Tables { endings_since as "taken_back_since" }

pub const database = saved_state.Database<State>.new()

// The time to read feeds at. It's never before a saved change, so setting the machine's clock back
// can't undo a withdrawal, even across a restart.
pub fn State.now(self, clock: Reading) -> Moment { max(clock.time, @last_change) }

// Returns the time at which this change takes effect, and keeps later reads from being before it.
// No two changes share a time, or the second would erase the break that the first had made.
pub fn State.date_change(edit self, tx: Tx, clock: Reading) -> Moment {
  claim result == @last_change and result >= clock.time
  claim if timeline.is_in_time(old @last_change) { result > old @last_change }

  @last_change = max(max(clock.time, tx.now), @last_change + 1us)
  @last_change
}

pub spec fn State.is_withdrawn_by(self, id: ReleaseId, time: Moment) -> Bool {
  @releases.row(id) is some(release) and release.is_withdrawn_by(time)
}

pub spec fn State.share_an_addon(self, first: ReleaseId, second: ReleaseId) -> Bool {
  @releases.row(first) is some(one)
    and @releases.row(second) is some(other)
    and one.addon_id() == other.addon_id()
}

// Calls `f` on a release that's known to exist, without copying it.
pub inline fn State.read_release<T: Owned>(self, id: ReleaseId, f: fn(Release) -> T) -> T {
  @releases.read(id, f) else panic("a release is never removed")
}

pub fn State.addon_of(self, id: ReleaseId) -> AddonId {
  claim @releases.row(id) is some(release) and result == release.addon_id()

  @read_release(id, release => release.addon_id())
}

pub fn State.corrections_of(self, id: ReleaseId) -> Corrections { @corrections.get(id) else [] }

// This may be out of date, and goes on past a withdrawal, so routes read entries through view.stet.
pub fn State.saved_entry(self, cell: Cell) -> Timeline { @entries.get(cell) else timeline.empty() }

// All of an add-on's releases, including those that are withdrawn.
pub fn State.releases_of(self, addon: AddonId) -> List<ReleaseId> {
  claim every id: ReleaseId {
    result.has(id) == (@releases.row(id) is some(release) and release.addon_id() == addon)
  }

  @releases.all_by(it => it.version).under((addon.author, addon.name)).keys()
}

pub fn State.count_releases(self, addon: AddonId) -> Int {
  @releases.all_by(it => it.version).under((addon.author, addon.name)).count()
}

// The name of the member that a signed-in route's change is for.
pub fn State.writer(self, tx: Tx) -> Name {
  @members.get(tx.user_id) else panic("every member was given a name as they signed up")
}

// Whether a change added one correction if it gave this release other tags, and otherwise none.
fn is_recorded(before: State, after: State, id: ReleaseId) -> Bool {
  (earlier, later) = (before.corrections_of(id), after.corrections_of(id))
  replaced = before.releases.get(id)?.tags else return later == earlier
  if after.releases.get(id)?.tags == replaced { return later == earlier }
  later == earlier + [Correction { replaced, at: after.last_change }]
}

pub State is saved_state.Stored {
  keeps_members = true

  fn add_to_change(before: State, edit after: State, edit tx: Tx) {
    after.last_change = max(after.last_change, tx.now)
    cursor.number_definitions(before, edit after)

    // Passing a change on takes memory too, so one that adds data itself is refused first.
    headroom.check(before, after)
    propagation.follow(before, edit after, tx.now, Budget {})
    headroom.check(before, after)
  }

  fn rules(before: State, after: State, edit tx: Tx) {
    // A new table won't compile until it's listed here. Give it a rule, or write `name: _`.
    State {
      members,
      releases,
      corrections,
      feeds,
      picks,
      addon_picks,
      subscriptions,
      entries: _,
      backlog: _,
      rebuilds: _,
      searches: _,
      endings_since: _,
      definitions_made: _,
      defined: _,
      last_change,
      shortages: _,
    } = after

    writer = before.members.get(tx.user_id)

    // Definitions refer to people by name, so whoever took over a name would take over its readers.
    names_are_fixed =
      members.all_changes(before.members, (id, was, _) => was is none and id == tx.user_id)
    kept_names_are_fixed = tx.keeps_rule("a member chooses their own name, once", names_are_fixed)
    proved require kept_names_are_fixed

    only_author = releases.all_changes(before.releases, (_, _, row) => {
      row is some(release) and writer == release.author
    })

    kept_only_author = tx.keeps_rule("only its author posts or changes a release", only_author)
    proved require kept_only_author

    // Curators vouch for a release as it was when they picked it, apart from its tags.
    rest_is_fixed = releases.all_changes(before.releases, (_, was, row) => match (was, row) {
      (none, _) => true
      (some(_), none) => false
      (some(earlier), some(later)) => earlier
        == Release { ..later, tags: earlier.tags, withdrawn_at: none }
    })

    kept_rest_is_fixed =
      tx.keeps_rule("only a release's tags change, until it's withdrawn for good", rest_is_fixed)
    proved require kept_rest_is_fixed

    // Feeds follow the corrections, and the limit counts them.
    recorded = releases.all_changes(before.releases, (id, _, _) => is_recorded(before, after, id))
      and corrections.all_changes(before.corrections, (id, _, _) => is_recorded(before, after, id))
    kept_recorded = tx.keeps_rule("each change of tags is recorded once, as it's made", recorded)
    proved require kept_recorded

    at_once = releases.all_changes(before.releases, (_, _, row) => {
      (row?.withdrawn_at else last_change) <= last_change
    })

    kept_at_once = tx.keeps_rule("a withdrawal takes effect at once", at_once)
    proved require kept_at_once

    only_curator = feeds.all_changes(before.feeds, (id, _, _) => writer == id.curator)
    kept_only_curator = tx.keeps_rule("only its curator changes a feed", only_curator)
    proved require kept_only_curator

    // A new loop has to pass through a feed that changed.
    no_loop = feeds.all_changes(before.feeds, (id, _, _) => network.find_loop(after, id) is none)
    tx.guard_rule("no feed depends on itself", no_loop)
    if not tx.skips_proof {
      proved require if network.has_no_loop(before) { network.has_no_loop(after) }
    }

    inputs_exist = feeds.all_changes(before.feeds, (id, _, row) => match row {
      some(feed) => feed.definition.sources().feeds.all(input => feeds.has(input))
      none => feeds.count_by(it => it.reads_feed, id) == 0
    })

    tx.guard_rule("every feed that a definition names exists", inputs_exist)

    only_own_picks = picks.all_changes(before.picks, ((feed, _), _, _) => writer == feed.curator)
      and addon_picks.all_changes(before.addon_picks, ((feed, _), _, _) => writer == feed.curator)
    kept_only_own_picks = tx.keeps_rule("only its curator picks for a feed", only_own_picks)
    proved require kept_only_own_picks

    only_subscriber =
      subscriptions.all_changes(before.subscriptions, ((member, _), _, _) => member == tx.user_id)
    kept_only_subscriber =
      tx.keeps_rule("only its subscriber changes a subscription", only_subscriber)
    proved require kept_only_subscriber

    kept_time_goes_on = tx.keeps_rule("time never goes back", last_change >= before.last_change)
    proved require kept_time_goes_on
  }
}
