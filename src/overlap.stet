// Finds which of some pending releases a feed draws on.
//
// Strangers can make any number of releases pending, and a feed's sources may be large too. So for
// each source it goes through whichever side is smaller, and only once, however many feeds name it.
import ./names { AddonId, FeedId, Name }
import ./recipe { Recipe }
import ./release { ReleaseId }
import ./state { State }
import ./timeline { end_of_time }

// Releases whose change hasn't yet been passed on to the feeds that draw on them.
pub type Pending = withdrawn_since(Moment) | in_searches

fn Pending.count(self, state: State) -> Int {
  match self {
    :withdrawn_since(since) =>
      state.releases.all_by(it => it.end).from(since).before(end_of_time).count()
    :in_searches => state.searches.size()
  }
}

fn Pending.list(self, state: State) -> List<ReleaseId> {
  match self {
    :withdrawn_since(since) =>
      state.releases.all_by(it => it.end).from(since).before(end_of_time).keys()
    :in_searches => state.searches.all().keys()
  }
}

fn Pending.has(self, state: State, id: ReleaseId) -> Bool {
  match self {
    :withdrawn_since(since) =>
      state.releases.read(id, release => release.withdrawn_at) is some(some(end)) and end >= since
    :in_searches => state.searches.has(id)
  }
}

// One of the ways in which a feed draws on releases, as in `Recipe.draws_on`.
type Source = author(Name) | addon(AddonId) | picks(FeedId) | entries(FeedId)

fn Source.count(self, state: State) -> Int {
  match self {
    :author(name) => state.releases.count_by(it => it.author, name)
    :addon(addon) => state.count_releases(addon)
    :picks(feed) => state.picks.count_under(feed)
    :entries(feed) => state.entries.count_under(feed)
  }
}

fn Source.list(self, state: State) -> List<ReleaseId> {
  match self {
    :author(name) => state.releases.all_with_key(it => it.author, name).keys()
    :addon(addon) => state.releases_of(addon)
    :picks(feed) => state.picks.all().under(feed).map(row => row.key().1)
    :entries(feed) => state.entries.all().under(feed).map(row => row.key().1)
  }
}

fn Source.has(self, state: State, id: ReleaseId) -> Bool {
  match self {
    :author(name) => state.addon_of(id).author == name
    :addon(addon) => state.addon_of(id) == addon
    :picks(feed) => state.picks.has((feed, id))
    :entries(feed) => state.entries.has((feed, id))
  }
}

// It's for one read, and has to be given the same state throughout.
pub type Finder { pending: Pending, count: Int, found: Map<Source, List<ReleaseId>> = Map() }

pub fn Finder.new(state: State, pending: Pending) -> Finder {
  Finder { count: pending.count(state), pending }
}

// The pending releases that this feed draws on. Some may be listed twice.
pub fn Finder.drawn_on_by(edit self, state: State, current: Recipe) -> List<ReleaseId> {
  if @count == 0 { return [] }

  var found = @in_source(state, :picks(current.feed))
  for name in current.sources.authors { found.append(@in_source(state, :author(name))) }
  for input in current.sources.feeds { found.append(@in_source(state, :entries(input))) }
  if state.addon_picks.count_under(current.feed) > @count {
    return found
      + @pending.list(state).filter(id => state.addon_picks.has((current.feed, state.addon_of(id))))
  }

  for (_, addon) in state.addon_picks.all().under(current.feed).keys() {
    found.append(@in_source(state, :addon(addon)))
  }

  found
}

fn Finder.in_source(edit self, state: State, source: Source) -> List<ReleaseId> {
  if @found.get(source) is some(known) { return copy known }

  found = if source.count(state) <= @count {
    source.list(state).filter(id => @pending.has(state, id))
  } else {
    @pending.list(state).filter(id => source.has(state, id))
  }

  @found[source] = found
  found
}
