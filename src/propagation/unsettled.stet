// Tells a read which saved entries may be out of date, since there's work waiting for them.
import system
import ../names { FeedId }
import ../overlap { Finder }
import ../recipe { Recipe }
import ../release { ReleaseId }
import ../state { State }
import ../timeline { end_of_time }
import ./affected { cells_of }
import ./rebuilds { candidates }

// Whether every entry is settled.
pub fn is_idle(state: State) -> Bool {
  state.backlog.size() == 0
    and state.rebuilds.size() == 0
    and state.searches.size() == 0
    and state.endings_since is none
}

// Finds what's unsettled in each of the feeds that one read needs. Its cost goes by what those
// feeds draw on, and not by how much other work is waiting.
pub type Unsettled { withdrawn: Finder, searched: Finder }

pub fn Unsettled.new(state: State) -> Unsettled {
  Unsettled {
    withdrawn: Finder(state, :withdrawn_since(state.endings_since else end_of_time)),
    searched: Finder(state, :in_searches),
  }
}

// The releases whose entries in this feed, or whose rivals', may be out of date. Some may be listed
// twice.
pub fn Unsettled.in_feed(edit self, state: State, current: Recipe) -> List<ReleaseId> {
  feed = current.feed
  var cells = state.backlog.all().under(feed).keys()
  if state.endings_since is some(since) {
    FeedId { curator, name } = feed
    ended = state.picks.all_by(it => it.feed_and_end).from((curator, name, since))
    cells.append(ended.before((curator, name, end_of_time)).keys())
    addons = state.addon_picks.all_by(it => it.feed_and_end).from((curator, name, since))
    for row in addons.before((curator, name, end_of_time)) {
      cells.append(cells_of(state, row.key()))
    }
  }

  var waiting = cells.map(cell => copy cell.1) + @searched.drawn_on_by(state, current)
  if current.sources.has_newest { waiting.append(@withdrawn.drawn_on_by(state, current)) }
  rebuild = state.rebuilds.get(feed) else return waiting
  waiting + candidates(state, feed, rebuild.done, system.no_limit)
}
