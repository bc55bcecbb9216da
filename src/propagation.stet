// Passes changes through the network of definitions.
//
// Each cell's timeline is saved in `entries`, and is worked out again when something that it reads
// has changed. One change does a bounded amount of that, so that no network, however large, can
// hold it up. What's left is saved, and done in the background.
//
// So after every change, each entry is what its feed's definition makes of the entries that it
// reads, unless it's *unsettled*: not yet reached by its feed's rebuild, or with a rival (see
// recipe.stet) that's in the backlog, is being searched for, or was lately taken back or withdrawn.
// Read entries through view.stet, which allows for those.
//
// A withdrawal needs no room in the store. It ends the release in every feed at one moment and
// changes nothing earlier, so `listing.supply` just cuts off what's saved there. The older versions
// that take its place are left to the background, as a pick that's taken back is.
//
// This file tells what a change did. In propagation/, affected.stet finds the cells that concerns,
// settling.stet puts them right or leaves them for later, background.stet does what was left, and
// unsettled.stet tells reads about it meanwhile. tracking.stet states that no work is lost.
import ./network
import ./release { ReleaseId }
import ./state { Cell, State }
import ./timeline { end_of_time }
import ./propagation/affected { cells_of, reached_by_post, retagged }
import ./propagation/budget { Budget }
import ./propagation/rebuilds { from_the_start, take_batch }
import ./propagation/settling { settle }

// Passes on whatever a change did to releases, their tags, picks and definitions. It runs at the
// end of every change, so no route has to remember it.
pub fn follow(before: State, edit after: State, clock: Moment, budget: Budget) {
  var effects = Effects { endings_since: after.endings_since }
  effects.add_picks(before, after)
  effects.add_addon_picks(before, after)
  effects.add_releases(before, after)

  var cells = take effects.cells
  for id in corrected(before, after) { cells.append(retagged(edit after, id, clock, budget)) }
  for feed in network.redefined(before, after) {
    cells.append(take_batch(edit after, feed, from_the_start, clock, budget))
  }

  after.endings_since = effects.endings_since
  settle(edit after, cells, :route, clock, budget)
}

// The cells that a change has put out of date, and the earliest ending that's yet to be passed on.
type Effects { cells: List<Cell> = [], endings_since: Moment? }

// Taking something out has to work in a full store, so it adds no row, not even to the backlog.
fn Effects.add_ending(edit self, end: Moment) { @endings_since = min(@endings_since else end, end) }

fn Effects.add_picks(edit self, before: State, after: State) {
  _ = after.picks.all_changes(before.picks, (cell, _, row) => {
    end = (row else return true).end()  // A deleted feed is left to its rebuild.
    if end == end_of_time { @cells.push(cell) } else { @add_ending(end) }
    true
  })
}

fn Effects.add_addon_picks(edit self, before: State, after: State) {
  _ = after.addon_picks.all_changes(before.addon_picks, (key, _, row) => {
    end = (row else return true).end()
    if end == end_of_time { @cells.append(cells_of(after, key)) } else { @add_ending(end) }
    true
  })
}

// A withdrawal only has to be passed on where an older version may take the release's place.
fn Effects.add_releases(edit self, before: State, after: State) {
  _ = after.releases.all_changes(before.releases, (id, was, row) => {
    if was is none and row is some(posted) { @cells.append(reached_by_post(after, id, posted)) }
    if row?.withdrawn_at is some(end) and network.any_has_term(after, :newest) { @add_ending(end) }
    true
  })
}

// The releases whose tags a change corrected.
fn corrected(before: State, after: State) -> List<ReleaseId> {
  var found = List<ReleaseId>()
  _ = after.corrections.all_changes(before.corrections, (id, _, _) => {
    found.push(id)
    true
  })

  found
}
