// Passes changes through the network of definitions.
//
// Each cell's timeline is saved in `entries`, and is worked out again when something that it reads
// has changed. One change does a bounded amount of that, so that no network, however large, can
// hold it up. What's left is saved, and done in the background.
//
// So after every change, each entry is what its feed's definition makes of the entries that it
// reads, unless it's *unsettled*: not yet reached by its feed's rebuild, or with a rival (see
// recipe.stet) that's in the backlog, is being searched for, or was lately taken back or withdrawn.
// Read entries through view.stet, which allows for those.
//
// A withdrawal needs no room in the store. It ends the release in every feed at one moment and
// changes nothing earlier, so `listing.supply` just cuts off what's saved there. The older versions
// that take its place are left to the background, as a pick that's taken back is.
import ./network
import ./release { ReleaseId }
import ./state { Cell, State }
import ./timeline { end_of_time }
import ./propagation/affected { cells_of, retagged }
import ./propagation/budget { Budget }
import ./propagation/rebuilds { take_batch }
import ./propagation/settling { settle }

// Passes on whatever a change did to releases, their tags, picks and definitions. It runs at the
// end of every change, so no route has to remember it.
pub fn follow(before: State, edit after: State, clock: Moment, budget: Budget) {
  var cells = List<Cell>(), since = after.endings_since
  _ = after.picks.all_changes(before.picks, (cell, _, row) => {
    picked = row else return true  // A deleted feed is left to its rebuild.
    end = picked.end()
    if end == end_of_time { cells.push(cell) } else { since = min(since else end, end) }
    true
  })

  _ = after.addon_picks.all_changes(before.addon_picks, (key, _, row) => {
    end = (row else return true).end()
    if end == end_of_time {
      cells.append(cells_of(after, key))
    } else {
      since = min(since else end, end)
    }

    true
  })

  _ = after.releases.all_changes(before.releases, (id, was, row) => {
    if was is none and row is some(posted) {
      followers = after.feeds.all_with_key(it => it.reads_author, posted.author).keys()
      cells.append(followers.map(feed => (feed, id)))
      pickers = after.addon_picks.all_with_key(it => it.addon, posted.addon_id()).keys()
      cells.append(pickers.map(((feed, _)) => (feed, id)))
    }

    if row?.withdrawn_at is some(end) and network.any_has_term(after, :newest) {
      since = min(since else end, end)
    }

    true
  })

  var corrected = List<ReleaseId>()
  _ = after.corrections.all_changes(before.corrections, (id, _, _) => {
    corrected.push(id)
    true
  })

  for id in corrected { cells.append(retagged(edit after, id, clock, budget)) }

  // Taking something out has to work in a full store, so it adds no row, not even to the backlog.
  after.endings_since = since

  for feed in network.redefined(before, after) {
    cells.append(take_batch(edit after, feed, "", clock, budget))
  }

  settle(edit after, cells, :route, clock, budget)
}
