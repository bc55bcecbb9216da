// Limits what's saved for one curator's feeds. That grows as feeds times releases times stays, so
// no quota on what a member sends would keep them from filling the store.
import ./names { FeedId, Name }
import ./state { State }

// It's for one change. What that change frees may not count until the next.
pub type Room { limit: Int, used: Map<Name, Int> = Map() }

pub fn Room.new(limit: Int) -> Room { Room { limit } }

// Sets aside room for this many more spans or waiting cells, or returns false if there isn't
// enough.
pub fn Room.reserve(edit self, state: State, curator: Name, more: Int) -> Bool {
  if more <= 0 { return true }

  // Counting visits each row that the change has edited, so it's only done once.
  edit used = @used.get_or_insert_by(curator, () => used_by(state, curator))
  if used + more > @limit { return false }
  used += more
  true
}

// This goes by a range of ids, so as to count a deleted feed's entries until they're cleared.
fn used_by(state: State, curator: Name) -> Int {
  (first, last) = (FeedId { curator, name: names.first }, FeedId { curator, name: names.last })
  spans = state.entries.all_by(it => it.arrival).from(first).through(last).count()
  spans + state.backlog.all().from(first).through(last).count()
}
