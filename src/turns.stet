// Makes the routes' changes, and keeps the store's queue short.
//
// The store makes one change at a time, and anyone may have many accounts. So changes that can be
// costly wait here, where members take turns, and only a few go on to the store at once. Taking
// something out goes straight there, and so waits for just those few.
import error
import runtime
import server/http { Request, Response, SignedIn }
import server/saved_state { Edit }
import server/slots
import ./state { State, database }

// The longest that a change may hold the store, whatever anyone has built.
pub type Length =
  | instant  // It edits a row, and passes nothing on.
  | short    // It may leave work for every feed, which takes a fraction of a second.
  | long     // It may search for a loop or remove all of a curator's picks, which takes up to one.

// With fewer, ordinary changes would be slower, since those that wait for the disk share a sync.
const short_at_once = 8

// This leaves the changes that have begun time to end, before the library cuts them off.
const wait_at_shutdown = 3s

pub inline fn write(
  request: Request,
  caller: SignedIn<Text>,
  length: Length,
  change: Edit<State, Response>,
) -> Response {
  if length is :instant { return database.write(request, caller, change) }

  slots.run_when_free(length.name, () => at_once(length), forever, () => {
    database.write(request, caller, change)
  }) else fail error.unavailable("too many changes are waiting")
}

// It's none if those that are waiting should give up.
fn at_once(length: Length) -> Int? {
  if runtime.read(:since_sigterm_ms) is some(ms) and ms * 1ms > wait_at_shutdown { return none }
  if length is :short { short_at_once } else { 1 }
}
