// Says where a list's next page begins, and whether the list is still in the same order.
//
// A release keeps its place for as long as it stays, since posts, picks, corrections and
// withdrawals leave the past alone. But the past is worked out anew when a definition changes, or
// the feeds in the list do, and a release may then move to the other side of a cursor.
import codec
import error
import sha256
import ./listing { Position }
import ./names { FeedId }
import ./network
import ./state { State }

// One from an older build has no basis.
pub type Cursor { pub readonly position: Position, basis: Basis? }

// What a page was made from: a digest of its feeds' ids, and `State.definitions_made`.
data Basis { feeds: Text, definitions_made: Int }

pub fn Cursor.new(state: State, feeds: [FeedId], position: Position) -> Cursor {
  Cursor {
    position,
    basis: Basis { feeds: digest(feeds), definitions_made: state.definitions_made },
  }
}

pub Cursor is Shown {
  fn text(self) -> Text {
    basis = @basis else return "{@position}"
    "{@position}_{basis.definitions_made}_{basis.feeds}"
  }
}

pub Cursor is FromText {
  misfit = "must be an earlier page's next"

  fn read(text: Str) -> Cursor? {
    (place, rest) = text.cut('_')
    position = try Position.read(place)
    (made, feeds) = (rest else return Cursor { position, basis: none }).cut('_')
    Cursor { position, basis: Basis { feeds: try feeds, definitions_made: try made.to_int() } }
  }
}

fn digest(feeds: [FeedId]) -> Text {
  codec.hex(sha256.sha256(feeds.map(feed => "{feed}").join(" "))[..12])
}

// Fails with 409 unless it's from a page of just these feeds.
pub fn Cursor.check_feeds(self, feeds: [FeedId]) {
  if @basis?.feeds != digest(feeds) { fail stale() }
}

// Fails with 409 if one of these feeds, or any that they depend on, has been defined since its
// page.
pub fn Cursor.check_definitions(self, state: State, feeds: [FeedId]) {
  made = @basis?.definitions_made else fail stale()
  if made == state.definitions_made { return }

  if network.upstream(state, feeds)
      .any(feed => state.defined.get(feed) is some(number) and number > made) {
    fail stale()
  }
}

fn stale() -> error.Error {
  error.conflict(
    "this list's feeds have changed, so start again from its first page",
    code: "stale",
  )
}

// Numbers the definitions that a change made. It runs at the end of every change.
pub fn number_definitions(before: State, edit after: State) {
  for feed in network.redefined(before, after) {
    if after.feeds.has(feed) {
      after.definitions_made += 1
      after.defined.put(feed, after.definitions_made)
    } else {
      after.defined.remove(feed)
    }
  }
}
