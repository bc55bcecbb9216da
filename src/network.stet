// Which feeds depend on which. Nothing here is recursive, since a chain of feeds may be any length.
import graph
import ./names { FeedId }
import ./state { State }

// The feeds that this one's definition names. There are none if there's no such feed.
pub fn inputs(state: State, id: FeedId) -> List<FeedId> {
  state.feeds.read(id, feed => feed.definition.sources().feeds) else []
}

// The feeds whose definitions name this one.
pub fn readers(state: State, id: FeedId) -> List<FeedId> {
  state.feeds.all_with_key(it => it.reads_feed, id).keys()
}

// These feeds and all that they depend on, each after the feeds that it reads.
pub fn upstream(state: State, feeds: [FeedId]) -> List<FeedId> {
  var edges = List<(FeedId, FeedId)>()
  _ = graph.reachable(feeds, feed => {
    found = inputs(state, feed)
    for input in found { edges.push((feed, input)) }
    found
  })

  :sorted(order) = graph.dependency_order(feeds, edges) else panic("no feed depends on itself")
  order
}

// A feed that nothing reads is in no loop, so making a new one needs no search.
fn has_readers(state: State, id: FeedId) -> Bool {
  state.feeds.count_by(it => it.reads_feed, id) > 0
}

pub fn depends_on_itself(state: State, id: FeedId) -> Bool {
  has_readers(state, id) and graph.reachable(inputs(state, id), feed => inputs(state, feed)).has(id)
}

// Returns a shortest loop through this feed, if there is one. It begins and ends with the feed, and
// each feed in it reads the next.
pub fn find_loop(state: State, id: FeedId) -> List<FeedId>? {
  if not has_readers(state, id) { return none }

  var read_by = Map<FeedId, FeedId>(), queue = Deque<FeedId>()
  queue.push_back(id)
  while not read_by.has(id) {
    reader = try queue.pop_front()
    for input in inputs(state, reader) {
      if read_by.has(input) { continue }
      read_by[input] = reader
      queue.push_back(input)
    }
  }

  var path: List<FeedId> = [id]
  loop {
    reader = read_by[path[path.size - 1]]
    path.push(reader)
    if reader == id { return path.reversed() }
  }
}
