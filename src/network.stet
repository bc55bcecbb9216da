// Which feeds depend on which. Nothing here is recursive, since a chain of feeds may be any length.
import graph
import ./definition { TermKind }
import ./names { FeedId }
import ./state { State }

// Whether there's a feed `reader`, and its definition names `input`.
pub spec fn reads(state: State, reader: FeedId, input: FeedId) -> Bool {
  state.feeds.row(reader) is some(feed) and feed.definition.mentions(:feed(input))
}

// Each feed reads the next.
pub spec fn is_path(state: State, path: [FeedId]) -> Bool {
  every i in 1..path.size { reads(state, path[i - 1], path[i]) }
}

pub spec fn is_loop(state: State, path: [FeedId]) -> Bool {
  path.size >= 2 and path[0] == path[path.size - 1] and is_path(state, path)
}

// Any list of feeds, however long.
pub spec data Trail { feeds: List<FeedId> }

pub spec fn is_in_no_loop(state: State, id: FeedId) -> Bool {
  every trail: Trail { not (is_loop(state, trail.feeds) and trail.feeds.has(id)) }
}

pub spec fn has_no_loop(state: State) -> Bool {
  every trail: Trail { not is_loop(state, trail.feeds) }
}

// These feeds read none but each other.
pub spec fn is_closed(state: State, feeds: [FeedId]) -> Bool {
  every reader in feeds {
    every input: FeedId {
      if reads(state, reader, input) { feeds.has(input) }
    }
  }
}

// The feeds that this one's definition names. There are none if there's no such feed.
pub fn inputs(state: State, id: FeedId) -> List<FeedId> {
  claim every input: FeedId { result.has(input) == reads(state, id, input) }

  state.feeds.read(id, feed => feed.definition.sources().feeds) else []
}

// The feeds whose definitions name this one.
pub fn readers(state: State, id: FeedId) -> List<FeedId> {
  claim every reader: FeedId { result.has(reader) == reads(state, reader, id) }

  state.feeds.all_with_key(it => it.reads_feed, id).keys()
}

pub spec fn has_term(state: State, id: FeedId, kind: TermKind) -> Bool {
  state.feeds.row(id) is some(feed) and feed.definition.mentions(:term(kind))
}

// The feeds whose definitions have this kind of term.
pub fn with_term(state: State, kind: TermKind) -> List<FeedId> {
  claim every id: FeedId { result.has(id) == has_term(state, id, kind) }

  state.feeds.all_with_key(it => it.has_term, kind.name).keys()
}

pub fn any_has_term(state: State, kind: TermKind) -> Bool {
  state.feeds.count_by(it => it.has_term, kind.name) > 0
}

// The feeds that a change made, deleted or gave another definition.
pub fn redefined(before: State, after: State) -> List<FeedId> {
  var found = List<FeedId>()
  _ = after.feeds.all_changes(before.feeds, (id, was, row) => {
    if was?.definition != row?.definition { found.push(id) }
    true
  })

  found
}

// These feeds and all that they depend on, each after the feeds that it reads.
pub fn upstream(state: State, feeds: [FeedId]) -> List<FeedId> {
  var edges = List<(FeedId, FeedId)>()
  _ = graph.reachable(feeds, feed => {
    found = inputs(state, feed)
    for input in found { edges.push((feed, input)) }
    found
  })

  :sorted(order) = graph.dependency_order(feeds, edges) else panic("no feed depends on itself")
  order
}

// A feed that nothing reads is in no loop, so making a new one needs no search.
fn has_readers(state: State, id: FeedId) -> Bool {
  claim every reader: FeedId {
    if reads(state, reader, id) { result }
  }

  state.feeds.count_by(it => it.reads_feed, id) > 0
}

// Returns a shortest loop through this feed, if there is one.
pub fn find_loop(state: State, id: FeedId) -> List<FeedId>? {
  claim if result is some(path) { is_loop(state, path) and path[0] == id }
  claim if result is none { is_in_no_loop(state, id) }

  if not has_readers(state, id) {
    // In a loop, the feed before this one would read it.
    proof unread_is_in_no_loop(state, id)
    return none
  }

  var read_by = Map<FeedId, FeedId>(), queue: List<FeedId> = [id], done: Size = 0
  while not read_by.has(id) {
    invariant done <= queue.size and queue.size >= 1 and queue[0] == id
    invariant every input, reader in read_by { reads(state, reader, input) and queue.has(input) }
    invariant every i in 0..done {
      every input: FeedId {
        if reads(state, queue[i], input) { read_by.has(input) }
      }
    }

    if done == queue.size {
      proof search_rules_out_loops(state, id, queue)
      return none
    }

    reader = copy queue[done]
    found = inputs(state, reader)
    spec queued = queue
    for at, input in found {
      invariant every known, by in read_by { reads(state, by, known) and queue.has(known) }
      invariant every i in 0..at { read_by.has(found[i]) }
      invariant every i in 0..done {
        every known: FeedId {
          if reads(state, queued[i], known) { read_by.has(known) }
        }
      }

      if read_by.has(input) { continue }
      read_by[input] = reader
      queue.push(input)
    }

    done += 1
  }

  trace_back(state, id, read_by)
}

// Follows the readers that a search found, from this feed until it comes round again.
fn trace_back(_state: State, id: FeedId, read_by: Map<FeedId, FeedId>) -> List<FeedId> {
  proved require every input, reader in read_by { reads(_state, reader, input) }
  claim is_loop(_state, result) and result[0] == id

  var path: List<FeedId> = [id]
  loop {
    invariant every i in 1..path.size { reads(_state, path[i], path[i - 1]) }

    reader = read_by[path[path.size - 1]]
    path.push(reader)
    if reader == id { return path.reversed() }
  }
}

pub proof fn new_state_has_no_loop() { claim has_no_loop(State {}) }

pub proof fn new_loop_has_a_changed_feed(before: State, after: State) {
  claim if has_no_loop(before) and every id: FeedId {
    after.feeds.row(id) == before.feeds.row(id) or is_in_no_loop(after, id)
  } {
    has_no_loop(after)
  }
}

proof fn unread_is_in_no_loop(state: State, id: FeedId) {
  require every reader: FeedId { not reads(state, reader, id) }
  claim is_in_no_loop(state, id)
}

// A loop through the feed could never leave those that were searched, and none of them reads it.
proof fn search_rules_out_loops(state: State, id: FeedId, searched: [FeedId]) {
  require is_closed(state, searched) and searched.has(id)
  require every reader in searched { not reads(state, reader, id) }
  claim is_in_no_loop(state, id)

  prove every trail: Trail {
    if is_loop(state, trail.feeds) { not trail.feeds.has(id) }
  } by {
    if trail.feeds.find(id) is some(at) {
      path_stays_in(state, trail.feeds, searched, at)
      path_stays_in(state, trail.feeds, searched, 0)
    }
  }
}

proof fn path_stays_in(state: State, path: [FeedId], closed: [FeedId], from: Int) {
  require is_path(state, path) and is_closed(state, closed)
  require 0 <= from < path.size and closed.has(path[from])
  decreases path.size - from
  claim every i in from..path.size { closed.has(path[i]) }

  if from + 1 < path.size { path_stays_in(state, path, closed, from + 1) }
}
