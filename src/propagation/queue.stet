// The cells that one change has yet to work out.
import ../names { FeedId }
import ../release { ReleaseId }
import ../state { Cell, State }
import ./tracking { are_rivals, is_tracked }

// Cells in the order that they were added. One that's already waiting isn't added again.
pub type Queue { order: Deque<Cell> = Deque(), pub readonly waiting: Set<Cell> = Set() }
  claim every cell in @waiting { @order.items().has(cell) }

pub fn Queue.new() -> Queue { Queue {} }

pub spec fn Queue.has_rival(self, state: State, feed: FeedId, id: ReleaseId) -> Bool {
  any rival: ReleaseId {
    are_rivals(state, feed, id, rival) and @waiting.has((feed, rival))
  }
}

pub spec fn Queue.covers(self, state: State, feed: FeedId, id: ReleaseId) -> Bool {
  is_tracked(state, feed, id) or @has_rival(state, feed, id)
}

pub spec fn Queue.has_the_rest(self, state: State) -> Bool {
  every feed: FeedId {
    every id: ReleaseId { @covers(state, feed, id) }
  }
}

pub fn Queue.add(edit self, cell: Cell) {
  claim every other: Cell {
    @waiting.has(other) == (other == cell or (old @waiting).has(other))
  }

  if @waiting.has(cell) { return }
  @waiting.add(cell)
  @order.push_back(cell)
}

pub fn Queue.add_each(edit self, feeds: [FeedId], release: ReleaseId) {
  claim every feed in feeds { @waiting.has((feed, release)) }
  claim every other: Cell {
    if (old @waiting).has(other) { @waiting.has(other) }
  }

  for feed in feeds { @add((feed, release)) }
}

pub fn Queue.next(edit self) -> Cell? {
  claim every other: Cell {
    if (old @waiting).has(other) {
      result is some(taken) and (other == taken or @waiting.has(other))
    }
  }

  loop {
    cell = try @order.pop_front()
    if @waiting.swap_remove(cell) { return cell }
  }
}

pub fn Queue.drop(edit self, cell: Cell) { _ = @waiting.swap_remove(cell) }
