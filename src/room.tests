import ./state { Waiting }
import ./timeline

test "a curator has all of their room, whatever others have used" {
  var state = State {}
  for curator in ["an", "ann", "ann-", "anna"] {
    for name in ["-", "a", "z".repeat(40)] {
      feed = FeedId { curator, name }
      state.entries.put((feed, "r1"), timeline.starting(Moment.epoch()))
      state.backlog.put((feed, "r2"), Waiting { due: none })
    }
  }

  var room = Room(10)
  expect room.reserve(state, "ann", 3) and not room.reserve(state, "ann", 2)
  expect room.reserve(state, "ann", 1) and room.reserve(state, "anna", 4)

  // An entry that doesn't grow always fits.
  var less = Room(2)
  expect less.reserve(state, "ann", each(0, -1))
}
