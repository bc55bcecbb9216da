// How much of the work one change does, and how much of the result is saved.

pub data Budget {
  effort: Int = 200_000,  // for one change (see effort.stet)
  batch: Int = 500,       // how many cells a change takes from the waiting work

  // Definitions can be built that double a timeline's length at each feed. Such a cell stays in the
  // backlog, where it's only a cost to those who read it.
  max_spans: Int = 64,

  // A change can't do just some of a cell's rivals, so a job may spend this much on one cell. A
  // cell that takes more stays in the backlog too.
  max_effort: Int = 4_000_000,

  // The most that's saved for one curator's feeds, counting each span and each cell in the backlog.
  // A feed that needs more is left to a later rebuild, so it too is only a cost to those who read
  // it.
  room_per_curator: Int = 1_000_000,
}

// A job's step has to change its row's time, even if it runs in the millisecond that it was due.
pub fn soon(clock: Moment) -> Moment { clock + 1ms }
