// Counts work as it's done, so that a change can stop before it holds up the others. A unit of
// effort takes 10 to 30 ns.

// What it takes to look up, add or remove one of a table's rows or keys.
pub const lookup = 20

pub data TooMuch {}

pub type Meter { pub readonly spent: Int = 0, limit: Int }

pub fn Meter.new(limit: Int) -> Meter { Meter { limit } }

// Call this before a step that may be long, so that it isn't begun if it wouldn't fit.
pub fn Meter.spend(edit self, effort: Int) {
  if effort > @limit - @spent { fail TooMuch {} }
  @spent += effort
}
