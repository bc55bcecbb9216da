// Counts work as it's done, so that a change can stop before it holds up the others. A unit of
// effort takes 10 to 30 ns.

// What it takes to look up, add or remove one of a table's rows or keys.
pub const lookup = 20

// Any cell reads its feed, its release, its corrections, its pick and its add-on's pick.
const lookups_for_any_cell = 5

// What it takes to read all that one cell depends on, if its definition has this many terms. Each
// term may name a feed, whose entry is one more row.
pub fn to_read_cell(terms: Int) -> Int { (lookups_for_any_cell + terms) * lookup }

pub data TooMuch {}

pub type Meter { pub readonly spent: Int = 0, limit: Int }

pub fn Meter.new(limit: Int) -> Meter { Meter { limit } }

// Call this before a step that may be long, so that it isn't begun if it wouldn't fit.
pub fn Meter.spend(edit self, effort: Int) {
  if effort > @limit - @spent { fail TooMuch {} }
  @spent += effort
}
