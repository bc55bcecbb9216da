// What the tests of several modules share.
import runtime

pub fn day(number: Int) -> Moment { Moment.epoch() + number * 24h }

// How many steps the test has taken so far, which is the same on any machine.
pub fn steps() -> Int { runtime.read(:test_steps) else panic("this is a test") }
