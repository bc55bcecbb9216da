import random
import ./model

fn rank_of(version: Version, minute: Int) -> Rank { of(version, Moment.epoch() + minute * 1m) }

// From the oldest to the newest. The versions in one row tie.
const ladder: List<List<Version>> = [
  ["0-rc", "v0.0-1"],
  ["nightly", "0", "0.0", "v", "-1", "v-1", ".5", "vv1", "nightly-2", "r12"],
  ["0.0.1"],
  ["1-rc2", "V1.0-rc10"],
  ["1", "01", "v1.0.0", "1.", "1..2", "1.-rc", "1a.2", "1+a-b", "1_2", "1.x-2"],
  ["1.0.0.0.1"],
  ["1.9"],
  ["1.9.5"],
  ["1.10", "1.010"],
  ["v2.0-rc1", "2.0.0-rc2"],
  ["2.0", "2.0.0+fix"],
  ["10"],
  ["9223372036854775807"],
  ["18446744073709551616"],
  ["9".repeat(39)],
  ["9".repeat(39) + "8"],
  ["9".repeat(40)],
]

test "the higher version is newer, and of two that tie, the later post" {
  for low, lower in ladder {
    for high, higher in ladder {
      for first in lower {
        for later in higher {
          expect (rank_of(first, 0) < rank_of(later, 1)) == (low <= high)
        }
      }
    }
  }
}

test "versions are in the model's order" (seed: u32) {
  var rng = random.new(seed)
  for _ in 0..200 {
    (first, later) = (model.random_version(edit rng), model.random_version(edit rng))
    expect (rank_of(first, 0) > rank_of(later, 1)) == model.is_higher(first, later)
  }
}
