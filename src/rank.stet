// The order of an add-on's releases, from the oldest version to the newest.
import ./names { AddonId }
import ./release { Release, ReleaseId }
import ./state { State }

// The id only settles a tie between two posts at one moment, so that no two releases rank the same.
pub data Rank { numbers: Text, is_final: Bool, posted_at: Moment, id: ReleaseId }

pub Rank is Ordered

pub fn of(id: ReleaseId, release: Release) -> Rank {
  claim result.id == id

  (numbers, is_final) = read_version(release.version)
  Rank { numbers, is_final, posted_at: release.posted_at, id }
}

// Whether one release is a newer version of the same add-on as another.
pub spec fn supersedes(state: State, newer: ReleaseId, older: ReleaseId) -> Bool {
  state.releases.row(newer) is some(high)
    and state.releases.row(older) is some(low)
    and high.addon_id() == low.addon_id()
    and of(newer, high) > of(older, low)
}

pub fn newest_first(state: State, addon: AddonId) -> List<ReleaseId> {
  var ranks = state.releases_of(addon).map(id => {
    state.releases.read(id, release => of(id, release))
      else panic("an index has only rows that exist")
  })

  ranks.sort()
  ranks.reverse()
  ranks.map(rank => copy rank.id)
}

const digits = ascii_set("0123456789")
const zero = ascii_set("0")

// Returns the numbers that a version begins with, and false if a `-` comes straight after them.
//
// The numbers are in a text that sorts as they do, however long they are. Each has a character for
// its length and then its digits, with no zeros in front. Any numbers at the end that are 0 are
// left out.
fn read_version(version: Str) -> (Text, Bool) {
  var at = if version.get(0) is some('v' | 'V') { 1 } else { 0 }
  var numbers = "", kept = 0, next: u8? = none
  while version.get(at) is some('0'..='9') {
    (first, end) = (version.skip(at, zero), version.skip(at, digits))
    numbers.push_char(Char(u8('0' + (end - first))))
    numbers.add(version[first..end])
    if first < end { kept = numbers.size }

    next = version.get(end)
    if next != '.' { break }
    at = end + 1
  }

  numbers.truncate(kept)
  (numbers, next != '-')
}
