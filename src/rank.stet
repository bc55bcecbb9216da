// The order of an add-on's releases, from the oldest version to the newest.
import ./names { AddonId }
import ./release { Release, ReleaseId, Version }
import ./state { State }

// The numbers that a version begins with, in bytes that sort as they do, however long they are.
// Each has its length and then its digits, with no zeros in front. Any at the end that are 0 are
// left out. It's final unless a `-` comes straight after them.
pub data Rank { numbers: List<u8>, is_final: Bool, posted_at: Moment }

pub Rank is Ordered

const digits = ascii_set("0123456789")
const zero = ascii_set("0")

pub fn of(version: Version, posted_at: Moment) -> Rank {
  claim never panics
  claim terminates

  text = version.bytes
  var at: Size = if text.get(0) is some('v' | 'V') { 1 } else { 0 }
  var numbers = List<u8>(), kept: Size = 0, next: u8? = none
  while text.get(at) is some('0'..='9') {
    decreases text.size - at

    first = text.skip(at, zero)
    end = text.skip(first, digits)
    numbers.push(u8(end - first))
    numbers.extend(text[first..end])
    if first < end { kept = numbers.size }

    next = text.get(end)
    if next != '.' { break }
    at = end + 1
  }

  numbers.truncate(kept)
  Rank { numbers, is_final: next != '-', posted_at }
}

// Whether one release is a newer version of the same add-on as another. The ids only settle a tie
// between two posts at one moment.
pub spec fn supersedes(state: State, newer: ReleaseId, older: ReleaseId) -> Bool {
  state.share_an_addon(newer, older) and is_above(state, newer, older)
}

spec fn is_above(state: State, newer: ReleaseId, older: ReleaseId) -> Bool {
  (rank_in(state, newer), newer) > (rank_in(state, older), older)
}

spec fn rank_in(state: State, id: ReleaseId) -> Rank {
  release = state.releases.row(id) else return of("0", Moment.epoch())
  of(release.version, release.posted_at)
}

// Before each of these releases come just those that supersede it.
pub spec fn is_in_order(state: State, ids: [ReleaseId]) -> Bool {
  every at in 0..ids.size {
    every other: ReleaseId {
      supersedes(state, other, ids[at]) == any newer in 0..at { ids[newer] == other }
    }
  }
}

pub fn newest_first(state: State, addon: AddonId) -> List<ReleaseId> {
  claim every id: ReleaseId {
    result.has(id) == (state.releases.row(id) is some(release) and release.addon_id() == addon)
  }

  claim is_in_order(state, result)

  ids = state.releases_of(addon)
  sorted = sort_by_rank(state, ids)
  prove every id in sorted {
    state.releases.row(id) is some(release) and release.addon_id() == addon
  }

  sorted
}

fn sort_by_rank(state: State, ids: [ReleaseId]) -> List<ReleaseId> {
  claim every id: ReleaseId { result.has(id) == ids.has(id) }
  claim every j in 0..result.size {
    every i in 0..j { is_above(state, result[i], result[j]) }
  }

  // There are no repeats to drop, but a proof doesn't know that of an index.
  var ranked = Set.of(ids).into_list().map(id => (stored_rank(state, id), id))

  ranked.sort()
  prove every j in 0..ranked.size {
    every i in 0..j { ranked[i].1 != ranked[j].1 }
  }

  prove every j in 0..ranked.size {
    every i in 0..j { ranked[i] <= ranked[j] }
  }

  prove every pair in ranked { pair.0 == rank_in(state, pair.1) and ids.has(pair.1) }

  oldest_first = ranked.map(((_, id)) => id)
  prove every id: ReleaseId { oldest_first.has(id) == ids.has(id) }

  oldest_first.reversed()
}

fn stored_rank(state: State, id: ReleaseId) -> Rank {
  claim result == rank_in(state, id)

  state.read_release(id, release => of(release.version, release.posted_at))
}
