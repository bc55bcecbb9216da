// When a release had a tag. A correction counts from when it's made, as a pick does, so that it
// can't get a release past a delay.
import ./names { Name }
import ./release { Tags }
import ./timeline { Timeline, end_of_time, start_of_time }

pub const max_corrections = 20

pub data Correction { replaced: Tags, at: Moment } where at < end_of_time

// A release's corrections, in the order that they were made.
pub type Corrections = List<Correction> where it.size <= max_corrections

// Whether a release had the tag at this time. Its tags were those that the next correction
// replaced, or else the ones that it has now.
pub spec fn had(tag: Name, current: [Name], corrections: [Correction], time: Moment) -> Bool {
  next = corrections.find_where(it => time < it.at) else return current.has(tag)
  corrections[next].replaced.has(tag)
}

pub fn times_with(tag: Name, current: [Name], corrections: [Correction]) -> Timeline {
  claim every time: Moment {
    result.covers(time) == (timeline.is_in_time(time) and had(tag, current, corrections, time))
  }

  var found = timeline.empty(), from = start_of_time
  for done, Correction { replaced, at } in corrections {
    invariant every i in 0..done { corrections[i].at <= from }
    invariant every time: Moment {
      found.covers(time) == (start_of_time <= time < from and had(tag, current, corrections, time))
    }

    if at <= from { continue }
    if replaced.has(tag) { found.append(from, at) }
    from = at
  }

  if current.has(tag) { found.append(from, end_of_time) }
  found
}

// A correction leaves the time before it alone, and makes no break in a tag that's in both lists.
pub proof fn correcting_changes_only_later(
  tag: Name,
  replaced: Tags,
  current: [Name],
  earlier: [Correction],
  at: Moment,
) {
  require at < end_of_time

  spec later = earlier + [Correction { replaced, at }]

  claim every time: Moment {
    if time < at or replaced.has(tag) == current.has(tag) {
      had(tag, current, later, time) == had(tag, replaced, earlier, time)
    }
  }

  claim every time: Moment {
    if every it in later { it.at <= time } { had(tag, current, later, time) == current.has(tag) }
  }
}
