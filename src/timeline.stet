// When a release is in a feed: in the past, and in the future if nobody changes anything more.
//
// A delay needs the past, to know how long a release has qualified. Keeping the future too means
// that nothing has to run when a delay ends, so a release can't arrive late.
import server/store

pub const start_of_time = Moment.from_ms(-576_460_752_303_423)
pub const end_of_time = Moment.from_ms(576_460_752_303_423)  // A span that's still open ends here.

pub spec fn is_in_time(time: Moment) -> Bool { start_of_time <= time < end_of_time }

// It includes `from`, and not `until`.
pub data Span { from: Moment, until: Moment } where start_of_time <= from < until <= end_of_time

pub type Timeline { pub readonly spans: List<Span> = [] }
  // The spans are in order, with a gap between any two, so each is an unbroken stay.
  // allow(slow-guard): only short timelines are saved.
  claim every j in 0..@spans.size {
    every i in 0..j { @spans[i].until < @spans[j].from }
  }

pub Timeline is store.Row

pub spec fn Timeline.covers(self, time: Moment) -> Bool {
  any span in @spans { span.from <= time < span.until }
}

pub fn empty() -> Timeline { Timeline {} }

// The timeline of a release that arrives at this time, and stays.
pub fn starting(from: Moment) -> Timeline {
  require start_of_time <= from < end_of_time
  claim every time: Moment { result.covers(time) == (from <= time < end_of_time) }

  Timeline { spans: [Span { from, until: end_of_time }] }
}

pub fn Timeline.is_empty(self) -> Bool { @spans.is_empty() }

// When its last stay ends, which is the end of time if that's still open.
pub fn Timeline.end(self) -> Moment { @spans.last()?.until else start_of_time }

// The span that has this time, or else the next one.
pub fn Timeline.span_from(self, time: Moment) -> Span? {
  claim match result {
    some(span) => time < span.until and @spans.has(span) and every later: Moment {
      if time <= later < span.until { @covers(later) == (span.from <= later) }
    }
    none => every later: Moment {
      if time <= later { not @covers(later) }
    }
  }

  @spans.get(@spans.partition_point(span => span.until <= time))
}

// When the stay that includes this time began, if there is one.
pub fn Timeline.since(self, time: Moment) -> Moment? {
  claim (result is not none) == @covers(time)

  span = try @span_from(time)
  if span.from <= time { span.from } else { none }
}

pub fn Timeline.has(self, time: Moment) -> Bool {
  claim result == @covers(time)

  @since(time) is not none
}

// The first time after this one, and no later than `limit`, at which the answer may be different.
fn Timeline.next_change(self, time: Moment, limit: Moment) -> Moment {
  require time < limit
  claim time < result <= limit
  claim every later: Moment {
    if time <= later < result { @covers(later) == @covers(time) }
  }

  span = @span_from(time) else return limit
  min(limit, if time < span.from { span.from } else { span.until })
}

// Adds a span after all the others, and joins it to the last one if they touch.
pub fn Timeline.append(edit self, from: Moment, until: Moment) {
  proved require start_of_time <= from < until <= end_of_time
  proved require every span in @spans { span.until <= from }
  claim every span in @spans { span.until <= until }
  claim every time: Moment {
    @covers(time) == ((old self).covers(time) or from <= time < until)
  }

  if @spans.last() is some(last) and last.until == from {
    @spans[@spans.size - 1] = Span { from: last.from, until }
  } else {
    @spans.push(Span { from, until })
  }
}

pub spec fn votes(inputs: [Timeline], time: Moment) -> Int {
  inputs.count(input => input.covers(time))
}

// The times at which at least `count` of the inputs have the release.
pub fn at_least(count: Int, inputs: [Timeline]) -> Timeline {
  claim every time: Moment {
    result.covers(time) == (is_in_time(time) and votes(inputs, time) >= count)
  }

  var found = Timeline {}, from = start_of_time
  while from < end_of_time {
    invariant every span in found.spans { span.until <= from }
    invariant every time: Moment {
      found.covers(time) == (start_of_time <= time < from and votes(inputs, time) >= count)
    }

    var until = end_of_time
    for input in inputs { until = input.next_change(from, until) }
    prove every time: Moment {
      if from <= time < until { votes(inputs, time) == votes(inputs, from) }
    }

    if inputs.count(input => input.has(from)) >= count { found.append(from, until) }
    from = until
  }

  found
}

pub fn Timeline.without(self, other: Timeline) -> Timeline {
  claim every time: Moment {
    result.covers(time) == (@covers(time) and not other.covers(time))
  }

  var found = Timeline {}, from = start_of_time
  while from < end_of_time {
    // It skips this one's gaps, however often the other changes in them.
    var until = @next_change(from, end_of_time)
    if @has(from) {
      until = other.next_change(from, until)
      if not other.has(from) { found.append(from, until) }
    }

    from = until
  }

  found
}

pub fn Timeline.or_during(self, other: Timeline) -> Timeline {
  claim every time: Moment { result.covers(time) == (@covers(time) or other.covers(time)) }

  if other.is_empty() { return copy self }
  at_least(1, [self, other])
}

pub fn Timeline.or_from(self, from: Moment) -> Timeline {
  require start_of_time <= from < end_of_time
  claim every time: Moment {
    result.covers(time) == (@covers(time) or from <= time < end_of_time)
  }

  at_least(1, [self, starting(from)])
}

pub fn Timeline.ended_at(self, until: Moment) -> Timeline {
  require start_of_time <= until < end_of_time
  claim every time: Moment { result.covers(time) == (@covers(time) and time < until) }

  @without(starting(until))
}

pub fn Timeline.during(self, other: Timeline) -> Timeline {
  claim every time: Moment {
    result.covers(time) == (@covers(time) and other.covers(time))
  }

  @without(@without(other))
}

// Gives each moment to just the first of these timelines that has it.
pub fn first_at_each_time(take timelines: List<Timeline>) -> List<Timeline> {
  claim result.size == (old timelines).size
  claim every i in 0..result.size {
    every time: Moment {
      result[i].covers(time) == is_first(old timelines, 0, i, time)
    }
  }

  if not timelines.is_empty() { _ = keep_firsts(edit timelines, 0, timelines.size) }
  timelines
}

// Whether the timeline at `at` has this time, and none before it does, starting at `from`.
pub spec fn is_first(timelines: [Timeline], from: Size, at: Size, time: Moment) -> Bool {
  at < timelines.size
    and timelines[at].covers(time)
    and every i in from..at { not timelines[i].covers(time) }
}

// Does that for a range of them, and returns the times that any of those had. Taking them one at a
// time would go through all the earlier ones' spans for each.
fn keep_firsts(edit timelines: List<Timeline>, from: Size, until: Size) -> Timeline {
  require from < until <= timelines.size
  claim terminates
  decreases until - from
  claim timelines.size == (old timelines).size
  claim every i in 0..timelines.size { from <= i < until or timelines[i] == (old timelines)[i] }
  claim every i in from..until {
    every time: Moment {
      timelines[i].covers(time) == is_first(old timelines, from, i, time)
    }
  }

  claim every time: Moment {
    result.covers(time) == any i in from..until { (old timelines)[i].covers(time) }
  }

  if until - from == 1 { return copy timelines[from] }
  middle = (from + until) / 2

  // allow(deep-input): the range is halved each time.
  earlier = keep_firsts(edit timelines, from, middle)
  later = keep_firsts(edit timelines, middle, until)
  for i in middle..until { timelines[i] = timelines[i].without(earlier) }
  earlier.or_during(later)
}

pub spec fn Timeline.has_lasted(self, delay: Duration, time: Moment) -> Bool {
  every earlier: Moment {
    if 0s <= time - earlier <= delay { @covers(earlier) }
  }
}

// The times at which the release has been here, without a break, for the whole of `delay`.
pub fn Timeline.delayed(self, delay: Duration) -> Timeline {
  require delay >= 0s
  claim every time: Moment { result.covers(time) == @has_lasted(delay, time) } by {
    lasting_takes_one_span(self, delay, time)
  }

  var found = Timeline {}
  for done, span in @spans {
    invariant every time: Moment {
      found.covers(time) == any i in 0..done { @spans[i].from + delay <= time < @spans[i].until }
    }

    if span.from + delay < span.until { found.append(span.from + delay, span.until) }
  }

  found
}

proof fn lasting_takes_one_span(timeline: Timeline, delay: Duration, time: Moment) {
  require delay >= 0s
  claim timeline.has_lasted(delay, time)
    == any span in timeline.spans { span.from + delay <= time < span.until }

  // The moment just before a span begins is in a gap.
  prove every span in timeline.spans { not timeline.covers(span.from - 1us) }
}
