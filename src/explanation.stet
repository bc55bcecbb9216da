// Says why a release is in a feed or an inbox, or why it's missing.
import json { Json }
import ./definition { Definition, Facts }
import ./listing
import ./names { FeedId }
import ./recipe
import ./release { ReleaseId }
import ./releases { ReleaseReply }
import ./state { State }
import ./timeline { Timeline, end_of_time }
import ./view

// This is more than a member's subscriptions, so each of those is always explained.
const max_feeds_explained = 250

// Each feed is explained once, and not wherever it's named, which could take exponential space.
pub data Explanation is Json {
  release: ReleaseReply,
  present: Bool,
  because: Text,
  since: Moment?,

  // These say what a delay will do, if nobody changes anything first.
  arrives_at: Moment?,
  leaves_at: Moment?,

  supplied_by: List<FeedId>,
  // the feeds that were asked about, and then those they read, nearest first
  feeds: List<FeedReason>,
  unexplained: List<FeedId>,  // feeds that are named in those, and that there wasn't room for
}

pub data FeedReason { feed: FeedId, reason: Reason }

// What one term of a definition makes of the release. Its parts are in the definition's order.
pub data Reason {
  term: Text,
  present: Bool,
  because: Text,
  feed: FeedId? = none,
  superseded_by: ReleaseId? = none,
  parts: List<Reason>? = none,
}

// Explains what these feeds supply between them.
pub fn of(state: State, asked: [FeedId], id: ReleaseId, now: Moment) -> Explanation {
  claim result.present == not result.supplied_by.is_empty()
  claim if state.is_withdrawn_by(id, now) { not result.present and result.arrives_at is none }
  claim every feed in result.supplied_by { asked.has(feed) }
  claim if result.arrives_at is some(time) { not result.present and time > now }
  claim if result.leaves_at is some(time) { time > now }

  seen = view.of_release(state, asked, id)
  var named = Set.of(asked), order = copy asked, feeds = List<FeedReason>()
  while feeds.size < min(order.size, max_feeds_explained) {
    feed = order[feeds.size]
    current = recipe.of(state, feed) else panic("only feeds that exist are read")
    rivals = current.rivals(state, id)
    at = rivals.find(id) else panic("a release is its own rival")
    versions = rivals[..=at].map(each => current.facts(state, seen, each))  // No older one matters.
    feeds.push(FeedReason { feed, reason: reason_for(current.definition, versions, at, now) })
    for input in current.sources.feeds {
      if not named.has(input) { order.push(input) }
      named.add(input)
    }
  }

  release = state.read_release(id, it => releases.reply_for(id, it))
  supplied = listing.supply(state, seen, asked, id)
  present = supplied.has(now)
  supplied_by = asked.filter(feed => present and seen.entry(state, feed, id).has(now))
  stay = supplied.span_from(now)
  because = if release.withdrawn_at is some(time) {
    "its author withdrew it at {time}"
  } else {
    match asked {
      [] => "you subscribe to no feed that exists"
      [only] =>
        "{only} {if present { "has it" } else { "doesn't have it" }}: {feeds[0].reason.because}"
      else => "it's in {supplied_by.size} of these {asked.size} feeds"
    }
  }

  Explanation {
    release,
    present,
    because,
    since: supplied.since(now),
    arrives_at: if present { none } else { stay?.from },
    leaves_at: if stay is some(span) and span.until < end_of_time { span.until } else { none },
    supplied_by,
    unexplained: copy order[feeds.size..],
    feeds,
  }
}

fn reason_for(rule: Definition, versions: [Facts], at: Size, now: Moment) -> Reason {
  require at < versions.size
  claim result.present == rule.admits(versions, at, now)
  claim (result.parts?.size else 0) == rule.parts().size
  claim if result.parts is some(reasons) {
    every i, part in rule.parts() { reasons.get(i)?.present == part.admits(versions, at, now) }
  }

  claim (result.superseded_by is not none)
    == (rule is :newest(inner) and inner.admits(versions, at, now) and not result.present)
  claim if result.superseded_by is some(id) {
    any newer in 0..at {
      versions[newer].id == id and rule.admits(versions, newer, now)
    }
  }

  parts = match rule {
    :picks | :author(_) | :feed(_) => List<Reason>()
    :any_of(inner) | :all_of(inner) => inner.map(part => reason_for(part, versions, at, now))
    :at_least(vote) => vote.of.map(part => reason_for(part, versions, at, now))
    :minus(pair) => [
      reason_for(pair.from, versions, at, now),
      reason_for(pair.without, versions, at, now),
    ]
    :tagged(filter) => [reason_for(filter.of, versions, at, now)]
    :delay(delay) => [reason_for(delay.of, versions, at, now)]
    :newest(inner) => [reason_for(inner, versions, at, now)]
  }

  entries = rule.evaluate(versions)
  present = entries[at].has(now)
  if rule is :newest(inner) and parts[0].present {
    proof definition.newest_has_exactly_one(inner, versions, now)
  }

  winner = if rule is :newest(_) and parts[0].present {
    entries[..at].find_where(entry => entry.has(now))
  } else {
    none
  }

  Reason {
    term: term_name(rule),
    present,
    because: if winner is some(newer) {
      "it's superseded by version {versions[newer].version}"
    } else if versions[at].published.has(now) {
      sentence(rule, versions, at, now, present, parts)
    } else {
      "it's withdrawn"
    },
    feed: if rule is :feed(id) { id } else { none },
    superseded_by: winner.map(newer => copy versions[newer].id),
    parts: if parts.is_empty() { none } else { parts },
  }
}

table term_name(rule: Definition) -> Str {
  :picks       => "picks"
  :author(_)   => "author"
  :feed(_)     => "feed"
  :any_of(_)   => "any_of"
  :all_of(_)   => "all_of"
  :at_least(_) => "at_least"
  :minus(_)    => "minus"
  :tagged(_)   => "tagged"
  :delay(_)    => "delay"
  :newest(_)   => "newest"
}

// Why a term has or lacks a release that isn't withdrawn or superseded.
fn sentence(
  rule: Definition,
  versions: [Facts],
  at: Size,
  now: Moment,
  present: Bool,
  parts: [Reason],
) -> Text {
  facts = versions[at]
  match rule {
    :picks => pick_sentence(facts, now)
    :author(name) => if present {
      "it's by {name}"
    } else {
      "it's by {facts.author}, and not {name}"
    }
    :feed(id) => if present { "it's in {id}" } else { "it isn't in {id}" }
    :any_of(_) => vote_sentence(1, parts)
    :all_of(_) => vote_sentence(parts.size, parts)
    :at_least(vote) => vote_sentence(vote.count, parts)
    :minus(_) => match (parts[0].present, parts[1].present) {
      (false, _) => "it isn't included: {parts[0].because}"
      (true, true) => "it's excluded: {parts[1].because}"
      (true, false) => "it's included, and isn't excluded"
    }
    :tagged(filter) => match (facts.tags.has(filter.tag), present) {
      (false, _) => "it isn't tagged {filter.tag}"
      (true, false) => "it's tagged {filter.tag}, but {parts[0].because}"
      (true, true) => "it's tagged {filter.tag}, and {parts[0].because}"
    }
    :delay(delay) => {
      since = delay.of.evaluate(versions)[at].since(now) else return copy parts[0].because
      end = since + delay.seconds * 1s
      "it has qualified since {since}, {if present { "and its wait ended at" } else { "but has to wait until" }} {end}"
    }
    :newest(_) => if present {
      "it's the newest version that qualifies: {parts[0].because}"
    } else {
      copy parts[0].because
    }
  }
}

fn pick_sentence(facts: Facts, now: Moment) -> Text {
  match (facts.picked.since(now), facts.addon_picked.since(now)) {
    (some(own), none) => "the curator picked it at {own}"
    (none, some(whole)) => "the curator picked its add-on at {whole}"
    (some(own), some(whole)) => "the curator picked it at {own}, and its add-on at {whole}"
    (none, none) => {
      picked = Definition.picks.evaluate([facts])[0]
      last = picked.spans.last() else return "the curator hasn't picked it"
      "the curator took the pick back at {last.until}"
    }
  }
}

fn vote_sentence(needed: Int, parts: [Reason]) -> Text {
  "it's in {parts.count(part => part.present)} of {parts.size}, and needs {needed}"
}
