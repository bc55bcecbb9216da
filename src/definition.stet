// What a curator may write to define a feed, and what it means for an add-on's releases.
import json { Json }
import ./effort { Meter }
import ./names { FeedId, Name }
import ./release { ReleaseId, Version }
import ./tags { Correction }
import ./timeline { Timeline }

pub type Definition =
  | picks  // what the feed's own curator has picked for it, by release or by add-on
  | author(Name)
  | feed(FeedId)
  | any_of(Parts)
  | all_of(Parts)
  | at_least(AtLeast)
  | minus(Minus)
  | tagged(Tagged)
  | delay(Delay)
  | newest(Definition)

pub Definition is Json

pub type Parts = List<Definition> where it.size >= 1, "can't be empty"
pub type Count = Int where 1 <= it <= max_terms
pub type DelaySeconds = Int where 1 <= it <= 366 * 86_400

pub data AtLeast { count: Count, of: Parts }
pub data Minus { from: Definition, without: Definition }
pub data Tagged { tag: Name, of: Definition }
pub data Delay { seconds: DelaySeconds, of: Definition }

pub const max_terms = 100
pub const max_nesting = 16

// The number of terms, for proofs by induction.
pub spec fn Definition.weight(self) -> Int {
  claim result >= 1

  match self {
    :picks | :author(_) | :feed(_) => 1
    :any_of(parts) | :all_of(parts) => 1 + parts.sum(part => part.weight())
    :at_least(rule) => 1 + rule.of.sum(part => part.weight())
    :minus(rule) => 1 + rule.from.weight() + rule.without.weight()
    :tagged(rule) => 1 + rule.of.weight()
    :delay(rule) => 1 + rule.of.weight()
    :newest(of) => 1 + of.weight()
  }
}

// The terms that are directly inside this one, in the order that they're written.
pub spec fn Definition.parts(self) -> [Definition] {
  claim every part in result { part.weight() < @weight() }
  claim every part in result {
    every sought: Mention {
      if part.mentions(sought) { @mentions(sought) }
    }
  }

  match self {
    :picks | :author(_) | :feed(_) => []
    :any_of(parts) | :all_of(parts) => parts
    :at_least(rule) => rule.of
    :minus(rule) => [rule.from, rule.without]
    :tagged(rule) => [rule.of]
    :delay(rule) => [rule.of]
    :newest(of) => [of]
  }
}

// All that a definition can depend on, for one release in one feed.
pub data Facts {
  id: ReleaseId,
  version: Version,
  author: Name,
  tags: List<Name>,
  corrections: List<Correction>,  // These may be left out if there's no `tagged` term.
  published: Timeline,            // from when it was posted until it's withdrawn
  picked: Timeline,
  addon_picked: Timeline,
  feeds: Map<FeedId, Timeline>,  // A feed that never has the release is left out.
}

// The meaning of a definition for one of an add-on's versions, one moment at a time. The
// versions are in order, from the newest.
pub spec fn Definition.admits(self, versions: [Facts], at: Size, time: Moment) -> Bool {
  // Nothing that a curator writes can bring in a release that's withdrawn.
  claim if result { at < versions.size and versions[at].published.covers(time) }

  facts = versions.get(at) else return false
  match self {
    :picks => facts.published.covers(time)
      and (facts.picked.covers(time) or facts.addon_picked.covers(time))
    :author(name) => facts.published.covers(time) and facts.author == name
    :feed(id) =>
      facts.published.covers(time) and facts.feeds.has(id) and facts.feeds[id].covers(time)
    :any_of(parts) => parts.count(part => part.admits(versions, at, time)) >= 1
    :all_of(parts) => parts.count(part => part.admits(versions, at, time)) >= parts.size
    :at_least(rule) => rule.of.count(part => part.admits(versions, at, time)) >= rule.count
    :minus(rule) =>
      rule.from.admits(versions, at, time) and not rule.without.admits(versions, at, time)
    :tagged(rule) =>
      tags.had(rule.tag, facts.tags, facts.corrections, time) and rule.of.admits(versions, at, time)
    :delay(rule) => every earlier: Moment {
      if 0s <= time - earlier <= rule.seconds * 1s { rule.of.admits(versions, at, earlier) }
    }
    :newest(of) => of.admits(versions, at, time)
      and every newer in 0..at { not of.admits(versions, newer, time) }
  }
}

// Returns a timeline for each of the versions, however long that takes.
pub fn Definition.evaluate(self, versions: [Facts]) -> List<Timeline> {
  claim result.size == versions.size
  claim every at in 0..versions.size {
    every time: Moment { result[at].covers(time) == @admits(versions, at, time) }
  }

  var meter = Meter(Int.max_value())
  @evaluate_within(versions, edit meter) catch _ { panic("no work reaches that limit") }
}

// The same, but it fails once the meter runs out. The cost can't be told beforehand, since it goes
// by how many spans each term is given by those inside it.
pub fn Definition.evaluate_within(self, versions: [Facts], edit meter: Meter) -> List<Timeline> {
  claim if succeeds {
    result.size == versions.size and every at in 0..versions.size {
      every time: Moment { result[at].covers(time) == @admits(versions, at, time) }
    }
  }

  found = match self {
    :picks =>
      versions.map(facts => facts.picked.or_during(facts.addon_picked).during(facts.published))
    :author(name) => versions.map(facts => {
      if facts.author == name { copy facts.published } else { timeline.empty() }
    })
    :feed(id) => versions.map(facts => {
      (facts.feeds.get(id) else return timeline.empty()).during(facts.published)
    })
    :any_of(parts) => chosen_by(1, parts, versions, edit meter)
    :all_of(parts) => chosen_by(parts.size, parts, versions, edit meter)
    :at_least(rule) => chosen_by(rule.count, rule.of, versions, edit meter)
    :minus(rule) => {
      from = rule.from.evaluate_within(versions, edit meter)
      without = rule.without.evaluate_within(versions, edit meter)
      List.filled_by(versions.size, at => from[at].without(without[at]))
    }
    :tagged(rule) => {
      if versions.all(facts => facts.corrections.is_empty() and not facts.tags.has(rule.tag)) {
        return versions.map(_ => timeline.empty())
      }

      inner = rule.of.evaluate_within(versions, edit meter)
      meter.spend(versions.sum(facts => facts.corrections.size) * span_effort)
      List.filled_by(versions.size, at => while_tagged(inner[at], rule.tag, versions[at]))
    }
    :delay(rule) =>
      rule.of.evaluate_within(versions, edit meter).map(inner => inner.delayed(rule.seconds * 1s))
    :newest(of) => {
      inner = of.evaluate_within(versions, edit meter)

      // This goes through the spans again each time that it halves the versions.
      meter.spend(inner.sum(it => it.spans.size) * span_effort * versions.size.bit_width())
      timeline.first_at_each_time(inner)
    }
  }

  meter.spend(found.sum(search_effort) * span_effort)
  found
}

const span_effort = 3

// A pass over a timeline searches for each of its spans, which takes longer the more there are.
fn search_effort(it: Timeline) -> Int { it.spans.size * it.spans.size.bit_width().ceil_div(2) }

fn while_tagged(inner: Timeline, tag: Name, facts: Facts) -> Timeline {
  claim every time: Moment {
    result.covers(time)
      == (inner.covers(time) and tags.had(tag, facts.tags, facts.corrections, time))
  }

  if not facts.corrections.is_empty() {
    return inner.during(tags.times_with(tag, facts.tags, facts.corrections))
  }

  if facts.tags.has(tag) { copy inner } else { timeline.empty() }
}

fn chosen_by(
  count: Int,
  parts: [Definition],
  versions: [Facts],
  edit meter: Meter,
) -> List<Timeline> {
  require count >= 1
  claim if succeeds {
    result.size == versions.size and every at in 0..versions.size {
      every time: Moment {
        result[at].covers(time) == (parts.count(part => part.admits(versions, at, time)) >= count)
      }
    }
  }

  votes = parts.map(part => part.evaluate_within(versions, edit meter))
  prove every i in 0..parts.size {
    votes[i].size == versions.size and every at in 0..versions.size {
      every time: Moment {
        votes[i][at].covers(time) == parts[i].admits(versions, at, time)
      }
    }
  }

  // Every part is searched wherever a span of any of them begins or ends.
  meter.spend(votes.sum(vote => vote.sum(search_effort)) * parts.size)
  List.filled_by(versions.size, at => timeline.at_least(count, votes.map(vote => copy vote[at])))
}

// At any moment, a `newest` term has exactly one version if its part has any, and otherwise none.
pub proof fn newest_has_exactly_one(part: Definition, versions: [Facts], time: Moment) {
  spec term = Definition.newest(part)

  claim every at in 0..versions.size {
    if part.admits(versions, at, time) {
      any kept in 0..=at { term.admits(versions, kept, time) }
    }
  } by {
    newest_keeps_one(part, versions, at, time)
  }

  claim every at in 0..versions.size {
    if term.admits(versions, at, time) {
      part.admits(versions, at, time) and every other in 0..versions.size {
        other == at or not term.admits(versions, other, time)
      }
    }
  }
}

proof fn newest_keeps_one(part: Definition, versions: [Facts], at: Size, time: Moment) {
  require part.admits(versions, at, time)
  decreases at
  claim any kept in 0..=at { Definition.newest(part).admits(versions, kept, time) }

  if range_list(0, at).find_where(newer => part.admits(versions, newer, time)) is some(newer) {
    newest_keeps_one(part, versions, newer, time)
  }
}

// Calls `visit` on this term and on each one inside it, along with how deep that one is.
fn Definition.each_term(self, depth: Int, visit: fn(Definition, Int)) {
  visit(self, depth)
  match self {
    :picks | :author(_) | :feed(_) => {}
    :any_of(parts) | :all_of(parts) => for part in parts { part.each_term(depth + 1, visit) }
    :at_least(rule) => for part in rule.of { part.each_term(depth + 1, visit) }
    :minus(rule) => {
      rule.from.each_term(depth + 1, visit)
      rule.without.each_term(depth + 1, visit)
    }
    :tagged(rule) => rule.of.each_term(depth + 1, visit)
    :delay(rule) => rule.of.each_term(depth + 1, visit)
    :newest(of) => of.each_term(depth + 1, visit)
  }
}

// What a definition reads, each once and in the order that it's written.
pub data Sources {
  feeds: List<FeedId> = [],
  authors: List<Name> = [],
  has_picks: Bool = false,
  has_newest: Bool = false,
  has_tagged: Bool = false,
}

// The kinds of term that make a feed depend on more than a release's own entries. `newest` reads
// its other versions too, and `tagged` its corrections.
pub type TermKind = newest | tagged

// What a definition may have somewhere inside it, for proofs.
pub spec type Mention = picks | author(Name) | feed(FeedId) | term(TermKind)

pub spec fn Definition.mentions(self, sought: Mention) -> Bool {
  match self {
    :picks => sought is :picks
    :author(name) => sought is :author(other) and other == name
    :feed(id) => sought is :feed(other) and other == id
    :any_of(parts) | :all_of(parts) => any part in parts { part.mentions(sought) }
    :at_least(rule) => any part in rule.of { part.mentions(sought) }
    :minus(rule) => rule.from.mentions(sought) or rule.without.mentions(sought)
    :tagged(rule) => sought is :term(:tagged) or rule.of.mentions(sought)
    :delay(rule) => rule.of.mentions(sought)
    :newest(of) => sought is :term(:newest) or of.mentions(sought)
  }
}

pub spec fn Definition.has_newest(self) -> Bool { @mentions(:term(:newest)) }
pub spec fn Definition.has_tagged(self) -> Bool { @mentions(:term(:tagged)) }

pub fn Definition.sources(self) -> Sources {
  claim every id: FeedId { result.feeds.has(id) == @mentions(:feed(id)) }
  claim every name: Name { result.authors.has(name) == @mentions(:author(name)) }
  claim result.has_picks == @mentions(:picks)
  claim result.has_newest == @has_newest()
  claim result.has_tagged == @has_tagged()

  var sources = Sources {}
  sources.add(self)
  sources
}

spec fn Sources.has(self, sought: Mention) -> Bool {
  match sought {
    :picks => @has_picks
    :author(name) => @authors.has(name)
    :feed(id) => @feeds.has(id)
    :term(:newest) => @has_newest
    :term(:tagged) => @has_tagged
  }
}

fn Sources.add(edit self, term: Definition) {
  claim every sought: Mention {
    @has(sought) == ((old self).has(sought) or term.mentions(sought))
  }

  match term {
    :picks => @has_picks = true
    :author(name) => @authors.push_unique(name)
    :feed(id) => @feeds.push_unique(id)
    :any_of(parts) | :all_of(parts) => @add_each(parts)
    :at_least(rule) => @add_each(rule.of)
    :minus(rule) => {
      @add(rule.from)
      @add(rule.without)
    }
    :tagged(rule) => {
      @has_tagged = true
      @add(rule.of)
    }
    :delay(rule) => @add(rule.of)
    :newest(of) => {
      @has_newest = true
      @add(of)
    }
  }
}

fn Sources.add_each(edit self, parts: [Definition]) {
  claim every sought: Mention {
    @has(sought) == ((old self).has(sought) or any part in parts { part.mentions(sought) })
  }

  for done, part in parts {
    // It has what it began with, and whatever the parts so far mention.
    invariant every sought: Mention {
      @has(sought) == ((old self).has(sought) or any i in 0..done { parts[i].mentions(sought) })
    }

    @add(part)
  }
}

pub fn Definition.term_count(self) -> Int {
  var count = 0
  @each_term(1, (_, _) => count += 1)
  count
}

pub fn Definition.delay_count(self) -> Int {
  var count = 0
  @each_term(1, (term, _) => if term is :delay(_) { count += 1 })
  count
}

pub type Flaw = too_many_terms | too_deep | count_too_high | repeated_part

// Why this definition can't be accepted, whatever other feeds there are.
pub fn Definition.flaw(self) -> Flaw? {
  if @term_count() > max_terms { return :too_many_terms }

  var flaw: Flaw? = none
  @each_term(1, (term, depth) => {
    if depth > max_nesting { flaw = :too_deep }
    if term is :at_least(rule) {
      if rule.count > rule.of.size { flaw = :count_too_high }

      // A feed that was listed twice would have two votes.
      if rule.of.any(part => rule.of.count(other => other == part) > 1) { flaw = :repeated_part }
    }
  })

  flaw
}
