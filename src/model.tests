// A slow, plain model of the spec, in a small world where a delay lasts whole ticks. It keeps a log
// of what people did, and answers each question from scratch, with none of the program's code.
import random
import ./definition { AtLeast, Definition, Delay, Minus, Tagged }
import ./names { AddonId, FeedId, Name }

pub const tick = 1h
pub const feed_count = 5
pub const authors: List<Name> = ["ann", "bo"]

pub fn feed_id(number: Int) -> FeedId { FeedId { curator: authors[number % 2], name: "f{number}" } }

pub data Posted { addon: AddonId, version: Text, tags: List<Name>, at: Int, withdrawn: Int? = none }
pub type Choice = release(Int) | addon(AddonId)
data Picking { feed: FeedId, choice: Choice, is_picked: Bool, at: Int }
data Tagging { release: Int, tags: List<Name>, at: Int }

pub data Model {
  per_tick: Int = 1,  // how many of the model's moments make a tick
  now: Int = 0,
  releases: List<Posted> = [],
  pickings: List<Picking> = [],
  taggings: List<Tagging> = [],
  feeds: Map<FeedId, Definition> = Map(),
}

// A release that could be posted now. Most are of one add-on.
pub fn Model.random_post(self, edit rng: random.Rng) -> Posted {
  name: Name = if rng.below(5) == 0 { "roads" } else { "rails" }
  addon = AddonId { author: authors[rng.below(3) / 2], name }
  Posted {
    addon,
    version: "{random_version(edit rng)}_{@releases.size}",
    tags: random_tags(edit rng),
    at: @now,
  }
}

pub fn random_tag(edit rng: random.Rng) -> Name {
  if rng.below(2) == 0 { "trains" } else { "maps" }
}

// They're in any order, and may repeat.
pub fn random_tags(edit rng: random.Rng) -> List<Name> {
  List.filled_by(rng.below(4), _ => random_tag(edit rng))
}

// Returns the code that the correction is refused with, if it is.
pub fn Model.correct(edit self, release: Int, tags: [Name]) -> Text? {
  if @releases[release].withdrawn is not none { return "withdrawn" }
  if @tags_at(release, @now) == tags { return none }
  if @taggings.count(it => it.release == release) == 20 { return "quota" }
  @taggings.push(Tagging { release, tags, at: @now })
  none
}

pub fn Model.tags_at(self, release: Int, at: Int) -> [Name] {
  latest = @taggings.last_where(it => it.release == release and it.at <= at)
    else return @releases[release].tags
  latest.tags
}

pub fn Model.set_picked(edit self, feed: FeedId, choice: Choice, is_picked: Bool) {
  @pickings.push(Picking { feed, choice, is_picked, at: @now })
}

fn Model.is_picked(self, feed: FeedId, choice: Choice, at: Int) -> Bool {
  latest = @pickings.last_where(it => it.feed == feed and it.choice == choice and it.at <= at)
  latest is some(picking) and picking.is_picked
}

// Returns false if another feed is made from this one.
pub fn Model.delete(edit self, feed: FeedId) -> Bool {
  if @feeds.any((_, rule) => @leads_to(rule, feed)) { return false }
  _ = @feeds.swap_remove(feed)
  @pickings.retain(it => it.feed != feed)
  true
}

// The answers so far to one question. Without them, each delay or `newest` inside another would
// multiply the work.
data Memo {
  has: Map<(FeedId, Int, Int), Bool> = Map(),
  turns: Map<(FeedId, Int, Bool), List<Int>> = Map(),
}

pub fn Model.has(self, feed: FeedId, release: Int, at: Int) -> Bool {
  @passes(:feed(feed), feed, release, at)
}

pub fn Model.passes(self, rule: Definition, feed: FeedId, release: Int, at: Int) -> Bool {
  var memo = Memo {}
  @check(edit memo, rule, feed, release, at)
}

fn Model.check(
  self,
  edit memo: Memo,
  rule: Definition,
  feed: FeedId,
  release: Int,
  at: Int,
) -> Bool {
  posted = @releases[release]
  if at < posted.at or (posted.withdrawn is some(withdrawn) and withdrawn <= at) { return false }
  match rule {
    :picks => @is_picked(feed, :release(release), at) or @is_picked(feed, :addon(posted.addon), at)
    :author(name) => posted.addon.author == name
    :feed(other) => {
      if memo.has.get((other, release, at)) is some(known) { return known }
      found = @feeds.get(other) is some(inner) and @check(edit memo, inner, other, release, at)
      memo.has[(other, release, at)] = found
      found
    }
    :any_of(parts) => parts.any(part => @check(edit memo, part, feed, release, at))
    :all_of(parts) => parts.all(part => @check(edit memo, part, feed, release, at))
    :at_least(vote) =>
      vote.of.count(part => @check(edit memo, part, feed, release, at)) >= vote.count
    :minus(pair) => @check(edit memo, pair.from, feed, release, at)
      and not @check(edit memo, pair.without, feed, release, at)
    :tagged(filter) =>
      @tags_at(release, at).has(filter.tag) and @check(edit memo, filter.of, feed, release, at)
    :delay(delay) => {
      from = at - @moments_in(delay)
      turns = @turns(edit memo, delay.of, feed, release, false).filter(it => from < it <= at)
      ([from] + turns).all(earlier => @check(edit memo, delay.of, feed, release, earlier))
    }
    :newest(of) => @check(edit memo, of, feed, release, at)
      and not @newer_than(release).any(other => @check(edit memo, of, feed, other, at))
  }
}

fn Model.moments_in(self, delay: Delay) -> Int { delay.seconds / tick.seconds() * @per_tick }

// The newer releases of the same add-on.
pub fn Model.newer_than(self, release: Int) -> List<Int> {
  ours = @releases[release]
  List.filled_by(@releases.size, other => other).filter(other => {
    theirs = @releases[other]
    theirs.addon == ours.addon
      and (is_higher(theirs.version, ours.version)
        or (other > release and not is_higher(ours.version, theirs.version)))
  })
}

// The moments at which the release may begin or cease to pass a rule, or with `any_version`, at
// which any of its add-on's may. Those are when someone acted on it, and when a delay from then
// ends.
fn Model.turns(
  self,
  edit memo: Memo,
  rule: Definition,
  feed: FeedId,
  release: Int,
  any_version: Bool,
) -> List<Int> {
  addon = @releases[release].addon
  var found = Set<Int>()
  for other, posted in @releases {
    if other != release and not (any_version and posted.addon == addon) { continue }
    found.extend([posted.at, posted.withdrawn else posted.at])
    for it in @taggings {
      if rule is :tagged(_) and it.release == other { found.add(it.at) }
    }

    if rule is not :picks { continue }
    for it in @pickings {
      if it.feed == feed and (it.choice == :release(other) or it.choice == :addon(addon)) {
        found.add(it.at)
      }
    }
  }

  found.extend(match rule {
    :picks | :author(_) => List<Int>()
    :feed(other) => {
      key = (other, release, any_version)
      if not memo.turns.has(key) {
        inner = @turns(edit memo, @feeds.get(other) else :picks, other, release, any_version)
        memo.turns[key] = inner
      }

      copy memo.turns[key]
    }
    :any_of(parts) | :all_of(parts) =>
      parts.flat_map(part => @turns(edit memo, part, feed, release, any_version))
    :at_least(vote) => @turns(edit memo, :any_of(vote.of), feed, release, any_version)
    :minus(pair) =>
      @turns(edit memo, :any_of([pair.from, pair.without]), feed, release, any_version)
    :tagged(filter) => @turns(edit memo, filter.of, feed, release, any_version)
    :delay(delay) => {
      inner = @turns(edit memo, delay.of, feed, release, any_version)
      inner + inner.map(at => at + @moments_in(delay))
    }
    :newest(of) => @turns(edit memo, of, feed, release, true)
  })

  found.into_list()
}

// The releases that any of these feeds has now, each with the moment since which one always has.
// The latest arrival is first.
pub fn Model.supplied(self, feeds: [FeedId]) -> List<(Int, Int)> {
  var found = List<(Int, Int)>(), memo = Memo {}
  for release in 0..@releases.size {
    var since = @now + 1
    turns = feeds.flat_map(feed => @turns(edit memo, :feed(feed), feed, release, false))
    for at in turns.filter(it => it <= @now).sorted().reversed() {
      if not feeds.any(feed => @check(edit memo, :feed(feed), feed, release, at)) { break }
      since = at
    }

    if since <= @now { found.push((since, release)) }
  }

  found.sorted().reversed()
}

// Whether a feed with this definition would depend on `target`.
pub fn Model.leads_to(self, rule: Definition, target: FeedId) -> Bool {
  match rule {
    :picks | :author(_) => false
    :feed(other) => other == target or @leads_to(@feeds[other], target)
    :any_of(parts) | :all_of(parts) => parts.any(part => @leads_to(part, target))
    :at_least(vote) => vote.of.any(part => @leads_to(part, target))
    :minus(pair) => @leads_to(pair.from, target) or @leads_to(pair.without, target)
    :tagged(filter) => @leads_to(filter.of, target)
    :delay(delay) => @leads_to(delay.of, target)
    :newest(of) => @leads_to(of, target)
  }
}

// A random definition, which may name any of these feeds.
pub fn random_definition(edit rng: random.Rng, feeds: [FeedId], depth: Int = 2) -> Definition {
  if depth == 0 or rng.below(5) == 0 {
    kind = rng.below(6)
    if kind == 0 { return :author(authors[rng.below(2)]) }
    return if kind <= 2 or feeds.is_empty() { :picks } else { :feed(feeds[rng.below(feeds.size)]) }
  }

  first = random_definition(edit rng, feeds, depth - 1)
  second = random_definition(edit rng, feeds, depth - 1)
  match rng.below(13) {
    0 | 1 => :any_of([first, second])
    2 => :all_of([first, second])
    3 => {
      // The wrappers keep the three parts distinct, which the service insists on.
      third = random_definition(edit rng, feeds, depth - 1)
      :at_least(AtLeast { count: 2, of: [first, :any_of([second]), :all_of([third])] })
    }
    4 | 5 => :minus(Minus { from: first, without: second })
    6 | 7 => :tagged(Tagged { tag: random_tag(edit rng), of: first })
    8..=10 => :newest(first)
    else => :delay(Delay { seconds: (1 + rng.below(2)) * tick.seconds(), of: first })
  }
}

// The numbers that a version begins with, and whether a `-` comes straight after them.
fn numbers_in(version: Str) -> (List<Int>, Bool) {
  var numbers = List<Int>()
  for part in (version.strip_prefix("v") else version.strip_prefix("V") else version).split('.') {
    size = part.bytes.find_where(byte => not byte.is_digit()) else part.size
    numbers.push(part[..size].to_int() else break)
    if size < part.size { return (numbers, part[size] == '-') }
  }

  (numbers, false)
}

// Whether one version is newer than another, whichever was posted later.
pub fn is_higher(version: Str, other: Str) -> Bool {
  ((ours, has_dash), (theirs, other_has_dash)) = (numbers_in(version), numbers_in(other))
  for i in 0..max(ours.size, theirs.size) {
    (our, their) = (ours.get(i) else 0, theirs.get(i) else 0)
    if our != their { return our > their }
  }

  other_has_dash and not has_dash
}

const version_pieces: List<Text> = [
  "0", "1", "1", "2", "9", ".", ".", ".0", "-", "+", "v", "V", "x",
]

pub fn random_version(edit rng: random.Rng) -> Text {
  var version = ""
  for _ in 0..1 + rng.below(6) { version.add(version_pieces[rng.below(version_pieces.size)]) }
  version
}
