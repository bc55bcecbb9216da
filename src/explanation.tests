import random
import ./model { Model }
import ./world { World, release_id, time_of }

// Checks each term's verdict against the model.
fn check_reason(reason: Reason, rule: Definition, plain: Model, feed: FeedId, release: Int) {
  expect reason.present == plain.passes(rule, feed, release, plain.now)
  inner: List<Definition> = match rule {
    :picks | :author(_) | :feed(_) => []
    :any_of(parts) | :all_of(parts) => copy parts
    :at_least(vote) => copy vote.of
    :minus(pair) => [pair.from, pair.without]
    :tagged(filter) => [filter.of]
    :delay(delay) => [delay.of]
    :newest(of) => [of]
  }

  winner = if rule is :newest(of)
      and plain.passes(of, feed, release, plain.now)
      and not reason.present {
    plain.newer_than(release).first_where(other => plain.passes(rule, feed, other, plain.now))
  } else {
    none
  }

  expect reason.superseded_by == winner.map(release_id)
  if winner is some(newer) {
    expect reason.because == "it's superseded by version {plain.releases[newer].version}"
  }

  reasons = reason.parts else []
  expect reasons.size == inner.size
  for i, part in inner { check_reason(reasons[i], part, plain, feed, release) }
}

// The first tick from `start` on at which the feeds do or don't supply the release. Five feeds of
// two delays each can't put anything off for more than 20 ticks.
fn first_tick(plain: Model, feeds: [FeedId], release: Int, start: Int, present: Bool) -> Int? {
  for at in start..=plain.now + 20 {
    if feeds.any(feed => plain.has(feed, release, at)) == present { return at }
  }

  none
}

test "an explanation agrees with the model, in every term and about what's to come" (seed: u32) {
  var rng = random.new(seed)
  var run = World { budget: world.random_budget(edit rng) }
  for _ in 0..80 {
    run.step(edit rng)
    plain = copy run.model
    if plain.releases.is_empty() { continue }

    release = rng.below(plain.releases.size)
    asked = plain.feeds.keys().filter(_ => rng.below(3) == 0)
    answer = of(run.state, asked, release_id(release), run.now())
    expect answer.supplied_by == asked.filter(feed => plain.has(feed, release, plain.now))
    expect answer.present == not answer.supplied_by.is_empty()
    expect answer.since
      == plain.supplied(asked).first_where(it => it.1 == release).map(it => time_of(it.0))

    arrival = first_tick(plain, asked, release, plain.now, true)
    departure = if arrival is some(at) {
      first_tick(plain, asked, release, at, false)
    } else {
      none
    }

    expect answer.arrives_at == if answer.present { none } else { arrival.map(time_of) }
    expect answer.leaves_at == departure.map(time_of)

    involved = plain.feeds.keys().filter(feed => asked.any(top => plain.leads_to(:feed(top), feed)))
    expect answer.feeds.map(it => copy it.feed).sorted() == involved.sorted()
    for it in answer.feeds {
      check_reason(it.reason, plain.feeds[it.feed], plain, it.feed, release)
    }
  }
}

test "each term says why in words" {
  facts = Facts {
    id: "r0",
    version: "1",
    author: "ann",
    tags: ["trains"],
    corrections: [],
    published: timeline.starting(time_of(0)),
    picked: timeline.starting(time_of(0)).ended_at(time_of(1)),
    addon_picked: timeline.empty(),
    feeds: Map.of_pairs([(FeedId { curator: "bo", name: "a" }, timeline.starting(time_of(1)))]),
  }

  (rule, words) = each(
    (`"picks"`, "the curator took the pick back at 1970-01-01T01:00:00.000Z"),
    (`{"author":"bo"}`, "it's by ann, and not bo"),
    (`{"any_of":["picks",{"author":"ann"}]}`, "it's in 1 of 2, and needs 1"),
    (`{"all_of":["picks",{"author":"ann"}]}`, "it's in 1 of 2, and needs 2"),
    (
      `{"minus":{"from":{"author":"ann"},"without":{"feed":"bo/a"}}}`,
      "it's excluded: it's in bo/a",
    ),
    (`{"minus":{"from":{"feed":"bo/b"},"without":"picks"}}`, "it isn't included: it isn't in bo/b"),
    (`{"minus":{"from":{"feed":"bo/a"},"without":"picks"}}`, "it's included, and isn't excluded"),
    (`{"tagged":{"tag":"boats","of":{"feed":"bo/a"}}}`, "it isn't tagged boats"),
    (
      `{"tagged":{"tag":"trains","of":{"feed":"bo/b"}}}`,
      "it's tagged trains, but it isn't in bo/b",
    ),
    (`{"tagged":{"tag":"trains","of":{"author":"ann"}}}`, "it's tagged trains, and it's by ann"),
    (`{"newest":{"feed":"bo/a"}}`, "it's the newest version that qualifies: it's in bo/a"),
    (`{"newest":{"feed":"bo/b"}}`, "it isn't in bo/b"),
    (`{"delay":{"seconds":1,"of":{"feed":"bo/b"}}}`, "it isn't in bo/b"),
    (
      `{"delay":{"seconds":3600,"of":{"feed":"bo/a"}}}`,
      "it has qualified since 1970-01-01T01:00:00.000Z, and its wait ended at 1970-01-01T02:00:00.000Z",
    ),
    (
      `{"delay":{"seconds":3601,"of":{"feed":"bo/a"}}}`,
      "it has qualified since 1970-01-01T01:00:00.000Z, but has to wait until 1970-01-01T02:00:01.000Z",
    ),
  )

  expect reason_for(json.decode<Definition>(rule), [facts], 0, time_of(2)).because == words
}

test "a reason for picks says which kind of pick has the release" {
  (unpicked, open) = (timeline.empty(), timeline.starting(time_of(0)))
  (picked, addon_picked, words) = each(
    (unpicked, open, "the curator picked its add-on at 1970-01-01T00:00:00.000Z"),
    (open, open.ended_at(time_of(3)), "the curator picked it at 1970-01-01T00:00:00.000Z"),
    (
      timeline.starting(time_of(3)),
      open,
      "the curator picked it at 1970-01-01T03:00:00.000Z, and its add-on at 1970-01-01T00:00:00.000Z",
    ),
    (
      unpicked,
      open.ended_at(time_of(3)),
      "the curator took the pick back at 1970-01-01T03:00:00.000Z",
    ),
    (unpicked, open.ended_at(time_of(1)), "the curator hasn't picked it"),
  )

  published = timeline.starting(time_of(2))
  facts = Facts {
    id: "r0",
    version: "1",
    author: "ann",
    tags: [],
    corrections: [],
    published,
    picked,
    addon_picked,
    feeds: Map(),
  }

  expect reason_for(:picks, [facts], 0, time_of(4)).because == words
}
