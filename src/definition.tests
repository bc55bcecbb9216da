import ./helpers { day }

fn parse(text: Str) -> Definition { json.decode_strict<Definition>(text) }

// "Anything chosen by two of these three, minus that one, after a week's delay."
const example = `
  {"delay": {"seconds": 604800, "of": {"minus": {
    "from": {"at_least": {"count": 2, "of": [{"feed": "x/a"}, {"feed": "x/b"}, {"feed": "x/c"}]}},
    "without": {"feed": "x/d"}}}}}
  `

fn feed(name: Name) -> FeedId { FeedId { curator: "x", name } }

// A release that Ann posted on day 0, and the day on which each feed took it.
fn chosen(days: [(Name, Int)]) -> Facts {
  Facts {
    id: "r0",
    version: "1",
    author: "ann",
    tags: ["trains"],
    corrections: [],
    published: timeline.starting(day(0)),
    picked: timeline.empty(),
    addon_picked: timeline.empty(),
    feeds: Map.of(days, ((name, number)) => (feed(name), timeline.starting(day(number)))),
  }
}

fn Definition.for_one(self, facts: Facts) -> Timeline { copy @evaluate([facts])[0] }

test "the spec's example waits a week from the second vote, and ends at a veto" {
  rule = parse(example)
  expect rule.for_one(chosen([("a", 1)])).is_empty()
  expect rule.for_one(chosen([("a", 1), ("c", 3), ("b", 5)])) == timeline.starting(day(10))
  expect rule.for_one(chosen([("a", 1), ("c", 3), ("d", 10)])).is_empty()
  expect rule.for_one(chosen([("a", 1), ("c", 3), ("d", 12)])).spans
    == [timeline.Span { from: day(10), until: day(12) }]
}

test "releases are filtered by author and by tag" {
  expect parse(`{"tagged": {"tag": "trains", "of": {"author": "ann"}}}`)
    .for_one(chosen([]))
    .has(day(0))
  expect parse(`{"tagged": {"tag": "boats", "of": {"author": "ann"}}}`)
    .for_one(chosen([]))
    .is_empty()
  expect parse(`{"author": "bo"}`).for_one(chosen([])).is_empty()
}

test "a delay around a tagged term waits from the correction, and one inside it doesn't" {
  facts = Facts { ..chosen([]), corrections: [Correction { replaced: ["trians"], at: day(30) }] }
  around =
    `{"delay": {"seconds": 86400, "of": {"tagged": {"tag": "trains", "of": {"author": "ann"}}}}}`
  inside =
    `{"tagged": {"tag": "trains", "of": {"delay": {"seconds": 86400, "of": {"author": "ann"}}}}}`
  expect parse(around).for_one(facts) == timeline.starting(day(31))
  expect parse(inside).for_one(facts) == timeline.starting(day(30))
  expect parse(around.replace("trains", "trians")).for_one(facts).spans
    == [timeline.Span { from: day(1), until: day(30) }]
}

test "sources are found wherever they are, once each" {
  expect parse(example).sources() == Sources { feeds: [feed("a"), feed("b"), feed("c"), feed("d")] }

  rule = parse(`
    {"any_of": ["picks", {"author": "ann"},
      {"tagged": {"tag": "t", "of": {"all_of": [{"author": "ann"}, {"feed": "x/a"}]}}}]}
    `)
  expect rule.sources()
    == Sources { feeds: [feed("a")], authors: ["ann"], has_picks: true, has_tagged: true }
}

test "what makes no sense can't be read" {
  text = each(
    `{"any_of": []}`,
    `{"all_of": []}`,
    `{"at_least": {"count": 0, "of": ["picks"]}}`,
    `{"delay": {"seconds": -1, "of": "picks"}}`,
    `{"delay": {"seconds": 31622401, "of": "picks"}}`,
    `{"feed": "trains"}`,
    `{"feed": "x/a", "author": "ann"}`,
  )
  expect parse(text) fails json.Error { .. }
}

fn nested(depth: Int) -> Definition {
  if depth == 1 { :picks } else { :any_of([nested(depth - 1)]) }
}

fn wide(terms: Int) -> Definition { :any_of(List.filled(terms - 1, Definition.picks)) }

test "flaws are found" {
  expect parse(example).flaw() is none
  expect wide(100).flaw() is none and wide(101).flaw() == :too_many_terms
  expect nested(16).flaw() is none and nested(17).flaw() == :too_deep
  expect parse(`{"at_least": {"count": 2, "of": ["picks"]}}`).flaw() == :count_too_high
  expect parse(`{"at_least": {"count": 2, "of": ["picks", "picks"]}}`).flaw() == :repeated_part
}
