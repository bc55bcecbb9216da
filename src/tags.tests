import ./helpers { day }
import ./timeline { Span }

test "a tag lasts from the correction that adds it until the one that drops it" {
  corrections = [
    Correction { replaced: ["trians", "maps"], at: day(1) },
    Correction { replaced: ["maps", "trains"], at: day(2) },
    Correction { replaced: ["maps"], at: day(3) },
  ]

  (tag, spans): (Name, List<Span>) = each(
    ("maps", [Span { from: start_of_time, until: end_of_time }]),
    ("trians", [Span { from: start_of_time, until: day(1) }]),
    ("trains", [Span { from: day(1), until: day(2) }, Span { from: day(3), until: end_of_time }]),
    ("boats", []),
  )

  expect times_with(tag, ["trains", "maps"], corrections).spans == spans
}

test "tags that were replaced at the moment they were given never counted" {
  corrections = [
    Correction { replaced: [], at: day(1) },
    Correction { replaced: ["trains"], at: day(1) },
  ]

  expect times_with("trains", [], corrections).is_empty()
}
