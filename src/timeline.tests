import tasks
import ./helpers { day }

// Reads a picture with a character for each day, in which # means that the release is there.
fn drawn(picture: Str) -> Timeline {
  var days = List<Timeline>()
  for number, mark in picture.bytes {
    if mark == '#' {
      days.push(starting(day(number)).without(starting(day(number + 1))))
    }
  }

  at_least(1, days)
}

test "two of three" {
  expect at_least(2, [drawn("####...."), drawn("..####.."), drawn("#....###")]) == drawn("#.##.#..")
}

test "one timeline is taken from another" {
  expect drawn("######").without(drawn(".##..###")) == drawn("#..##")
}

test "a delay holds back each arrival, and no departure" {
  expect drawn("#####.##.####").delayed(48h) == drawn("..###......##")
}

test "a handover from one source to another isn't a break" {
  either = at_least(1, [drawn("###..."), drawn("...###")])
  expect either.since(day(5)) == day(0)
  expect either.delayed(96h) == drawn("....##")
}

test "a span includes its start and not its end" {
  timeline = drawn(".#.")
  expect not timeline.has(day(1) - 1us) and timeline.has(day(1))
  expect timeline.has(day(2) - 1us) and not timeline.has(day(2))
}

test "a delay that goes past the end of time never ends" {
  expect starting(end_of_time - 1h).delayed(2h).is_empty()
}

test "each moment goes to the first timeline that has it" {
  pictures = ["..##....", "........", ".#####..", "..#.....", "####.###"]
  firsts = ["..##....", "........", ".#..##..", "........", "#.....##"]
  size = each(0..=5)
  expect first_at_each_time(pictures[..size].map(drawn)) == firsts[..size].map(drawn)
}

test "that's quick even if no two of an author's 5,000 releases overlap" {
  apart = List.filled_by(5_000, number => starting(day(2 * number)).ended_at(day(2 * number + 1)))
  expect tasks.isolated(
    limits: tasks.Limits { cpu: :total(500ms) },
    () => first_at_each_time(apart),
  ) == apart
}
