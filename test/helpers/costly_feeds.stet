// Builds feeds that are costly to work out.
import ./check { check }
import ./members { Member }
import ./terms { any_of, author, delay, feed, minus, newest }

// Makes the feeds f0, f1 and so on, up to `last`. Each gives a release twice as many stays as the
// one before.
pub fn define_doubling(curator: Member, source: Str, last: Int) {
  curator.define("f0", minus(source, delay(1 << 24, source)))
  for level in 1..=last {
    (inside, seconds) = (feed("{curator.name}/f{level - 1}"), 1 << (24 - level))
    outside = minus(source, inside)
    halves = [minus(inside, delay(seconds, inside)), minus(outside, delay(seconds, outside))]
    curator.define("f{level}", any_of(halves))
  }
}

// Makes Vic's feeds b0 to b3, which give each of this author's releases 64 stays between them, and
// vic/short, which doesn't read them yet.
pub fn define_stays(vic: Member, name: Str) {
  for number in 0..4 {
    parts = List.filled_by(16, at => {
      seconds = 1_000 * (16 * number + at + 1)
      minus(delay(seconds, author(name)), delay(seconds + 1, author(name)))
    })

    vic.define("b{number}", any_of(parts))
  }

  vic.define("short", `"picks"`)
}

// A definition that has this part, and whatever vic/short has.
pub fn heavy_with(vic: Member, part: Str) -> Text {
  var nested = feed("{vic.name}/short")
  for _ in 0..12 { nested = newest(nested) }
  any_of([Text(part)] + List.filled(7, nested))
}

// Has vic/short read those stays, so that each heavy feed takes about a second to work out for
// 450 versions.
pub fn make_costly(vic: Member) {
  rule = newest(any_of(List.filled_by(4, number => feed("{vic.name}/b{number}"))))
  check(vic.try_define("short", rule).status == 200, "vic/short is redefined")
}
