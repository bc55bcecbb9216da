// How the scripts build feeds that are too expensive, and check who is blamed.
import json { Json }
import web
import ./check { check }
import ./members { Member }
import ./terms { any_of, delay, feed, minus }

data Refusal is Json { error: Text, feeds: List<Text> = [] }

pub fn check_refused(reader: Member, path: Url, blamed: Str) {
  began = Clock.monotonic()
  :response(reply) = reader.api.send(path, web.Request { timeout: 40s }) else panic("no reply")
  took = Clock.monotonic() - began
  check(reply.status == 503, "{Str(path)} gets 503, and not {reply.status} after {took}")
  check(took < 10s, "{Str(path)} is refused within 10 seconds, and not {took}")

  Refusal { error, feeds } = json.decode<Refusal>(reply.body)
  check(error == "too_expensive" and feeds == [blamed], "{blamed} is blamed, and not {feeds}")
}

// Makes the feeds `prefix` 0 to `last`. Each has twice as many stays as the one before.
pub fn define_halving(curator: Member, prefix: Str, source: Str, last: Int) {
  curator.define("{prefix}0", minus(source, delay(1 << 24, source)))
  for level in 1..=last {
    (inside, seconds) = (feed("{curator.name}/{prefix}{level - 1}"), 1 << (24 - level))
    outside = minus(source, inside)
    halves = [minus(inside, delay(seconds, inside)), minus(outside, delay(seconds, outside))]
    curator.define("{prefix}{level}", any_of(halves))
  }
}
