// Checks that a read is refused in time as too expensive, and which feed is blamed.
import json { Json }
import web
import ./check { check }
import ./members { Member }

data Refusal is Json { error: Text, feeds: List<Text> = [] }

pub fn check_refused(reader: Member, path: Url, blamed: Str) {
  began = Clock.monotonic()
  :response(reply) = reader.api.send(path, web.Request { timeout: 40s }) else panic("no reply")
  took = Clock.monotonic() - began
  check(reply.status == 503, "{Str(path)} gets 503, and not {reply.status} after {took}")
  check(took < 10s, "{Str(path)} is refused within 10 seconds, and not {took}")

  Refusal { error, feeds } = json.decode<Refusal>(reply.body)
  check(error == "too_expensive" and feeds == [blamed], "{blamed} is blamed, and not {feeds}")
}
