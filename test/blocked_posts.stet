// Runs the built server with a stranger's costly feeds over an author's releases.
import json { Json }
import tasks
import web
import ./helpers/check { check }
import ./helpers/costly_feeds { define_stays, heavy_with, make_costly }
import ./helpers/members { Entry, Member, join }
import ./helpers/server { start }
import ./helpers/terms { author, tagged }

data Answer is Json { entries: List<Entry> = [], error: Text = "" }

// Returns Ed's first release.
fn build(ed: Member, vic: Member, versions: Int, copies: Int) -> Text {
  releases = List.filled_by(versions, at => ed.post(at + 1))
  define_stays(vic, ed.name)
  for number in 0..copies {
    vic.define("heavy{number}", heavy_with(vic, tagged("t", author(ed.name))))
  }

  make_costly(vic)
  copy releases[0]
}

fn post_and_correct(versions: Int) {
  (ed, vic) = (join("ed{versions}"), join("vic{versions}"))
  first = build(ed, vic, versions, 1)
  _ = tasks.sleep(2s)  // for the background work
  _ = ed.post(versions + 1)
  check(ed.correct(first, ["t"]) == 200, "Ed can correct one of {versions} versions")

  :response(reply) = ed.api.send("/feeds/{vic.name}/heavy0/entries", web.Request { timeout: 40s })
    else panic("no reply")
  Answer { entries, error } = json.decode<Answer>(reply.body)
  check(
    error == "too_expensive" or entries.map(entry => copy entry.release.id) == [first],
    "the heavy feed has just that release, or is refused",
  )
}

fn post_meanwhile() {
  flo = join("flo")
  _ = build(join("ed"), join("vic"), 450, 60)
  times = List.filled_by(40, version => {
    _ = tasks.sleep(200ms)
    began = Clock.monotonic()
    _ = flo.post(version)
    Clock.monotonic() - began
  })

  check(times.count(time => time < 250ms) > 20, "most of Flo's posts are prompt")
}

fn main() {
  server = start()
  for versions in [450, 300, 400, 500, 600, 2_000] { post_and_correct(versions) }
  post_meanwhile()
  server.stop()
}
