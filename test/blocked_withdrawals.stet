// Runs the built server with many strangers who keep making costly changes.
import exec
import tasks
import web
import ./heavy { define_stays, heavy_with, make_costly }
import ./members { Member, check, join, start }

const requests_at_once = 120

fn check_prompt<E>(what: Str, act: fn() fails E) {
  began = Clock.monotonic()
  act() catch _ { panic("expected that {what} succeeds") }
  took = Clock.monotonic() - began
  check(took < 5s, "{what} takes under 5 seconds, and not {took}")
}

// Takes things out while the strangers' requests go on. Those are numbered, and may be refused.
fn take_out_during(name: Str, request: concurrent fn(Int) -> web.SendResult) {
  (ed, ann) = (join("ed-{name}"), join("ann-{name}"))
  releases = List.filled_by(3, at => ed.post(at + 1))
  ann.define("best", `"picks"`)
  ann.pick("best", releases[2])

  _ = tasks.race(
    () => {
      _ = tasks.sleep(2s)
      for release in releases[..2] {
        check_prompt("a withdrawal during {name}", () => ed.withdraw(release))
      }

      check_prompt("taking a pick back during {name}", () => ann.take_back("best", releases[2]))
    },
    () => tasks.each_index(requests_at_once, max_tasks: requests_at_once, first => {
      var number = first
      while not tasks.is_canceled() {
        _ = request(number)
        number += requests_at_once
      }
    }),
  )
}

fn pick_for_heavy_feeds(strangers: [Member]) {
  vic = join("vic")
  junk = List.filled_by(450, at => vic.post(at + 1))
  define_stays(vic, "vic")
  for stranger in strangers { stranger.define("heavy", heavy_with(vic, `"picks"`)) }
  make_costly(vic)
  take_out_during("picks", number => {
    stranger = strangers[number % strangers.size]
    release = junk[number / strangers.size % junk.size]
    stranger.api.send("/feeds/{stranger.name}/heavy/picks/{release}", web.Request { method: "PUT" })
  })
}

fn main() {
  server = start()
  strangers = List.filled_by(60, number => join("stranger{number}"))
  pick_for_heavy_feeds(strangers)
  check(exec.stop(server, :term, 20s) is :exited(0), "the server stops cleanly")
}
