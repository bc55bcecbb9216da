// Runs the built server with many strangers who keep making costly changes.
import json
import tasks
import web
import ./helpers/check { check }
import ./helpers/costly_feeds { define_stays, heavy_with, make_costly }
import ./helpers/members { Member, join }
import ./helpers/server { start }
import ./helpers/terms { any_of, author, delay, feed }

fn check_prompt<E>(what: Str, act: fn() fails E) {
  began = Clock.monotonic()
  act() catch _ { panic("expected that {what} succeeds") }
  took = Clock.monotonic() - began
  check(took < 5s, "{what} takes under 5 seconds, and not {took}")
}

// Takes things out while the strangers' requests go on. Those are numbered, and may be refused.
fn take_out_during(name: Str, at_once: Int, request: concurrent fn(Int) -> web.SendResult) {
  (ed, ann) = (join("ed-{name}"), join("ann-{name}"))
  releases = List.filled_by(3, at => ed.post(at + 1))
  ann.define("best", `"picks"`)
  ann.pick("best", releases[2])

  _ = tasks.race(
    () => {
      _ = tasks.sleep(2s)
      for release in releases[..2] {
        check_prompt("a withdrawal during {name}", () => ed.withdraw(release))
      }

      check_prompt("taking a pick back during {name}", () => ann.take_back("best", releases[2]))
    },
    () => tasks.each_index(at_once, max_tasks: at_once, first => {
      var number = first
      while not tasks.is_canceled() {
        _ = request(number)
        number += at_once
      }
    }),
  )
}

fn pick_for_heavy_feeds(strangers: [Member]) {
  vic = join("vic")
  junk = List.filled_by(450, at => vic.post(at + 1))
  define_stays(vic, "vic")
  for stranger in strangers { stranger.define("heavy", heavy_with(vic, `"picks"`)) }
  make_costly(vic)
  take_out_during("picks", 120, number => {
    stranger = strangers[number % strangers.size]
    release = junk[number / strangers.size % junk.size]
    stranger.api.send("/feeds/{stranger.name}/heavy/picks/{release}", web.Request { method: "PUT" })
  })
}

// Makes 3,000 feeds that each follow all the strangers and the 30 feeds before. Returns the last.
fn define_dense(strangers: [Member]) -> Text {
  authors = any_of(strangers.map(stranger => author(stranger.name)))
  var made = List<Text>()
  for stranger in strangers {
    for number in 0..50 {
      stranger.define("{number}", any_of([authors, any_of([`"picks"`] + made.last_items(30))]))
      made.push(feed("{stranger.name}/{number}"))
    }
  }

  copy made[made.size - 1]
}

// A post leaves work for each of those feeds, and the search for a loop goes through them all.
fn change_a_dense_network(strangers: [Member]) {
  last = define_dense(strangers)
  for stranger in strangers {
    stranger.define("source", `"picks"`)
    stranger.define("reader", feed("{stranger.name}/source"))
  }

  take_out_during("changes", 360, number => {
    stranger = strangers[number % strangers.size]
    if number % 7 < 4 {
      body = json.object().put("addon", "junk").put("version", "{number}").finish()
      stranger.api.send("/releases", web.Request { method: "POST", body: :json(body) })
    } else {
      body: Text = "\{\"definition\":{delay(number + 1, last)}}"
      stranger.api.send("/feeds/{stranger.name}/source", web.Request {
        method: "PUT",
        body: :json(body),
      })
    }
  })
}

fn main() {
  server = start()
  strangers = List.filled_by(60, number => join("stranger{number}"))
  pick_for_heavy_feeds(strangers)
  change_a_dense_network(strangers)
  server.stop()
}
