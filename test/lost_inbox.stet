// Runs the built server with 40,000 withdrawals that a subscriber's feeds have nothing to do with.
import tasks
import ./helpers/check { check }
import ./helpers/members { Member, join }
import ./helpers/server { start }
import ./helpers/terms { any_of, author, newest }

fn check_inbox(sam: Member, release: Str, when: Str) {
  began = Clock.monotonic()
  entries = sam.inbox()
  took = Clock.monotonic() - began
  check(entries is [entry] and entry.release.id == release, "Sam has just rails 1 {when}")
  check(took < 1s, "his inbox takes under a second {when}, and not {took}")
}

fn main() {
  var server = start()
  (ed, sam) = (join("ed"), join("sam"))
  release = ed.post(1)
  for curator in [join("ann"), join("bo")] {
    for number in 0..100 {
      curator.define("n{number}", newest(author("ed")))
      sam.subscribe(curator, "n{number}")
    }
  }

  strangers = List.filled_by(8, number => join("vic{number}"))
  junk = tasks.map_index(40_000, max_tasks: 64, at => strangers[at % 8].post(at / 8 + 1))
  strangers[0].define("mine", newest(any_of(strangers.map(stranger => author(stranger.name)))))
  _ = tasks.sleep(2s)  // for the background work
  tasks.each_index(junk.size, max_tasks: 64, at => strangers[at % 8].withdraw(junk[at]))
  check_inbox(sam, release, "straight afterwards")

  server.kill_and_restart()
  check_inbox(sam, release, "after a kill")
  ed.withdraw(ed.post(2))
  check_inbox(sam, release, "once rails 2 is withdrawn")
  server.stop()
}
