// Runs the built server with a feed that's far too expensive to read.
import ./helpers/blame { check_refused }
import ./helpers/check { check }
import ./helpers/costly_feeds { define_doubling }
import ./helpers/members { join }
import ./helpers/server { start }
import ./helpers/terms { author, feed }

fn main() {
  server = start()
  (ann, eve, sam) = (join("ann"), join("eve"), join("sam"))
  release = ann.post(1)
  ann.define("all", author("ann"))
  define_doubling(eve, author("ann"), 24)
  eve.define("top", feed("eve/f24"))
  sam.subscribe(ann, "all")
  sam.subscribe(eve, "top")

  check_refused(sam, "/inbox", "eve/top")
  check_refused(sam, "/inbox/why/{release}", "eve/top")
  check_refused(sam, "/feeds/eve/top/entries", "eve/top")
  check_refused(sam, "/feeds/eve/top/why/{release}", "eve/top")

  sam.unsubscribe(eve, "top")
  [entry] = sam.inbox() else panic("expected that the inbox has one release")
  check(entry.release.id == release and entry.supplied_by == ["ann/all"], "ann/all supplies it")
  server.stop()
}
