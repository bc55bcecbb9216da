// Runs the built server with a full store, in which 2,000 feeds fall back to an older version.
import ./helpers/check { check }
import ./helpers/full_store { fill_the_store }
import ./helpers/many_feeds { define_2000_feeds }
import ./helpers/members { join }
import ./helpers/server { start_small }
import ./helpers/terms { author, feed, minus, newest }

fn main() {
  var server = start_small("newest")
  (ed, bo, di) = (join("ed"), join("bo"), join("di"))
  (first, second) = (ed.post(1), ed.post(2))
  feeds = define_2000_feeds(newest(author("ed")))

  di.define("picks", `"picks"`)
  di.pick_addon("picks", ed)
  bo.define("rest", minus(author("ed"), feed("di/picks")))

  fill_the_store()
  check(feeds.all_have([second]), "every feed has version 2")
  ed.withdraw(second)
  check(feeds.all_have([first]), "every feed has version 1 at once")
  check(bo.entries("rest").is_empty(), "the add-on's pick keeps it out")
  di.take_back_addon("picks", ed)
  check(bo.has_just("rest", first), "taking that back lets it in at once")

  server.kill_and_restart()
  check(feeds.all_have([first]) and bo.has_just("rest", first), "that's so after a kill")
  server.stop()
}
