// Runs the built server with little memory.
import tasks
import ./helpers/check { check }
import ./helpers/costly_feeds { define_doubling }
import ./helpers/full_store { fill_the_store }
import ./helpers/many_feeds { define_2000_feeds, define_many }
import ./helpers/members { join }
import ./helpers/server { start_small }
import ./helpers/terms { author, delay, feed, minus }

// The vandal's feeds have 64 stays for each of 5,000 releases, which would take gigabytes to save.
fn withstand_hoarding() {
  server = start_small("small", "512M")
  (victim, vandal) = (join("victim"), join("vandal"))
  _ = tasks.map_index(4_999, max_tasks: 16, version => victim.post(version))
  define_doubling(vandal, author(victim.name), 6)
  for number in 7..100 { _ = vandal.try_define("{number}", feed("vandal/f6")) }
  _ = tasks.sleep(8s)  // for the background work

  release = victim.post(5_000)
  join("newcomer").define("all", author(victim.name))
  check(vandal.entries("99")[0].release.id == release, "the vandal's last feed is up to date")
  server.stop()
}

// Taking back this pick adds an entry to each of Bo's feeds.
fn take_out_when_full() {
  server = start_small("full")
  (ann, bo) = (join("ann"), join("bo"))
  release = ann.post(1)
  ann.define("blocked", `"picks"`)
  ann.pick("blocked", release)
  for number in 0..10 {
    bo.define("{number}", minus(author("ann"), delay(1, feed("ann/blocked"))))
  }

  fill_the_store()
  check(bo.entries("0").is_empty(), "the pick keeps the release out")
  ann.take_back("blocked", release)
  check(bo.entries("0").size == 1, "a pick can still be taken back")
  ann.withdraw(release)
  check(bo.entries("0").is_empty(), "a release can still be withdrawn")
  server.stop()
}

fn withdraw_from_2000_feeds() {
  var server = start_small("followed")
  ann = join("ann")
  release = ann.post(1)
  feeds = define_2000_feeds(author("ann"))

  fill_the_store()
  check(feeds.all_have([release]), "every feed has the release")
  ann.withdraw(release)
  check(feeds.all_have([]), "every feed is empty at once")
  server.kill_and_restart()
  check(feeds.all_have([]), "they're empty after a kill")
  server.stop()
}

fn take_back_what_50_feeds_subtract() {
  var server = start_small("subtracted")
  (ann, bo, di) = (join("ann"), join("bo"), join("di"))
  (release, other) = (ann.post(1), ann.post(2))
  di.define("blocked", `"picks"`)
  di.pick("blocked", release)
  feeds = define_many([bo], 50, minus(author("ann"), feed("di/blocked")))

  fill_the_store()
  check(feeds.all_have([other]), "the pick keeps the release out")
  di.take_back("blocked", release)
  check(feeds.all_have([release, other]), "every feed has both releases at once")
  server.kill_and_restart()
  check(feeds.all_have([release, other]), "they have both after a kill")
  server.stop()
}

fn main() {
  withstand_hoarding()
  take_out_when_full()
  withdraw_from_2000_feeds()
  take_back_what_50_feeds_subtract()
}
