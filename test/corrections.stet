// Runs the built server with corrections that concern thousands of feeds or versions, and with a
// full store.
import tasks
import ./helpers/check { check }
import ./helpers/full_store { fill_the_store, longest_tags }
import ./helpers/many_feeds { define_2000_feeds }
import ./helpers/members { join }
import ./helpers/server { start, start_small }
import ./helpers/terms { author, newest, staggered, tagged }

fn reach_2000_feeds_and_fill_the_store() {
  var server = start_small("filtered")
  ed = join("ed")
  (release, other) = (ed.post(1), ed.post(2))
  feeds = define_2000_feeds(tagged(longest_tags(20)[0], author("ed")))

  for round in 1..20 {
    check(ed.correct(release, longest_tags(round)) == 200, "it's corrected")
  }

  check(feeds.all_have([]), "no feed has it before it has the tag")
  check(ed.correct(release, longest_tags(20)) == 200, "it's corrected a 20th time")
  server.kill_and_restart()
  check(feeds.all_have([release]), "every feed has it, though the server was killed at once")

  fill_the_store()
  check(ed.correct(other, longest_tags(20)) == 507, "a full store has no room for a correction")
  check(ed.correct(release, longest_tags(20)) == 200, "the same list needs no room")
  check(feeds.all_have([release]), "neither changed a feed")
  ed.withdraw(release)
  check(feeds.all_have([]), "a release with 20 corrections can still be withdrawn")
  server.stop()
}

// The vandal's feed can't be worked out in one change, and has to be for each correction.
fn choose_among_5000_versions() {
  server = start()
  (ed, ann, vandal) = (join("ed"), join("ann"), join("vandal"))
  releases = tasks.map_index(5_000, max_tasks: 16, version => ed.post(version))
  _ = tasks.map(releases[..4_999], max_tasks: 16, release => {
    check(ed.correct(release, ["stable"]) == 200, "each version is corrected")
  })

  source = tagged("stable", author("ed"))
  ann.define("new", newest(source))
  vandal.define("wide", newest(staggered(32, source)))
  check(ann.has_just("new", releases[4_998]), "the newest version with the tag is kept")
  check(ed.correct(releases[4_999], ["stable"]) == 200, "the author can still add a tag")
  check(ann.has_just("new", releases[4_999]), "that version takes over at once")
  check(ed.correct(releases[4_999], []) == 200, "the author can still drop a tag")
  check(ann.has_just("new", releases[4_998]), "the older version is back at once")
  server.stop()
}

fn main() {
  reach_2000_feeds_and_fill_the_store()
  choose_among_5000_versions()
}
