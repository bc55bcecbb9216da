// Runs the built server with add-ons that have thousands of versions.
import json { Json }
import tasks
import ./helpers/check { check }
import ./helpers/costly_feeds { define_doubling }
import ./helpers/members { Member, join }
import ./helpers/server { start }
import ./helpers/terms { author, delay, feed, minus, newest, staggered }

data Reason is Json { superseded_by: Text? }
data FeedReason is Json { reason: Reason }
data Why is Json { feeds: List<FeedReason> }

fn check_inbox(reader: Member, release: Str, suppliers: Int) {
  [entry] = reader.inbox() else panic("expected that the inbox has one release")
  check(entry.release.id == release, "the inbox has the newest version")
  check(entry.supplied_by.size == suppliers, "every feed supplies it")
}

// Twenty feeds have the newest of an author's versions. One more is posted, and then withdrawn.
fn follow_the_newest(versions: Int) {
  (ed, ann, sam) = (join("ed{versions}"), join("ann{versions}"), join("sam{versions}"))
  releases = tasks.map_index(versions, max_tasks: 16, at => ed.post(at + 1))
  latest = releases[versions - 1]
  for number in 0..20 {
    ann.define("{number}", newest(author(ed.name)))
    sam.subscribe(ann, "{number}")
  }

  check_inbox(sam, latest, 20)
  why = sam.api.get_json<Why>("/inbox/why/{releases[0]}")
  check(why.feeds.count(it => it.reason.superseded_by == latest) == 20, "version 1 is superseded")

  next = ed.post(versions + 1)
  check_inbox(sam, next, 20)
  ed.withdraw(next)
  check_inbox(sam, latest, 20)
}

// None of the vandal's feeds can be worked out in one change, and each has to be for each post.
fn withstand_wide_definitions() {
  (victim, vandal, bo) = (join("victim"), join("vandal"), join("bo"))
  releases = tasks.map_index(4_999, max_tasks: 16, version => victim.post(version))
  source = author(victim.name)
  vandal.define("brief", newest(minus(source, delay(1, source))))
  vandal.define("wide", newest(staggered(49, source)))
  define_doubling(vandal, source, 6)
  vandal.define("long", newest(staggered(49, feed("vandal/f6"))))

  bo.define("new", newest(`"picks"`))
  bo.pick_addon("new", victim)
  last = victim.post(5_000)
  check(bo.has_just("new", last), "the author can still post")
  victim.withdraw(last)
  check(bo.has_just("new", releases[4_998]), "the author can still withdraw")
  bo.take_back_addon("new", victim)
  check(bo.entries("new").is_empty(), "a pick of 5,000 releases is taken back at once")
}

fn main() {
  server = start()
  follow_the_newest(1_000)
  follow_the_newest(4_999)
  withstand_wide_definitions()
  server.stop()
}
