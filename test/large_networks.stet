// Runs the built server on real sockets and files, with networks that are large or badly shaped.
// Tests of behavior, races and failures are in src/.
import json { Json }
import tasks
import web
import ./helpers/check { check }
import ./helpers/costly_feeds { define_doubling }
import ./helpers/members { Member, join }
import ./helpers/server { start }
import ./helpers/terms { at_least, author, feed }

data Why is Json { present: Bool, unexplained: List<Text> }
data Refusal is Json { feeds: List<Text> }

// An author's whole quota goes through 200 feeds, the widest definition and the fullest inbox.
fn fill_an_inbox(ann: Member, reader: Member) {
  releases = tasks.map_index(5_000, max_tasks: 16, version => ann.post(version))
  for curator in [join("left"), join("right")] {
    for number in 0..100 {
      curator.define("{number}", author(ann.name))
      reader.subscribe(curator, "{number}")
    }
  }

  one_more = ann.api.send("/releases", web.Request {
    method: "POST",
    body: :json(`{"addon":"a","version":"1"}`),
  })

  check(one_more.status() == some(409), "a 5,001st release is refused")

  ann.define("wide", at_least(99, List.filled_by(99, number => feed("left/{number}"))))
  too_many = reader.api.send("/subscriptions/ann/wide", web.Request { method: "PUT" })
  check(too_many.status() == some(409), "a 201st subscription is refused")

  ann.withdraw(releases[0])
  check(ann.entries("wide").size == 50, "the widest definition has a full page")
  check(
    not reader.api.get_json<Why>("/inbox/why/{releases[0]}").present,
    "a withdrawal is seen at once",
  )
}

// Each of 2,000 feeds is made from the one before.
fn pass_down_a_chain() {
  curators = List.filled_by(20, number => join("link{number}"))
  (first, last) = (curators[0], curators[19])
  var source = author(first.name)
  for curator in curators {
    for number in 0..100 {
      curator.define("{number}", source)
      source = feed("{curator.name}/{number}")
    }
  }

  release = first.post(1)
  why = last.api.get_json<Why>("/feeds/{last.name}/99/why/{release}")
  check(why.present and why.unexplained.size == 1, "a long chain is explained in part")
  first.withdraw(release)
  check(last.entries("99").is_empty(), "a withdrawal reaches the end of the chain")

  refused = first.try_define("0", source)
  check(json.decode<Refusal>(refused.body).feeds.size == 2_001, "the whole loop is shown")
}

// The vandal's last feed has millions of stays for each release.
fn withstand_doubling() {
  (victim, vandal) = (join("victim"), join("vandal"))
  victim.define("all", author(victim.name))
  define_doubling(vandal, feed("victim/all"), 22)

  release = victim.post(1)
  check(victim.entries("all").size == 1, "the author can still post")
  check(vandal.entries("f12").size == 1, "a timeline that's too long to save is still read")
  victim.withdraw(release)
  check(vandal.entries("f22").is_empty(), "the author can still withdraw")
}

fn main() {
  var server = start()
  (ann, reader) = (join("ann"), join("reader"))
  fill_an_inbox(ann, reader)

  // The kill is likely to come while the feeds are still being built in the background.
  server.kill_and_restart()
  inbox = reader.inbox()
  check(
    inbox.size == 4_999 and Set.of(inbox.map(entry => copy entry.release.id)).size == 4_999,
    "the inbox has each release once",
  )
  check(inbox.all(entry => entry.supplied_by.size == 200), "every feed supplies every release")

  pass_down_a_chain()
  withstand_doubling()
  server.stop()
}
