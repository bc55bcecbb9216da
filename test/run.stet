// Runs the built server on real sockets and files, with networks that are large or badly shaped.
// Tests of behavior, races and failures are in src/.
//
// It starts in an empty folder, with the program's path in PROGRAM, a free port in PORT, and its
// address in URL.
import exec
import json { Json }
import settings
import tasks
import web

data Login is Json { name: Text, password: Text }
data Joined is Json { token: Text }
data Release is Json { id: Text }
data Entry is Json { release: Release, supplied_by: List<Text> }
data Page is Json { entries: List<Entry>, next: Text? }
data Why is Json { present: Bool, unexplained: List<Text> }
data Refusal is Json { feeds: List<Text> }

data Member { name: Text, api: web.Client }

fn check(holds: Bool, what: Str) {
  if not holds { panic("expected that {what}") }
}

// Starts the server, and waits until it says that it's ready.
fn start(take variables: List<exec.EnvVar> = []) -> exec.Child {
  program = settings.program("PROGRAM") else panic("PROGRAM isn't set")
  options = exec.Start { output: :pipe, settings: variables, overrides: exec.any_environment() }
  :started(server) = exec.start(program, options) else panic("the server didn't start")
  check(Exec.stream(server, :output)?.next() is not none, "the server starts")
  server
}

fn join(name: Str) -> Member {
  url = settings.url("URL") else panic("URL isn't set")
  var api = web.Client { site: web.site(url) }
  login = Login { name, password: "a long password" }
  api.auth = web.bearer_from_secret(api.post_json<Joined>("/join", json.encode(login)).token, url)
  Member { name, api }
}

fn Member.post(self, version: Int) -> Text {
  body =
    json.object().put("addon", "rails").put("version", "{version}").put("notes", "n".repeat(2_000))
  @api.post_json<Release>("/releases", body.finish()).id
}

fn Member.withdraw(self, release: Str) { _ = @api.post("/releases/{release}/withdraw", :empty) }

fn Member.try_define(self, feed: Str, definition: Str) -> web.Response {
  body: Text = "\{\"definition\":{definition}}"
  sent = @api.send("/feeds/{@name}/{feed}", web.Request { method: "PUT", body: :json(body) })
  :response(response) = sent else panic("the server didn't reply")
  response
}

fn Member.define(self, feed: Str, definition: Str) {
  check(@try_define(feed, definition).status == 201, "{feed} is defined")
}

fn Member.entries(self, feed: Str) -> List<Entry> {
  @api.get_json<Page>("/feeds/{@name}/{feed}/entries").entries
}

fn Member.inbox(self) -> List<Entry> {
  var entries = List<Entry>(), from = ""
  loop {
    page = @api.get_json<Page>("/inbox?limit=200&from={from}")
    entries.extend(page.entries)
    from = page.next else return entries
  }
}

fn feed(id: Str) -> Text { json.object().put("feed", id).finish() }
fn author(name: Str) -> Text { json.object().put("author", name).finish() }
fn delay(seconds: Int, of: Str) -> Text { "\{\"delay\":\{\"seconds\":{seconds},\"of\":{of}}}" }

fn minus(from: Str, without: Str) -> Text {
  "\{\"minus\":\{\"from\":{from},\"without\":{without}}}"
}

// An author's whole quota goes through 200 feeds, the widest definition and the fullest inbox.
fn fill_an_inbox(ann: Member, reader: Member) {
  releases = tasks.map_index(5_000, max_tasks: 16, version => ann.post(version))
  for curator in [join("left"), join("right")] {
    for number in 0..100 {
      curator.define("{number}", author(ann.name))
      _ = reader.api.request("/subscriptions/{curator.name}/{number}", web.Request {
        method: "PUT",
      })
    }
  }

  one_more = ann.api.send("/releases", web.Request {
    method: "POST",
    body: :json(`{"addon":"a","version":"1"}`),
  })

  check(one_more.status() == some(409), "a 5,001st release is refused")

  votes = List.filled_by(99, number => feed("left/{number}")).join(",")
  ann.define("wide", "\{\"at_least\":\{\"count\":99,\"of\":[{votes}]}}")
  too_many = reader.api.send("/subscriptions/ann/wide", web.Request { method: "PUT" })
  check(too_many.status() == some(409), "a 201st subscription is refused")

  ann.withdraw(releases[0])
  check(ann.entries("wide").size == 50, "the widest definition has a full page")
  check(
    not reader.api.get_json<Why>("/inbox/why/{releases[0]}").present,
    "a withdrawal is seen at once",
  )
}

// Each of 2,000 feeds is made from the one before.
fn pass_down_a_chain() {
  curators = List.filled_by(20, number => join("link{number}"))
  (first, last) = (curators[0], curators[19])
  var source = author(first.name)
  for curator in curators {
    for number in 0..100 {
      curator.define("{number}", source)
      source = feed("{curator.name}/{number}")
    }
  }

  release = first.post(1)
  why = last.api.get_json<Why>("/feeds/{last.name}/99/why/{release}")
  check(why.present and why.unexplained.size == 1, "a long chain is explained in part")
  first.withdraw(release)
  check(last.entries("99").is_empty(), "a withdrawal reaches the end of the chain")

  refused = first.try_define("0", source)
  check(json.decode<Refusal>(refused.body).feeds.size == 2_001, "the whole loop is shown")
}

// Makes the feeds "0" to `last`. Each cuts every stay in the one before in two.
fn Member.define_doubling(self, source: Str, last: Int) {
  @define("0", minus(source, delay(1 << 24, source)))
  for level in 1..=last {
    (before, half) = (feed("{@name}/{level - 1}"), (1 << (24 - level)) - 1)
    @define("{level}", minus(before, minus(delay(half, before), delay(half + 1, before))))
  }
}

// The vandal's last feed has millions of stays for each release.
fn withstand_doubling() {
  (victim, vandal) = (join("victim"), join("vandal"))
  victim.define("all", author(victim.name))
  vandal.define_doubling(feed("victim/all"), 22)

  release = victim.post(1)
  check(victim.entries("all").size == 1, "the author can still post")
  check(vandal.entries("12").size == 1, "a timeline that's too long to save is still read")
  victim.withdraw(release)
  check(vandal.entries("22").is_empty(), "the author can still withdraw")
}

// The vandal's feeds have 64 stays for each of 5,000 releases, which would take gigabytes to save.
fn withstand_hoarding() {
  server = start([
    exec.EnvVar { name: "STET_MEMORY", value: "512M" },
    exec.EnvVar { name: "DATA", value: "small" },
  ])

  (victim, vandal) = (join("victim"), join("vandal"))
  _ = tasks.map_index(4_999, max_tasks: 16, version => victim.post(version))
  vandal.define_doubling(author(victim.name), 6)
  for number in 7..100 { _ = vandal.try_define("{number}", feed("vandal/6")) }
  _ = tasks.sleep(8s)  // for the background work

  release = victim.post(5_000)
  join("newcomer").define("all", author(victim.name))
  check(vandal.entries("99")[0].release.id == release, "the vandal's last feed is up to date")
  check(exec.stop(server, :term, 20s) is :exited(0), "the server stops cleanly")
}

fn main() {
  var server = start()
  (ann, reader) = (join("ann"), join("reader"))
  fill_an_inbox(ann, reader)

  // The kill is likely to come while the feeds are still being built in the background.
  _ = exec.stop(server, :kill, 0s)
  server = start()
  inbox = reader.inbox()
  check(
    inbox.size == 4_999 and Set.of(inbox.map(entry => copy entry.release.id)).size == 4_999,
    "the inbox has each release once",
  )
  check(inbox.all(entry => entry.supplied_by.size == 200), "every feed supplies every release")

  pass_down_a_chain()
  withstand_doubling()
  check(exec.stop(server, :term, 20s) is :exited(0), "the server stops cleanly")

  withstand_hoarding()
}
