// Calls the built server as its members.
import json { Json }
import settings
import web
import ./check { check }

data Login is Json { name: Text, password: Text }
data Joined is Json { token: Text }
pub data Release is Json { id: Text }
pub data Entry is Json { release: Release, supplied_by: List<Text> }
data Page is Json { entries: List<Entry>, next: Text? }

pub data Member { name: Text, api: web.Client }

pub fn join(name: Str) -> Member { sign_in("/join", name) }
pub fn log_in(name: Str) -> Member { sign_in("/login", name) }

fn sign_in(path: Url, name: Str) -> Member {
  url = settings.url("URL") else panic("URL isn't set")
  var api = web.Client { site: web.site(url) }
  login = Login { name, password: "a long password" }
  api.auth = web.bearer_from_secret(api.post_json<Joined>(path, json.encode(login)).token, url)
  Member { name, api }
}

pub fn Member.log_out(self) { _ = @api.post("/logout", :empty) }

pub fn Member.post(self, version: Int) -> Text {
  body =
    json.object().put("addon", "rails").put("version", "{version}").put("notes", "n".repeat(2_000))
  @api.post_json<Release>("/releases", body.finish()).id
}

pub fn Member.withdraw(self, release: Str) { _ = @api.post("/releases/{release}/withdraw", :empty) }

// Returns the status.
pub fn Member.correct(self, release: Str, tags: [Text]) -> Int? {
  body = json.object().put("tags", tags).finish()
  @api.send("/releases/{release}/tags", web.Request { method: "PUT", body: :json(body) }).status()
}

pub fn Member.try_define(self, feed: Str, definition: Str) -> web.Response {
  body: Text = "\{\"definition\":{definition}}"
  sent = @api.send("/feeds/{@name}/{feed}", web.Request { method: "PUT", body: :json(body) })
  :response(response) = sent else panic("the server didn't reply")
  response
}

pub fn Member.define(self, feed: Str, definition: Str) {
  check(@try_define(feed, definition).status == 201, "{feed} is defined")
}

pub fn Member.pick(self, feed: Str, release: Str) {
  _ = @api.request("/feeds/{@name}/{feed}/picks/{release}", web.Request { method: "PUT" })
}

pub fn Member.take_back(self, feed: Str, release: Str) {
  reply = @api.request("/feeds/{@name}/{feed}/picks/{release}", web.Request { method: "DELETE" })
  check(reply.status == 204, "the pick is taken back")
}

pub fn Member.pick_addon(self, feed: Str, owner: Member) {
  _ = @api.request("/feeds/{@name}/{feed}/addons/{owner.name}/rails", web.Request { method: "PUT" })
}

pub fn Member.take_back_addon(self, feed: Str, owner: Member) {
  reply = @api.request("/feeds/{@name}/{feed}/addons/{owner.name}/rails", web.Request {
    method: "DELETE",
  })

  check(reply.status == 204, "the add-on's pick is taken back")
}

pub fn Member.subscribe(self, curator: Member, feed: Str) {
  _ = @api.request("/subscriptions/{curator.name}/{feed}", web.Request { method: "PUT" })
}

pub fn Member.unsubscribe(self, curator: Member, feed: Str) {
  _ = @api.request("/subscriptions/{curator.name}/{feed}", web.Request { method: "DELETE" })
}

pub fn Member.entries(self, feed: Str) -> List<Entry> {
  @api.get_json<Page>("/feeds/{@name}/{feed}/entries").entries
}

pub fn Member.has_just(self, feed: Str, release: Str) -> Bool {
  @entries(feed) is [entry] and entry.release.id == release
}

pub fn Member.inbox(self) -> List<Entry> {
  var entries = List<Entry>(), from = ""
  loop {
    page = @api.get_json<Page>("/inbox?limit=200&from={from}")
    entries.extend(page.entries)
    from = page.next else return entries
  }
}
