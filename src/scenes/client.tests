// The calls that the scenes make to the server, and how they read its replies.
import json
import server/scenarios { Reply, TestClient, anonymous, as_user }

pub fn sign_up(name: Str) -> TestClient {
  as_user(name).with_login(anonymous().post("/join", "name={name}&password={name}+password", :form))
}

pub fn log_in(name: Str) -> TestClient {
  as_user(name)
    .with_login(anonymous().post("/login", "name={name}&password={name}+password", :form))
}

pub fn is_refused(reply: Reply, status: Int, code: Str) -> Bool {
  reply.status() == status and reply.text_at("error") == code
}

// Returns the new release's id.
pub fn post_release(author: TestClient, version: Str, addon: Str = "rails") -> Text {
  body = json.object().put("addon", addon).put("version", version).finish()
  author.post("/releases", body).text_at("id")
}

pub fn try_withdraw(author: TestClient, release: Str) -> Reply {
  author.post("/releases/{release}/withdraw", "")
}

// Returns the time of the withdrawal.
pub fn withdraw(author: TestClient, release: Str) -> Text {
  reply = try_withdraw(author, release)
  expect reply.status() == 200
  reply.text_at("withdrawn_at")
}

pub fn correct(author: TestClient, release: Str, tags: [Text]) -> Reply {
  author.put("/releases/{release}/tags", json.object().put("tags", tags).finish())
}

pub fn posted_at(release: Str) -> Text {
  anonymous().get("/releases/{release}").text_at("posted_at")
}

pub fn tags_of(release: Str) -> Text { anonymous().get("/releases/{release}").json_at("tags") }

pub fn define(curator: TestClient, name: Str, definition: Str) -> Reply {
  curator.put("/feeds/{curator.name}/{name}", "\{\"definition\":{definition}}")
}

// Signs up a curator who has a feed of picks, called "picks".
pub fn curator_with_picks(name: Str) -> TestClient {
  curator = sign_up(name)
  expect define(curator, "picks", `"picks"`).status() == 201
  curator
}

// The spec's example, over four curators' feeds of picks.
pub const two_of_three = `
  {"delay": {"seconds": 604800, "of": {"minus": {
    "from": {"at_least": {"count": 2, "of": [
      {"feed": "ann/picks"}, {"feed": "bo/picks"}, {"feed": "cy/picks"}]}},
    "without": {"feed": "di/picks"}}}}}
  `

pub fn pick(curator: TestClient, feed: Str, release: Str) -> Reply {
  curator.put("/feeds/{curator.name}/{feed}/picks/{release}", "")
}

pub fn take_back(curator: TestClient, feed: Str, release: Str) -> Reply {
  curator.delete("/feeds/{curator.name}/{feed}/picks/{release}")
}

pub fn pick_addon(curator: TestClient, feed: Str, addon: Str) -> Reply {
  curator.put("/feeds/{curator.name}/{feed}/addons/{addon}", "")
}

pub fn take_back_addon(curator: TestClient, feed: Str, addon: Str) -> Reply {
  curator.delete("/feeds/{curator.name}/{feed}/addons/{addon}")
}

pub fn subscribe(member: TestClient, feed: Str) {
  expect member.put("/subscriptions/{feed}", "").status() == 204
}

// The ids of the releases on a page of entries.
pub fn ids_in(page: Reply) -> List<Text> {
  List.filled_by(page.int_at("entries.size"), i => page.text_at("entries.{i}.release.id"))
}

// Each release on a page of entries, with its `since`.
pub fn stays_in(page: Reply) -> List<(Text, Text)> {
  List.filled_by(page.int_at("entries.size"), i => {
    (page.text_at("entries.{i}.release.id"), page.text_at("entries.{i}.since"))
  })
}

pub fn entries_of(feed: Str) -> List<Text> { ids_in(anonymous().get("/feeds/{feed}/entries")) }

pub fn stays_of(feed: Str) -> List<(Text, Text)> {
  stays_in(anonymous().get("/feeds/{feed}/entries"))
}

pub fn inbox_of(member: TestClient) -> List<Text> { ids_in(member.get("/inbox")) }

pub fn next_of(page: Reply) -> Text? {
  if page.contains(`"next"`) { page.text_at("next") } else { none }
}

// Follows `next` to a list's last page, or to a refusal.
pub fn pages_of(reader: TestClient, list: Str, limit: Int, from: Str = "") -> List<Reply> {
  var pages = List<Reply>(), next = Text(from)
  loop {
    page = reader.get("{list}?limit={limit}&from={next}")
    pages.push(page)
    next = next_of(page) else return pages
  }
}
