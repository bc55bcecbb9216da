// These tests run the real server on a simulated network, disk and clock.
import json
import random
import server/access_test { Customer }
import server/request_search
import server/scenarios { TestClient, anonymous, kill, move_clock, start }
import server/two_worlds
import server/verbs { Verbs }
import ./definition { Definition }
import ./model { Model, Posted }
import ./names { FeedId }
import ./release { Release }
import ./scenes/client {
  correct, curator_with_picks, define, entries_of, ids_in, inbox_of, is_refused, log_in, next_of,
  pages_of, pick, pick_addon, post_release, sign_up, subscribe, take_back, take_back_addon,
  withdraw,
}
import /test/helpers/terms

pub fn with_server(scenario: fn()) { scenarios.run(main, scenario) }

test "a name is plain, and stays with whoever took it first" with scenarios {
  with_server(() => {
    _ = sign_up("ann")
    kill()
    start([])
    expect anonymous().post("/join", "name=ann&password=another+password", :form).status() == 409
    expect anonymous().post("/join", "name=Bo&password=another+password", :form).status() == 400
    expect log_in("ann").post("/logout", "").status() == 204
  })
}

fn either_build() -> u8 {
  if Env.get("BUILD") != "old" { return main() }
  serve_as_before() catch _ { return 1 }
  0
}

// A server that saves a link which builds used to accept.
fn serve_as_before() {
  with saved_state.Store = database.open() {
    http.serve(
      "127.0.0.1",
      8090,
      http.Config {},
      sign_in,
      http.coded_errors,
      add_old_routes,
      store: database.upkeep(),
    )
  }
}

fn add_old_routes(edit router: http.Router<Text>) {
  accounts.add_routes(edit router)
  router.write("POST /releases", post_bare_link)
}

fn post_bare_link(caller: http.SignedIn<Text>, request: http.Request) -> http.Response {
  database.write(request, caller, (state, tx) => {
    author = state.writer(tx)
    release = Release { author, addon: "rails", version: "1", url: "https://", posted_at: tx.now }
    state.releases.insert(tx.new_id(), release)
    http.empty(204)
  })
}

test "a release that was saved with a bad link is still listed, and can be corrected and withdrawn"
    with scenarios {
  scenarios.run(either_build, settings: ["BUILD=old"], () => {
    ann = sign_up("ann")
    expect ann.post("/releases", "").status() == 204
    kill()
    start(["BUILD=new"])

    listed = anonymous().get("/releases")
    expect listed.text_at("releases.0.url") == "https://"
    expect define(ann, "all", `{"author":"ann"}`).status() == 201
    expect ann.get("/feeds/ann/all/entries").text_at("entries.0.release.url") == "https://"
    expect correct(ann, listed.text_at("releases.0.id"), ["trains"]).text_at("url") == "https://"
    _ = withdraw(ann, listed.text_at("releases.0.id"))
    expect entries_of("ann/all").is_empty()
  })
}

test "nobody else can tell what Cy subscribes to" with scenarios {
  set_time_limit(120s)
  two_worlds.run(with_server, worlds => {
    (ann, cy) = (curator_with_picks("ann"), sign_up("cy"))
    expect pick(ann, "picks", post_release(ann, "1")).status() == 204
    _ = worlds.secretly(
      owner: cy,
      outsiders: [ann, anonymous()],
      () => cy.put("/subscriptions/ann/picks", ""),
    )
  })
}

// A term of each kind but "picks", over this member's releases and their feed of picks.
fn each_term(name: Str) -> List<Text> {
  (picks, own, picked) = (`"picks"`, terms.author(name), terms.feed("{name}/picks"))
  [
    own,
    picked,
    terms.any_of([picks]),
    terms.all_of([picks]),
    terms.at_least(1, [picks]),
    terms.minus(own, picked),
    terms.tagged("trains", picks),
    terms.delay(60, picked),
    terms.newest(picks),
  ]
}

// The next two tests find each route by themselves, starting from these requests.
fn set_up_customer(name: Str) -> Customer {
  (owner, spare) = (curator_with_picks(name), log_in(name))
  id = post_release(owner, "1")
  expect correct(owner, id, ["trains"]).status() == 200
  expect pick(owner, "picks", id).status() == 204
  expect pick(owner, "picks", post_release(owner, "2")).status() == 204
  _ = post_release(owner, "1", "roads")
  expect pick_addon(owner, "picks", "{name}/roads").status() == 204
  expect take_back_addon(owner, "picks", "{name}/rails").status() == 204
  _ = withdraw(owner, entries_of("{name}/picks")[0])
  for i, term in each_term(name) { expect define(owner, "term-{i}", term).status() == 201 }

  subscribe(owner, "{name}/picks")
  expect ids_in(owner.get("/inbox?from={owner.get("/inbox?limit=1").text_at("next")}")) == [id]
  Customer { people: [owner], leavers: [(spare, spare.new_request("POST", "/logout", ""))] }
}

test "no route lets one member change another's data" with scenarios {
  set_time_limit(5m)

  // Anyone may read releases and feeds, and name them in a definition, a pick or a subscription.
  access_test.run(with_server, set_up_customer, [
    :shared("GET /releases/*"),
    :shared("GET /feeds/*"),
    :shared_input("PUT /feeds/:curator/:name", "author"),
    :shared_input("PUT /feeds/:curator/:name", "feed"),
    :shared_input("PUT /feeds/:curator/:name/picks/:release", "release"),
    :shared_input("DELETE /feeds/:curator/:name/picks/:release", "release"),
    :shared_input("/feeds/:curator/:name/addons/:author/:addon", "author"),
    :shared_input("GET /inbox/why/:release", "release"),
    :shared_input("/subscriptions/:curator/:name", "curator"),
  ])
}

test "no sequence of requests breaks a rule" (seed: request_search.Seed) with scenarios {
  request_search.run(with_server, seed, set_up_customer)
}

// The access test reports a case of `definition` that it couldn't get to work. What it makes up for
// a term inside another, as in any_of, isn't a term, and rightly gets 400. This covers every case.
test "no kind of term lets one member define another's feed" with scenarios {
  with_server(() => {
    (ann, bo) = (curator_with_picks("ann"), sign_up("bo"))
    expect define(ann, "a", `{"any_of":["picks","picks"]}`).status() == 201
    for term in each_term("ann") + [`"picks"`] {
      body = "\{\"definition\":{term}}"
      before = ann.get("/feeds/ann/a").body
      expect bo.put("/feeds/ann/a", body).status() == 403
      expect anonymous().put("/feeds/ann/a", body).status() == 401
      expect ann.get("/feeds/ann/a").body == before
      expect ann.put("/feeds/ann/a", body).status() == 200
    }
  })
}

// A history that's made through the routes, and in the model. The first member is the subscriber.
// Each step has a moment of its own, and there are too few steps to add up to a tick.
data History {
  members: List<TestClient>,
  plain: Model = Model { per_tick: 1_000 },
  ids: List<Text> = [],
  subscribed: List<FeedId> = [],
}

fn History.author_of(self, posted: Posted) -> TestClient {
  copy @members[if posted.addon.author == "ann" { 0 } else { 1 }]
}

fn History.post(edit self, edit rng: random.Rng) {
  @plain.now += 1
  posted = @plain.random_post(edit rng)
  body = json.object()
    .put("addon", posted.addon.name)
    .put("version", posted.version)
    .put("tags", posted.tags)
  @ids.push(@author_of(posted).post("/releases", body.finish()).text_at("id"))
  @plain.releases.push(posted)
}

fn History.step(edit self, edit rng: random.Rng) {
  @plain.now += 1
  (number, release) = (rng.below(model.feed_count), rng.below(@ids.size))
  (feed, curator) = (model.feed_id(number), copy @members[number % 2])
  exists = @plain.feeds.has(feed)
  uses_picks = exists and json.encode_deep(@plain.feeds[feed]).contains(`"picks"`)
  addon = copy @plain.releases[release].addon
  match rng.below(22) {
    0 => @post(edit rng)
    1 => {
      _ = withdraw(@author_of(@plain.releases[release]), @ids[release])
      @plain.releases[release].withdrawn = @plain.releases[release].withdrawn else @plain.now
    }
    2..=5 => {
      rule = model.random_definition(edit rng, @plain.feeds.keys())
      reply = define(curator, feed.name, json.encode_deep(rule))
      if @plain.leads_to(rule, feed) {
        expect is_refused(reply, 409, "loop")
      } else {
        expect reply.status() == if exists { 200 } else { 201 }
        @plain.feeds[feed] = rule
      }
    }
    6..=10 => {
      may_pick = uses_picks and @plain.releases[release].withdrawn is none
      expect (pick(curator, feed.name, @ids[release]).status() == 204) == may_pick
      if may_pick { @plain.set_picked(feed, :release(release), true) }
    }
    11 => if exists {
      expect take_back(curator, feed.name, @ids[release]).status() == 204
      @plain.set_picked(feed, :release(release), false)
    }
    12 => if exists {
      status = if @plain.delete(feed) { 204 } else { 409 }
      expect curator.delete("/feeds/{feed}").status() == status
    }
    13 => {
      expect @members[0].delete("/subscriptions/{feed}").status() == 204
      @subscribed.retain(other => other != feed)
    }
    14..=15 => {
      reply = pick_addon(curator, feed.name, "{addon.author}/{addon.name}")
      expect (reply.status() == 204) == uses_picks
      if uses_picks { @plain.set_picked(feed, :addon(addon), true) }
    }
    16 => if exists {
      expect take_back_addon(curator, feed.name, "{addon.author}/{addon.name}").status() == 204
      @plain.set_picked(feed, :addon(addon), false)
    }
    17..=19 => {
      tags = model.random_tags(edit rng)
      reply = correct(@author_of(@plain.releases[release]), @ids[release], tags)
      match @plain.correct(release, tags) {
        some(code) => expect is_refused(reply, 409, code)
        none => expect reply.status() == 200 and reply.json_at("tags") == json.encode(tags)
      }
    }
    else => if exists {
      subscribe(@members[0], "{feed}")
      @subscribed.push_unique(feed)
    }
  }
}

// Compares every page of a list, and one release's explanation, with the model.
fn History.compare(self, suppliers: [FeedId], list: Str, why: Str, release: Int) {
  listed = pages_of(@members[0], list, 5).flat_map(ids_in)
  expect listed == @ids_supplied(suppliers)
  expect @members[0].get("{why}/{@ids[release]}").json_at("present")
    == "{listed.has(@ids[release])}"
}

// Goes on by a little over a tick, and sets the clock back so that the service's time stands still.
fn History.freeze_time(self) {
  move_clock(model.tick + 11m)
  _ = inbox_of(@members[0])
  move_clock(-10m)
}

test "through the routes, feeds and inboxes are what the model makes from scratch" (seed: u32)
    with scenarios {
  set_time_limit(5m)
  with_server(() => {
    var rng = random.new(seed), run = History { members: [sign_up("ann"), sign_up("bo")] }
    run.freeze_time()
    for _ in 0..12 { run.post(edit rng) }
    for _ in 0..5 {
      // The later steps come while delays are running, and the last wait outlasts any chain of
      // them.
      for (steps, ticks) in [(14, 1), (3, 1), (3, 19)] {
        for _ in 0..steps { run.step(edit rng) }
        run.compare(run.subscribed, "/inbox", "/inbox/why", rng.below(run.ids.size))
        for feed in run.plain.feeds.keys() {
          run.compare([feed], "/feeds/{feed}/entries", "/feeds/{feed}/why", rng.below(run.ids.size))
        }

        move_clock((ticks - 1) * model.tick)
        run.freeze_time()
        run.plain.now += ticks * run.plain.per_tick
      }
    }
  })
}

// The definitions that these feeds depend on.
fn History.upstream_of(self, feeds: [FeedId]) -> Map<FeedId, Definition> {
  var found = copy @plain.feeds
  found.retain(
    (feed, _) => feeds.any(top => @plain.feeds.has(top) and @plain.leads_to(:feed(top), feed))
  )
  found
}

fn History.ids_supplied(self, feeds: [FeedId]) -> List<Text> {
  @plain.supplied(feeds).map(it => copy @ids[it.1])
}

// Subscribes to a feed that has most of the releases, which arrive when they're posted or right
// now.
fn History.add_supplier(edit self, edit rng: random.Rng) {
  @plain.now += 1
  (number, addon) = (rng.below(model.feed_count), copy @plain.releases[rng.below(@ids.size)].addon)
  (feed, curator) = (model.feed_id(number), copy @members[number % 2])
  rule: Definition = if rng.below(2) == 0 { :picks } else { :any_of([:picks, :author("ann")]) }
  expect define(curator, feed.name, json.encode_deep(rule)).status() is 200 | 201
  @plain.feeds[feed] = rule
  expect pick_addon(curator, feed.name, "{addon.author}/{addon.name}").status() == 204
  @plain.set_picked(feed, :addon(addon), true)
  subscribe(@members[0], "{feed}")
  @subscribed.push_unique(feed)
}

// Follows a list's pages while the history goes on. It's the inbox, if there's no feed.
fn History.page_through(edit self, edit rng: random.Rng, feed: FeedId?) {
  list = if feed is some(id) { "/feeds/{id}/entries" } else { "/inbox" }
  feeds: List<FeedId> = if feed is some(id) { [id] } else { copy @subscribed }
  definitions = @upstream_of(feeds)
  var throughout = @ids_supplied(feeds), seen = List<Text>(), from = "", may_be_stale = false
  loop {
    page = @members[0].get("{list}?limit=2&from={from}")
    if feed is some(id) and not @plain.feeds.has(id) {
      expect page.status() == 404
      return
    }

    if is_refused(page, 409, "stale") {
      expect may_be_stale
      return
    }

    seen.append(ids_in(page))
    from = next_of(page) else break
    for _ in 0..rng.below(4) {
      if rng.below(8) == 0 { @add_supplier(edit rng) } else { @step(edit rng) }
      now = if feed is none { copy @subscribed } else { copy feeds }
      may_be_stale = may_be_stale or now != feeds or @upstream_of(now) != definitions
      present = @ids_supplied(now)
      throughout.retain(id => present.has(id))
    }
  }

  for id in throughout { expect seen.count(other => other == id) == 1 }
}

test "whatever happens between pages, each release that stays is seen once, or they're stale" (
  seed: u32,
) with scenarios {
  set_time_limit(5m)
  with_server(() => {
    var rng = random.new(seed), run = History { members: [sign_up("ann"), sign_up("bo")] }
    run.freeze_time()
    for _ in 0..12 { run.post(edit rng) }
    for _ in 0..15 {
      run.add_supplier(edit rng)
      for _ in 0..3 { run.step(edit rng) }
      run.page_through(edit rng, none)
      run.page_through(edit rng, rng.choice(run.plain.feeds.keys()))
    }
  })
}
