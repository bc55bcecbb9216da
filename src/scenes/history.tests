// Random histories, which are made through the routes and compared with the model.
import json
import random
import server/scenarios { TestClient, move_clock }
import ../definition { Definition }
import ../main { with_server }
import ../model { Model, Posted }
import ../names { FeedId }
import ./client {
  correct, define, ids_in, inbox_of, is_refused, next_of, pages_of, pick, pick_addon, sign_up,
  subscribe, take_back, take_back_addon, withdraw,
}

// A history that's made through the routes, and in the model. The first member is the subscriber.
// Each step has a moment of its own, and there are too few steps to add up to a tick.
data History {
  members: List<TestClient>,
  plain: Model = Model { per_tick: 1_000 },
  ids: List<Text> = [],
  subscribed: List<FeedId> = [],
}

fn History.author_of(self, posted: Posted) -> TestClient {
  copy @members[if posted.addon.author == "ann" { 0 } else { 1 }]
}

fn History.post(edit self, edit rng: random.Rng) {
  @plain.now += 1
  posted = @plain.random_post(edit rng)
  body = json.object()
    .put("addon", posted.addon.name)
    .put("version", posted.version)
    .put("tags", posted.tags)
  @ids.push(@author_of(posted).post("/releases", body.finish()).text_at("id"))
  @plain.releases.push(posted)
}

fn History.step(edit self, edit rng: random.Rng) {
  @plain.now += 1
  (number, release) = (rng.below(model.feed_count), rng.below(@ids.size))
  (feed, curator) = (model.feed_id(number), copy @members[number % 2])
  exists = @plain.feeds.has(feed)
  uses_picks = exists and json.encode_deep(@plain.feeds[feed]).contains(`"picks"`)
  addon = copy @plain.releases[release].addon
  match rng.below(22) {
    0 => @post(edit rng)
    1 => {
      _ = withdraw(@author_of(@plain.releases[release]), @ids[release])
      @plain.releases[release].withdrawn = @plain.releases[release].withdrawn else @plain.now
    }
    2..=5 => {
      rule = model.random_definition(edit rng, @plain.feeds.keys())
      reply = define(curator, feed.name, json.encode_deep(rule))
      if @plain.leads_to(rule, feed) {
        expect is_refused(reply, 409, "loop")
      } else {
        expect reply.status() == if exists { 200 } else { 201 }
        @plain.feeds[feed] = rule
      }
    }
    6..=10 => {
      may_pick = uses_picks and @plain.releases[release].withdrawn is none
      expect (pick(curator, feed.name, @ids[release]).status() == 204) == may_pick
      if may_pick { @plain.set_picked(feed, :release(release), true) }
    }
    11 => if exists {
      expect take_back(curator, feed.name, @ids[release]).status() == 204
      @plain.set_picked(feed, :release(release), false)
    }
    12 => if exists {
      status = if @plain.delete(feed) { 204 } else { 409 }
      expect curator.delete("/feeds/{feed}").status() == status
    }
    13 => {
      expect @members[0].delete("/subscriptions/{feed}").status() == 204
      @subscribed.retain(other => other != feed)
    }
    14..=15 => {
      reply = pick_addon(curator, feed.name, "{addon.author}/{addon.name}")
      expect (reply.status() == 204) == uses_picks
      if uses_picks { @plain.set_picked(feed, :addon(addon), true) }
    }
    16 => if exists {
      expect take_back_addon(curator, feed.name, "{addon.author}/{addon.name}").status() == 204
      @plain.set_picked(feed, :addon(addon), false)
    }
    17..=19 => {
      tags = model.random_tags(edit rng)
      reply = correct(@author_of(@plain.releases[release]), @ids[release], tags)
      match @plain.correct(release, tags) {
        some(code) => expect is_refused(reply, 409, code)
        none => expect reply.status() == 200 and reply.json_at("tags") == json.encode(tags)
      }
    }
    else => if exists {
      subscribe(@members[0], "{feed}")
      @subscribed.push_unique(feed)
    }
  }
}

// Subscribes to a feed that has most of the releases, which arrive when they're posted or right
// now.
fn History.add_supplier(edit self, edit rng: random.Rng) {
  @plain.now += 1
  (number, addon) = (rng.below(model.feed_count), copy @plain.releases[rng.below(@ids.size)].addon)
  (feed, curator) = (model.feed_id(number), copy @members[number % 2])
  rule: Definition = if rng.below(2) == 0 { :picks } else { :any_of([:picks, :author("ann")]) }
  expect define(curator, feed.name, json.encode_deep(rule)).status() is 200 | 201
  @plain.feeds[feed] = rule
  expect pick_addon(curator, feed.name, "{addon.author}/{addon.name}").status() == 204
  @plain.set_picked(feed, :addon(addon), true)
  subscribe(@members[0], "{feed}")
  @subscribed.push_unique(feed)
}

// Goes on by a little over a tick, and sets the clock back so that the service's time stands still.
fn History.freeze_time(self) {
  move_clock(model.tick + 11m)
  _ = inbox_of(@members[0])
  move_clock(-10m)
}

fn History.ids_supplied(self, feeds: [FeedId]) -> List<Text> {
  @plain.supplied(feeds).map(it => copy @ids[it.1])
}

// The definitions that these feeds depend on.
fn History.upstream_of(self, feeds: [FeedId]) -> Map<FeedId, Definition> {
  var found = copy @plain.feeds
  found.retain(
    (feed, _) => feeds.any(top => @plain.feeds.has(top) and @plain.leads_to(:feed(top), feed))
  )
  found
}

// Compares every page of a list, and one release's explanation, with the model.
fn History.compare(self, suppliers: [FeedId], list: Str, why: Str, release: Int) {
  listed = pages_of(@members[0], list, 5).flat_map(ids_in)
  expect listed == @ids_supplied(suppliers)
  expect @members[0].get("{why}/{@ids[release]}").json_at("present")
    == "{listed.has(@ids[release])}"
}

// Follows a list's pages while the history goes on. It's the inbox, if there's no feed.
fn History.page_through(edit self, edit rng: random.Rng, feed: FeedId?) {
  list = if feed is some(id) { "/feeds/{id}/entries" } else { "/inbox" }
  feeds: List<FeedId> = if feed is some(id) { [id] } else { copy @subscribed }
  definitions = @upstream_of(feeds)
  var throughout = @ids_supplied(feeds), seen = List<Text>(), from = "", may_be_stale = false
  loop {
    page = @members[0].get("{list}?limit=2&from={from}")
    if feed is some(id) and not @plain.feeds.has(id) {
      expect page.status() == 404
      return
    }

    if is_refused(page, 409, "stale") {
      expect may_be_stale
      return
    }

    seen.append(ids_in(page))
    from = next_of(page) else break
    for _ in 0..rng.below(4) {
      if rng.below(8) == 0 { @add_supplier(edit rng) } else { @step(edit rng) }
      now = if feed is none { copy @subscribed } else { copy feeds }
      may_be_stale = may_be_stale or now != feeds or @upstream_of(now) != definitions
      present = @ids_supplied(now)
      throughout.retain(id => present.has(id))
    }
  }

  for id in throughout { expect seen.count(other => other == id) == 1 }
}

test "through the routes, feeds and inboxes are what the model makes from scratch" (seed: u32)
    with scenarios {
  set_time_limit(5m)
  with_server(() => {
    var rng = random.new(seed), run = History { members: [sign_up("ann"), sign_up("bo")] }
    run.freeze_time()
    for _ in 0..12 { run.post(edit rng) }
    for _ in 0..5 {
      // The later steps come while delays are running, and the last wait outlasts any chain of
      // them.
      for (steps, ticks) in [(14, 1), (3, 1), (3, 19)] {
        for _ in 0..steps { run.step(edit rng) }
        run.compare(run.subscribed, "/inbox", "/inbox/why", rng.below(run.ids.size))
        for feed in run.plain.feeds.keys() {
          run.compare([feed], "/feeds/{feed}/entries", "/feeds/{feed}/why", rng.below(run.ids.size))
        }

        move_clock((ticks - 1) * model.tick)
        run.freeze_time()
        run.plain.now += ticks * run.plain.per_tick
      }
    }
  })
}

test "whatever happens between pages, each release that stays is seen once, or they're stale" (
  seed: u32,
) with scenarios {
  set_time_limit(5m)
  with_server(() => {
    var rng = random.new(seed), run = History { members: [sign_up("ann"), sign_up("bo")] }
    run.freeze_time()
    for _ in 0..12 { run.post(edit rng) }
    for _ in 0..15 {
      run.add_supplier(edit rng)
      for _ in 0..3 { run.step(edit rng) }
      run.page_through(edit rng, none)
      run.page_through(edit rng, rng.choice(run.plain.feeds.keys()))
    }
  })
}
