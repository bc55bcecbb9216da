// The routes by which a curator picks releases or whole add-ons for a feed, and takes picks back.
import error
import json { Json }
import server/http { Anyone, Request, Response, SignedIn }
import server/verbs { Verbs }
import ./feeds
import ./names { AddonId, FeedId, Name }
import ./page_size { PageSize, usual_page_size }
import ./release { ReleaseId }
import ./service_clock
import ./state { Cell, Feed, State, database }
import ./timeline { Timeline }
import ./turns

// Both count picks that have been taken back, since those are kept.
const max_picks_per_curator = 50_000
const max_times_picked = 20

pub fn add_routes(edit router: http.Router<Text>) {
  router.read("GET /feeds/:curator/:name/picks", list)
  router.write("PUT /feeds/:curator/:name/picks/:release", add)
  router.write("DELETE /feeds/:curator/:name/picks/:release", remove)
  router.read("GET /feeds/:curator/:name/addons", list_addons)
  router.write("PUT /feeds/:curator/:name/addons/:author/:addon", add_addon)
  router.write("DELETE /feeds/:curator/:name/addons/:author/:addon", remove_addon)
}

data Wanted is http.Query { from: Text = "", limit: PageSize = usual_page_size }
data PickReply is Json { release: ReleaseId, since: Moment }
data PickPage is Json { picks: List<PickReply>, next: Text? }

fn list(_: Anyone, request: Request, curator: Name, name: Name, wanted: Wanted) -> PickPage {
  clock = service_clock.read()
  database.read(request, state => {
    rows = state.picks.all().under(feeds.existing(state, FeedId { curator, name })).reversed()
    page = rows.page(wanted.from, wanted.limit, ((_, release), picked) => {
      PickReply { release, since: try picked.since(state.now(clock)) }
    })

    PickPage { picks: page.items, next: page.next }
  })
}

fn add(
  caller: SignedIn<Text>,
  request: Request,
  curator: Name,
  name: Name,
  release: ReleaseId,
) -> Response {
  clock = service_clock.read()
  turns.write(request, caller, :short, (state, tx) => {
    id = feeds.own_id(state, tx, curator, name)
    feed = error.found(state.feeds.get(id))
    if error.found(state.releases.get(release)).withdrawn_at is not none {
      fail error.conflict("its author has withdrawn that release", code: "withdrawn")
    }

    check_uses_picks(feed)
    now = state.date_change(tx, clock)
    pick(edit state, (id, release), now)
    http.empty(204)
  })
}

fn remove(
  caller: SignedIn<Text>,
  request: Request,
  curator: Name,
  name: Name,
  release: ReleaseId,
) -> Response {
  clock = service_clock.read()
  turns.write(request, caller, :instant, (state, tx) => {
    tx.allow_when_full()
    id = feeds.existing(state, feeds.own_id(state, tx, curator, name))
    if not state.releases.has(release) { fail error.not_found() }
    now = state.date_change(tx, clock)
    take_back(edit state, (id, release), now)
    http.empty(204)
  })
}

data AddonReply is Json { author: Name, addon: Name, since: Moment }
data AddonPage is Json { addons: List<AddonReply>, next: Text? }

fn list_addons(
  _: Anyone,
  request: Request,
  curator: Name,
  name: Name,
  wanted: Wanted,
) -> AddonPage {
  clock = service_clock.read()
  database.read(request, state => {
    rows = state.addon_picks.all().under(feeds.existing(state, FeedId { curator, name }))
    page = rows.page(wanted.from, wanted.limit, ((_, addon), picked) => {
      AddonReply {
        author: addon.author,
        addon: addon.name,
        since: try picked.since(state.now(clock)),
      }
    })

    AddonPage { addons: page.items, next: page.next }
  })
}

fn add_addon(
  caller: SignedIn<Text>,
  request: Request,
  curator: Name,
  name: Name,
  author: Name,
  addon: Name,
) -> Response {
  clock = service_clock.read()
  turns.write(request, caller, :short, (state, tx) => {
    id = feeds.own_id(state, tx, curator, name)
    feed = error.found(state.feeds.get(id))
    chosen = existing_addon(state, author, addon)
    check_uses_picks(feed)
    now = state.date_change(tx, clock)
    pick_addon(edit state, id, chosen, now)
    http.empty(204)
  })
}

fn remove_addon(
  caller: SignedIn<Text>,
  request: Request,
  curator: Name,
  name: Name,
  author: Name,
  addon: Name,
) -> Response {
  clock = service_clock.read()
  turns.write(request, caller, :instant, (state, tx) => {
    tx.allow_when_full()
    id = feeds.existing(state, feeds.own_id(state, tx, curator, name))
    chosen = existing_addon(state, author, addon)
    now = state.date_change(tx, clock)
    take_back_addon(edit state, id, chosen, now)
    http.empty(204)
  })
}

// Fails with 404 unless the add-on has had a release.
fn existing_addon(state: State, author: Name, name: Name) -> AddonId {
  addon = AddonId { author, name }
  if state.count_releases(addon) == 0 { fail error.not_found() }
  addon
}

fn check_uses_picks(feed: Feed) {
  if not feed.definition.sources().has_picks {
    fail error.conflict("this feed's definition doesn't use picks", code: "no_picks")
  }
}

pub fn pick(edit state: State, cell: Cell, now: Moment) {
  state.picks.put(cell, picked_again(state, cell.0.curator, state.picks.get(cell), now))
}

pub fn pick_addon(edit state: State, feed: FeedId, addon: AddonId, now: Moment) {
  earlier = state.addon_picks.get((feed, addon))
  state.addon_picks.put((feed, addon), picked_again(state, feed.curator, earlier, now))
}

// Picking what's already picked changes nothing, so it doesn't restart a delay.
fn picked_again(state: State, curator: Name, earlier: Timeline?, now: Moment) -> Timeline {
  made = state.picks.all_by(it => it.feed_and_end).under(curator).count()
    + state.addon_picks.all_by(it => it.feed_and_end).under(curator).count()
  if earlier is none and made >= max_picks_per_curator {
    fail error.conflict("a curator may make {max_picks_per_curator} picks", code: "quota")
  }

  picked = (earlier else timeline.empty()).or_from(now)
  if picked.spans.size > max_times_picked {
    fail error.conflict(
      "a feed may pick one release or add-on {max_times_picked} times",
      code: "quota",
    )
  }

  picked
}

pub fn take_back(edit state: State, cell: Cell, now: Moment) {
  picked = state.picks.get(cell) else return
  state.picks.put(cell, picked.ended_at(now))
}

pub fn take_back_addon(edit state: State, feed: FeedId, addon: AddonId, now: Moment) {
  picked = state.addon_picks.get((feed, addon)) else return
  state.addon_picks.put((feed, addon), picked.ended_at(now))
}
