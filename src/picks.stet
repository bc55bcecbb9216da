// The routes by which a curator picks releases or whole add-ons for a feed, and takes picks back.
import error
import json { Json }
import server/http { Anyone, Request, Response, SignedIn }
import server/verbs { Verbs }
import ./feeds
import ./names { AddonId, FeedId, Name }
import ./page_size { PageSize, usual_page_size }
import ./release { ReleaseId }
import ./service_clock
import ./state { State, database }
import ./timeline { Timeline }
import ./turns

// Both count picks that have been taken back, since those are kept.
const max_picks_per_curator = 50_000
const max_times_picked = 20

// What a curator may pick.
pub type Choice = release(ReleaseId) | addon(AddonId)

pub fn add_routes(edit router: http.Router<Text>) {
  router.read("GET /feeds/:curator/:name/picks", list_releases)
  router.write("PUT /feeds/:curator/:name/picks/:release", add_release)
  router.write("DELETE /feeds/:curator/:name/picks/:release", remove_release)
  router.read("GET /feeds/:curator/:name/addons", list_addons)
  router.write("PUT /feeds/:curator/:name/addons/:author/:addon", add_addon)
  router.write("DELETE /feeds/:curator/:name/addons/:author/:addon", remove_addon)
}

data Wanted is http.Query { from: Text = "", limit: PageSize = usual_page_size }
data PickReply is Json { release: ReleaseId, since: Moment }
data PickPage is Json { picks: List<PickReply>, next: Text? }

fn list_releases(
  _: Anyone,
  request: Request,
  curator: Name,
  name: Name,
  wanted: Wanted,
) -> PickPage {
  clock = service_clock.read()
  database.read(request, state => {
    rows = state.picks.all().under(feeds.existing(state, FeedId { curator, name })).reversed()
    page = rows.page(wanted.from, wanted.limit, ((_, release), picked) => {
      PickReply { release, since: try picked.since(state.now(clock)) }
    })

    PickPage { picks: page.items, next: page.next }
  })
}

data AddonReply is Json { author: Name, addon: Name, since: Moment }
data AddonPage is Json { addons: List<AddonReply>, next: Text? }

fn list_addons(
  _: Anyone,
  request: Request,
  curator: Name,
  name: Name,
  wanted: Wanted,
) -> AddonPage {
  clock = service_clock.read()
  database.read(request, state => {
    rows = state.addon_picks.all().under(feeds.existing(state, FeedId { curator, name }))
    page = rows.page(wanted.from, wanted.limit, ((_, addon), picked) => {
      AddonReply {
        author: addon.author,
        addon: addon.name,
        since: try picked.since(state.now(clock)),
      }
    })

    AddonPage { addons: page.items, next: page.next }
  })
}

fn add_release(
  caller: SignedIn<Text>,
  request: Request,
  curator: Name,
  name: Name,
  release: ReleaseId,
) -> Response {
  add(caller, request, FeedId { curator, name }, :release(release))
}

fn remove_release(
  caller: SignedIn<Text>,
  request: Request,
  curator: Name,
  name: Name,
  release: ReleaseId,
) -> Response {
  remove(caller, request, FeedId { curator, name }, :release(release))
}

fn add_addon(
  caller: SignedIn<Text>,
  request: Request,
  curator: Name,
  name: Name,
  author: Name,
  addon: Name,
) -> Response {
  add(caller, request, FeedId { curator, name }, :addon(AddonId { author, name: addon }))
}

fn remove_addon(
  caller: SignedIn<Text>,
  request: Request,
  curator: Name,
  name: Name,
  author: Name,
  addon: Name,
) -> Response {
  remove(caller, request, FeedId { curator, name }, :addon(AddonId { author, name: addon }))
}

fn add(caller: SignedIn<Text>, request: Request, id: FeedId, choice: Choice) -> Response {
  clock = service_clock.read()
  turns.write(request, caller, :short, (state, tx) => {
    feed = error.found(state.feeds.get(feeds.own(state, tx, id)))
    check_exists(state, choice)
    if choice is :release(release)
        and state.read_release(release, it => it.withdrawn_at is not none) {
      fail error.conflict("its author has withdrawn that release", code: "withdrawn")
    }

    if not feed.definition.sources().has_picks {
      fail error.conflict("this feed's definition doesn't use picks", code: "no_picks")
    }

    now = state.date_change(tx, clock)
    pick(edit state, id, choice, now)
    http.empty(204)
  })
}

fn remove(caller: SignedIn<Text>, request: Request, id: FeedId, choice: Choice) -> Response {
  clock = service_clock.read()
  turns.write(request, caller, :instant, (state, tx) => {
    tx.allow_when_full()
    feed = feeds.existing(state, feeds.own(state, tx, id))
    check_exists(state, choice)
    now = state.date_change(tx, clock)
    take_back(edit state, feed, choice, now)
    http.empty(204)
  })
}

// Fails with 404 unless there's such a release, or the add-on has had one.
fn check_exists(state: State, choice: Choice) {
  exists = match choice {
    :release(id) => state.releases.has(id)
    :addon(addon) => state.count_releases(addon) > 0
  }

  if not exists { fail error.not_found() }
}

pub fn pick(edit state: State, feed: FeedId, choice: Choice, now: Moment) {
  picked = picked_again(state, feed.curator, timeline_of(state, feed, choice), now)
  save(edit state, feed, choice, picked)
}

pub fn take_back(edit state: State, feed: FeedId, choice: Choice, now: Moment) {
  picked = timeline_of(state, feed, choice) else return
  save(edit state, feed, choice, picked.ended_at(now))
}

// It's none if the feed has never picked that.
fn timeline_of(state: State, feed: FeedId, choice: Choice) -> Timeline? {
  match choice {
    :release(id) => state.picks.get((feed, id))
    :addon(addon) => state.addon_picks.get((feed, addon))
  }
}

fn save(edit state: State, feed: FeedId, choice: Choice, take picked: Timeline) {
  match choice {
    :release(id) => state.picks.put((feed, id), picked)
    :addon(addon) => state.addon_picks.put((feed, addon), picked)
  }
}

// Picking what's already picked changes nothing, so it doesn't restart a delay.
fn picked_again(state: State, curator: Name, earlier: Timeline?, now: Moment) -> Timeline {
  made = state.picks.all_by(it => it.feed_and_end).under(curator).count()
    + state.addon_picks.all_by(it => it.feed_and_end).under(curator).count()
  if earlier is none and made >= max_picks_per_curator {
    fail error.conflict("a curator may make {max_picks_per_curator} picks", code: "quota")
  }

  picked = (earlier else timeline.empty()).or_from(now)
  if picked.spans.size > max_times_picked {
    fail error.conflict(
      "a feed may pick one release or add-on {max_times_picked} times",
      code: "quota",
    )
  }

  picked
}
