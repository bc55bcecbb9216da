// The routes by which authors post, correct and withdraw releases, and anyone looks them up.
import error
import json { Json }
import server/http { Anyone, Request, Response, SignedIn }
import server/verbs { Verbs }
import ./consistency
import ./names { Name }
import ./page_size { PageSize, usual_page_size }
import ./release { GoodLink, Link, Notes, Release, ReleaseId, Tags, Version }
import ./service_clock
import ./state { State, database }
import ./tags { Correction, max_corrections }
import ./turns

const max_releases_per_author = 5_000

pub fn add_routes(edit router: http.Router<Text>) {
  router.read("GET /releases", list)
  router.read("GET /releases/:id", show)
  router.write("POST /releases", post)
  router.write("POST /releases/:id/withdraw", withdraw)
  router.write("PUT /releases/:id/tags", set_tags)
}

pub data ReleaseReply is Json {
  id: ReleaseId,
  author: Name,
  addon: Name,
  version: Version,
  tags: Tags,
  url: Link?,
  notes: Notes,
  posted_at: Moment,
  withdrawn_at: Moment?,
}

pub fn reply_for(id: ReleaseId, release: Release) -> ReleaseReply {
  Release { author, addon, version, tags, url, notes, posted_at, withdrawn_at, .. } = release
  ReleaseReply { id, author, addon, version, tags, url, notes, posted_at, withdrawn_at }
}

data Wanted is http.Query { author: Name?, from: Text = "", limit: PageSize = usual_page_size }
data ReleasePage is Json { releases: List<ReleaseReply>, next: Text? }

fn list(_: Anyone, request: Request, wanted: Wanted) -> ReleasePage {
  database.read(request, state => {
    page = match wanted.author {
      some(author) => state.releases
        .all_with_key(it => it.author, author)
        .reversed()
        .page(wanted.from, wanted.limit, (id, release) => reply_for(id, release))
      none => state.releases.all()
        .reversed()
        .page(wanted.from, wanted.limit, (id, release) => reply_for(id, release))
    }

    ReleasePage { releases: page.items, next: page.next }
  })
}

fn show(_: Anyone, id: ReleaseId) -> ReleaseReply {
  reply_for(id, error.found(database.state().releases.get(id)))
}

data NewRelease is Json {
  addon: Name,
  version: Version,
  tags: Tags = [],
  url: GoodLink?,
  notes: Notes = "",
}

fn post(caller: SignedIn<Text>, request: Request, new: NewRelease) -> Response {
  clock = service_clock.read()
  turns.write(request, caller, :short, (state, tx) => {
    author = state.writer(tx)
    if state.releases.count_by(it => it.author, author) >= max_releases_per_author {
      fail error.conflict("an author may post {max_releases_per_author} releases", code: "quota")
    }

    NewRelease { addon, version, tags, url, notes } = new
    posted_at = state.date_change(tx, clock)
    release = Release { author, addon, version, tags, url, notes, posted_at, holds_room: true }
    id = tx.new_id()
    if state.releases.has_conflict(id, release) {
      fail error.conflict("you've already posted that version", code: "version_taken")
    }

    state.releases.insert(id, release)
    http.json_of(201, reply_for(id, release))
  })
}

fn withdraw(caller: SignedIn<Text>, request: Request, id: ReleaseId) -> Response {
  clock = service_clock.read()
  turns.write(request, caller, :instant, (state, tx) => {
    tx.allow_when_full()
    var release = error.found(state.releases.get(id))
    if release.author != state.writer(tx) {
      fail error.forbidden("only its author can withdraw a release", code: "not_yours")
    }

    if release.withdrawn_at is none {
      release.withdrawn_at = state.date_change(tx, clock)
      state.releases.put(id, release)
    }

    http.json_of(200, reply_for(id, release))
  })
}

data NewTags is Json { tags: Tags }

fn set_tags(caller: SignedIn<Text>, request: Request, id: ReleaseId, new: NewTags) -> Response {
  clock = service_clock.read()
  turns.write(request, caller, :short, (state, tx) => {
    if error.found(state.releases.get(id)).author != state.writer(tx) {
      fail error.forbidden("only its author can correct a release's tags", code: "not_yours")
    }

    now = state.date_change(tx, clock)
    http.json_of(200, reply_for(id, correct(edit state, id, new.tags, now)))
  })
}

// Replaces a release's tags from this time on, and returns the release. The list that it already
// has changes nothing.
pub fn correct(edit state: State, id: ReleaseId, new_tags: Tags, now: Moment) -> Release {
  spec was = (old state).releases.row(id)
  claim succeeds
    == (was is some(it)
      and it.withdrawn_at is none
      and (it.tags == new_tags or (old state).corrections_of(id).size < 20))
  claim if fails or was?.tags == new_tags { identical(state, old state) }
  claim if succeeds {
    was is some(it)
      and result == Release { ..it, tags: new_tags }
      and state.releases.row(id) == result
  }

  claim if succeeds and was?.tags != new_tags {
    consistency.is_correction(old state, state, id, now)
  }

  release = error.found(state.releases.get(id))
  if release.withdrawn_at is not none {
    fail error.conflict("you've withdrawn that release", code: "withdrawn")
  }

  if release.tags == new_tags { return release }
  earlier = state.corrections_of(id)
  if earlier.size >= max_corrections {
    fail error.conflict("a release's tags may be changed {max_corrections} times", code: "quota")
  }

  state.corrections.put(id, earlier + [Correction { replaced: release.tags, at: now }])
  corrected = Release { ..release, tags: new_tags }
  state.releases.put(id, corrected)
  corrected
}
