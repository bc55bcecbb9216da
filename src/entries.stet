// The routes that list what a feed has now, and say why.
import error
import json { Json }
import server/http { Anyone, Request, Response }
import server/verbs { Verbs }
import ./explanation
import ./feeds
import ./listing { Position }
import ./names { FeedId, Name }
import ./release { ReleaseId }
import ./releases { PageSize, ReleaseReply }
import ./service_clock { Reading }
import ./state { State, database }

// A read that comes during a large rebuild does that work for itself, so it may need longer. This
// is more than a request's 30 s in all, so only that limit ends one. `slow` wouldn't do, since it
// doesn't cover a request whose CPU time runs out just after `database.read` returns.
pub const may_be_slow = http.Options { cpu: 60s }

pub fn add_routes(edit router: http.Router<Text>) {
  router.with(may_be_slow, group => {
    group.read("GET /feeds/:curator/:name/entries", list)
    group.read("GET /feeds/:curator/:name/why/:release", why)
  })
}

pub data Wanted is http.Query { from: Position?, limit: PageSize = 50 }

data EntryReply is Json { release: ReleaseReply, since: Moment, supplied_by: List<FeedId> }
pub data EntryPage is Json { entries: List<EntryReply>, next: Position? }

pub fn page_of(state: State, suppliers: [FeedId], clock: Reading, wanted: Wanted) -> EntryPage {
  // `State.rules` dates each withdrawal no later than the last change.
  claim every entry in result.entries {
    not (entry.release.withdrawn_at is some(time) and time <= state.last_change)
  }

  page = listing.page(state, suppliers, state.now(clock), wanted.from, wanted.limit)
  entries = page.items.map(item => {
    Position { since, release: id } = item.position
    release = state.releases.get(id) else panic("a release is never removed")
    EntryReply { release: releases.reply_for(id, release), since, supplied_by: item.suppliers }
  })

  EntryPage { entries, next: page.next }
}

fn list(_: Anyone, request: Request, curator: Name, name: Name, wanted: Wanted) -> EntryPage {
  clock = service_clock.read()
  database.read(request, state => {
    page_of(state, [feeds.existing(state, FeedId { curator, name })], clock, wanted)
  })
}

pub fn why_in(state: State, suppliers: [FeedId], release: ReleaseId, clock: Reading) -> Response {
  if not state.releases.has(release) { fail error.not_found() }
  answer = explanation.of(state, suppliers, release, state.now(clock))
  http.json(200, json.encode_deep(answer) catch _ {
    panic("a reason is as deep as its definition")
  })
}

fn why(_: Anyone, request: Request, curator: Name, name: Name, release: ReleaseId) -> Response {
  clock = service_clock.read()
  database.read(request, state => {
    why_in(state, [feeds.existing(state, FeedId { curator, name })], release, clock)
  })
}
