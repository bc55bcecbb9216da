// The routes that list what a feed has now, and say why.
import error
import json { Json }
import server/http { Anyone, Request, Response }
import server/verbs { Verbs }
import ./cost
import ./explanation
import ./feeds
import ./listing { Position }
import ./names { FeedId, Name }
import ./release { ReleaseId }
import ./releases { PageSize, ReleaseReply }
import ./service_clock { Reading }
import ./state { State, database }

pub fn add_routes(edit router: http.Router<Text>) {
  router.with(cost.may_be_slow, group => {
    group.read("GET /feeds/:curator/:name/entries", list)
    group.read("GET /feeds/:curator/:name/why/:release", why)
  })
}

pub data Wanted is http.Query { from: Position?, limit: PageSize = 50 }

data EntryReply is Json { release: ReleaseReply, since: Moment, supplied_by: List<FeedId> }
pub data EntryPage is Json { entries: List<EntryReply>, next: Position? }

pub fn page_of(state: State, suppliers: [FeedId], clock: Reading, wanted: Wanted) -> EntryPage {
  // `State.rules` dates each withdrawal no later than the last change.
  claim every entry in result.entries {
    not (entry.release.withdrawn_at is some(time) and time <= state.last_change)
  }

  page = listing.page(state, suppliers, state.now(clock), wanted.from, wanted.limit)
  entries = page.items.map(item => {
    Position { since, release: id } = item.position
    release = state.releases.get(id) else panic("a release is never removed")
    EntryReply { release: releases.reply_for(id, release), since, supplied_by: item.suppliers }
  })

  EntryPage { entries, next: page.next }
}

fn list(_: Anyone, request: Request, curator: Name, name: Name, wanted: Wanted) -> Response {
  (clock, saved) = (service_clock.read(), database.state())
  feed = feeds.existing(saved, FeedId { curator, name })
  cost.answer(
    request,
    saved,
    [feed],
    (state, asked) => http.json_of(200, page_of(state, asked, clock, wanted)),
  )
}

pub fn why_in(state: State, suppliers: [FeedId], release: ReleaseId, clock: Reading) -> Response {
  if not state.releases.has(release) { fail error.not_found() }
  answer = explanation.of(state, suppliers, release, state.now(clock))
  http.json(200, json.encode_deep(answer) catch _ {
    panic("a reason is as deep as its definition")
  })
}

fn why(_: Anyone, request: Request, curator: Name, name: Name, release: ReleaseId) -> Response {
  (clock, saved) = (service_clock.read(), database.state())
  feed = feeds.existing(saved, FeedId { curator, name })
  cost.answer(request, saved, [feed], (state, asked) => why_in(state, asked, release, clock))
}
