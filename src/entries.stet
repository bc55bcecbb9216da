// The routes that list what a feed has now, and say why.
import error
import json { Json }
import server/http { Anyone, Request, Response }
import server/verbs { Verbs }
import ./cost
import ./cursor { Cursor }
import ./explanation
import ./feeds
import ./listing { Position }
import ./names { FeedId, Name }
import ./page_size { PageSize, usual_page_size }
import ./release { ReleaseId }
import ./releases { ReleaseReply }
import ./service_clock { Reading }
import ./state { State, database }

pub fn add_routes(edit router: http.Router<Text>) {
  router.with(cost.may_be_slow, group => {
    group.read("GET /feeds/:curator/:name/entries", list)
    group.read("GET /feeds/:curator/:name/why/:release", why)
  })
}

pub data Wanted is http.Query { from: Cursor?, limit: PageSize = usual_page_size }

data EntryReply is Json { release: ReleaseReply, since: Moment, supplied_by: List<FeedId> }
data EntryPage is Json { entries: List<EntryReply>, next: Cursor? }

// Answers with a page of what these feeds supply between them.
pub fn answer_page(
  request: Request,
  saved: Frozen<State>,
  suppliers: [FeedId],
  clock: Reading,
  wanted: Wanted,
) -> Response {
  // This is outside the read, which may be tried with each feed alone, to find one to blame.
  if wanted.from is some(cursor) { cursor.check_feeds(suppliers) }
  cost.answer(request, saved, suppliers, (state, asked) => {
    if wanted.from is some(cursor) { cursor.check_definitions(state, asked) }
    http.json_of(200, page_of(state, asked, clock, wanted))
  })
}

fn page_of(state: State, suppliers: [FeedId], clock: Reading, wanted: Wanted) -> EntryPage {
  // `State.rules` dates each withdrawal no later than the last change.
  claim every entry in result.entries {
    not (entry.release.withdrawn_at is some(time) and time <= state.last_change)
  }

  page = listing.page(state, suppliers, state.now(clock), wanted.from?.position, wanted.limit)
  entries = page.items.map(item => {
    Position { since, release: id } = item.position
    release = state.read_release(id, it => releases.reply_for(id, it))
    EntryReply { release, since, supplied_by: item.suppliers }
  })

  EntryPage { entries, next: page.next.map(position => Cursor(state, suppliers, position)) }
}

fn list(_: Anyone, request: Request, curator: Name, name: Name, wanted: Wanted) -> Response {
  (clock, saved) = (service_clock.read(), database.state())
  feed = feeds.existing(saved, FeedId { curator, name })
  answer_page(request, saved, [feed], clock, wanted)
}

pub fn why_in(state: State, suppliers: [FeedId], release: ReleaseId, clock: Reading) -> Response {
  if not state.releases.has(release) { fail error.not_found() }
  answer = explanation.of(state, suppliers, release, state.now(clock))
  http.json(200, json.encode_deep(answer) catch _ {
    panic("a reason is as deep as its definition")
  })
}

fn why(_: Anyone, request: Request, curator: Name, name: Name, release: ReleaseId) -> Response {
  (clock, saved) = (service_clock.read(), database.state())
  feed = feeds.existing(saved, FeedId { curator, name })
  cost.answer(request, saved, [feed], (state, asked) => why_in(state, asked, release, clock))
}
