// The route that lists what a feed has now.
import json { Json }
import server/http { Anyone, Request }
import server/verbs { Verbs }
import ./feeds
import ./listing { Position }
import ./names { FeedId, Name }
import ./releases { PageSize, ReleaseReply }
import ./state { State, database }

pub fn add_routes(edit router: http.Router<Text>) {
  router.read("GET /feeds/:curator/:name/entries", list)
}

pub data Wanted is http.Query { from: Position?, limit: PageSize = 50 }

data EntryReply is Json { release: ReleaseReply, since: Moment, supplied_by: List<FeedId> }
pub data EntryPage is Json { entries: List<EntryReply>, next: Position? }

pub fn page_of(state: State, suppliers: [FeedId], clock: Moment, wanted: Wanted) -> EntryPage {
  page = listing.page(state, suppliers, state.now(clock), wanted.from, wanted.limit)
  entries = page.items.map(item => {
    Position { since, release: id } = item.position
    release = state.releases.get(id) else panic("a release is never removed")
    EntryReply { release: releases.reply_for(id, release), since, supplied_by: item.suppliers }
  })

  EntryPage { entries, next: page.next }
}

fn list(_: Anyone, request: Request, curator: Name, name: Name, wanted: Wanted) -> EntryPage {
  clock = Clock.now()
  database.read(request, state => {
    page_of(state, [feeds.existing(state, FeedId { curator, name })], clock, wanted)
  })
}
