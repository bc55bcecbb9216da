// The routes for a member's subscriptions, and for the one inbox that those fill. An inbox isn't
// stored: it's the union of its feeds, taken as it's read.
import error
import json { Json }
import server/http { Request, Response, SignedIn }
import server/verbs { Verbs }
import ./cost
import ./entries { Wanted }
import ./feeds
import ./names { FeedId, Name }
import ./release { ReleaseId }
import ./service_clock
import ./state { State, Subscription, database }
import ./turns

const max_subscriptions = 200

pub fn add_routes(edit router: http.Router<Text>) {
  router.read("GET /subscriptions", list_subscriptions)
  router.write("PUT /subscriptions/:curator/:name", subscribe)
  router.write("DELETE /subscriptions/:curator/:name", unsubscribe)
  router.with(cost.may_be_slow, group => {
    group.read("GET /inbox", list_entries)
    group.read("GET /inbox/why/:release", why)
  })
}

// This takes the caller, and not an id, so that no route can ask for someone else's.
fn subscribed(state: State, caller: SignedIn<Text>) -> List<FeedId> {
  state.subscriptions.all().under(caller.id).keys().map(((_, feed)) => feed)
}

fn suppliers(state: State, caller: SignedIn<Text>) -> List<FeedId> {
  subscribed(state, caller).filter(feed => state.feeds.has(feed))
}

data SubscriptionList is Json { feeds: List<FeedId>, deleted: List<FeedId> }

fn list_subscriptions(caller: SignedIn<Text>, request: Request) -> SubscriptionList {
  database.read(request, state => SubscriptionList {
    feeds: suppliers(state, caller),
    deleted: subscribed(state, caller).filter(feed => not state.feeds.has(feed)),
  })
}

fn subscribe(caller: SignedIn<Text>, request: Request, curator: Name, name: Name) -> Response {
  turns.write(request, caller, :instant, (state, tx) => {
    key = (tx.user_id, feeds.existing(state, FeedId { curator, name }))
    if not state.subscriptions.has(key) {
      if state.subscriptions.count_under(tx.user_id) >= max_subscriptions {
        fail error.conflict("a member may have {max_subscriptions} subscriptions", code: "quota")
      }

      state.subscriptions.insert(key, Subscription {})
    }

    http.empty(204)
  })
}

fn unsubscribe(caller: SignedIn<Text>, request: Request, curator: Name, name: Name) -> Response {
  turns.write(request, caller, :instant, (state, tx) => {
    state.subscriptions.remove((tx.user_id, FeedId { curator, name }))
    http.empty(204)
  })
}

fn list_entries(caller: SignedIn<Text>, request: Request, wanted: Wanted) -> Response {
  (clock, saved) = (service_clock.read(), database.state())
  entries.answer_page(request, saved, suppliers(saved, caller), clock, wanted)
}

fn why(caller: SignedIn<Text>, request: Request, release: ReleaseId) -> Response {
  (clock, saved) = (service_clock.read(), database.state())
  cost.answer(request, saved, suppliers(saved, caller), (state, asked) => {
    entries.why_in(state, asked, release, clock)
  })
}
