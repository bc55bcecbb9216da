// The routes by which curators define feeds, and anyone looks them up.
import error
import json { Json }
import server/http { Anyone, Request, Response, SignedIn }
import server/saved_state { Tx }
import server/verbs { Verbs }
import ./definition { Definition, Flaw, max_nesting, max_terms }
import ./names { FeedId, Name }
import ./network
import ./page_size { PageSize, usual_page_size }
import ./refusal { Refusal, refuse }
import ./state { Description, Feed, State, database }
import ./turns

const max_feeds_per_curator = 100

// A single pick may concern every feed, so this bounds the work that one change has to queue.
const max_feeds = 20_000

pub fn add_routes(edit router: http.Router<Text>) {
  router.read("GET /feeds", list)
  router.read("GET /feeds/:curator/:name", show)
  router.write("PUT /feeds/:curator/:name", define)
  router.write("DELETE /feeds/:curator/:name", delete)
}

// Fails with 403 unless the feed is the change's member's. It needn't exist.
pub fn own(state: State, tx: Tx, id: FeedId) -> FeedId {
  if id.curator != state.writer(tx) {
    fail error.forbidden("only its curator can change a feed", code: "not_yours")
  }

  id
}

// Fails with 404 unless there's such a feed.
pub fn existing(state: State, id: FeedId) -> FeedId {
  if not state.feeds.has(id) { fail error.not_found() }
  id
}

data FeedReply is Json { id: FeedId, description: Description, definition: Definition }

fn reply_for(status: u16, id: FeedId, feed: Feed) -> Response {
  reply = FeedReply { id, description: feed.description, definition: feed.definition }
  http.json(status, json.encode_deep(reply) catch _ { panic("a saved definition isn't that deep") })
}

data Wanted is http.Query { curator: Name?, from: Text = "", limit: PageSize = usual_page_size }
data FeedSummary is Json { id: FeedId, description: Description }
data FeedPage is Json { feeds: List<FeedSummary>, next: Text? }

fn summary_of(id: FeedId, feed: Feed) -> FeedSummary? {
  FeedSummary { id, description: feed.description }
}

fn list(_: Anyone, request: Request, wanted: Wanted) -> FeedPage {
  database.read(request, state => {
    page = match wanted.curator {
      some(curator) => state.feeds
        .all_with_key(it => it.curator, curator)
        .page(wanted.from, wanted.limit, summary_of)
      none => state.feeds.all().page(wanted.from, wanted.limit, summary_of)
    }

    FeedPage { feeds: page.items, next: page.next }
  })
}

fn show(_: Anyone, curator: Name, name: Name) -> Response {
  id = FeedId { curator, name }
  reply_for(200, id, error.found(database.state().feeds.get(id)))
}

data NewFeed is Json { description: Description = "", definition: Definition }

fn define(
  caller: SignedIn<Text>,
  request: Request,
  curator: Name,
  name: Name,
  new: NewFeed,
) -> Response {
  if new.definition.flaw() is some(flaw) { fail flaw_error(flaw) }

  sources = new.definition.sources()
  turns.write(request, caller, :long, (state, tx) => {
    id = own(state, tx, FeedId { curator, name })
    is_new = not state.feeds.has(id)
    if is_new { check_quotas(state, curator) }

    if sources.feeds.first_where(input => input != id and not state.feeds.has(input))
        is some(input) {
      return refuse(422, Refusal { error: "no_such_feed", message: "there's no feed {input}" })
    }

    if sources.authors.first_where(author => state.members.count_by(it => it.name, author) == 0)
        is some(author) {
      return refuse(422, Refusal { error: "no_such_author", message: "there's no author {author}" })
    }

    feed = Feed { description: new.description, definition: new.definition }
    if put_unless_loop(edit state, id, feed) is some(path) {
      message = "{id} would depend on itself: {path.map(step => "{step}").join(" -> ")}"
      return refuse(409, Refusal { error: "loop", message, feeds: path })
    }

    reply_for(if is_new { 201 } else { 200 }, id, feed)
  })
}

// Saves the feed, or else returns the loop that it would make.
pub fn put_unless_loop(edit state: State, id: FeedId, feed: Feed) -> List<FeedId>? {
  claim if network.has_no_loop(old state) { network.has_no_loop(state) }
  claim state.feeds.differs_only_at(old state.feeds, id)
  claim state.feeds.row(id) == if result is none { some(feed) } else { old state.feeds.row(id) }

  // The loop begins and ends with this feed, and each feed in it would read the next.
  claim if result is some(path) {
    path.size >= 2 and path[0] == id and path[path.size - 1] == id and every i in 1..path.size {
      if path[i - 1] == id {
        feed.definition.mentions(:feed(path[i]))
      } else {
        network.reads(old state, path[i - 1], path[i])
      }
    }
  }

  spec before = state
  previous = state.feeds.get(id)
  state.feeds.put(id, feed)

  // Only this feed has changed, so it's enough to search from it.
  proof network.new_loop_has_a_changed_feed(before, state)
  path = try network.find_loop(state, id)
  if previous is some(row) { state.feeds.put(id, row) } else { state.feeds.remove(id) }

  // No feed differs now, so there's no new loop.
  proof network.new_loop_has_a_changed_feed(before, state)
  path
}

fn delete(caller: SignedIn<Text>, request: Request, curator: Name, name: Name) -> Response {
  turns.write(request, caller, :long, (state, tx) => {
    id = existing(state, own(state, tx, FeedId { curator, name }))
    readers = network.readers(state, id)
    if not readers.is_empty() {
      message = "other feeds are made from {id}"
      return refuse(409, Refusal { error: "in_use", message, feeds: readers })
    }

    remove(edit state, id)
    http.empty(204)
  })
}

// The feed's entries are cleared by a rebuild, as for any other change to a definition.
pub fn remove(edit state: State, id: FeedId) {
  state.feeds.remove(id)
  _ = state.picks.remove_range(:under(id))
  _ = state.addon_picks.remove_range(:under(id))
}

fn check_quotas(state: State, curator: Name) {
  if state.feeds.count_by(it => it.curator, curator) >= max_feeds_per_curator {
    fail error.conflict("a curator may have {max_feeds_per_curator} feeds", code: "quota")
  }

  if state.feeds.size() >= max_feeds {
    fail error.conflict("the service may have {max_feeds} feeds", code: "quota")
  }
}

fn flaw_error(flaw: Flaw) -> error.Error {
  reason: error.Sentence = match flaw {
    :too_many_terms => "a definition may have {max_terms} terms"
    :too_deep => "a definition may be nested {max_nesting} deep"
    :count_too_high => "at_least asks for more parts than it lists"
    :repeated_part => "at_least lists the same part twice"
  }

  error.bad_request(reason, code: "bad_definition")
}
