// Paging through a feed's entries or an inbox. history.tests does that with random changes too.
import server/scenarios { Reply, TestClient, kill, start, wait }
import ../main { with_server }
import ./client {
  correct, curator_with_picks, define, ids_in, is_refused, pages_of, pick, post_release, sign_up,
  subscribe, take_back,
}
import /test/helpers/terms

// Sam's inbox has Ed's three releases from ann/all, and from bo/best, which got them later.
data Overlapping {
  ed: TestClient,
  ann: TestClient,
  bo: TestClient,
  sam: TestClient,
  ids: List<Text>,
}

fn overlapping_feeds() -> Overlapping {
  (ed, ann, bo, sam) = (sign_up("ed"), sign_up("ann"), sign_up("bo"), sign_up("sam"))
  ids = List.filled_by(3, at => post_release(ed, "{at + 1}"))
  expect define(ann, "all", `{"author":"ed"}`).status() == 201
  expect define(bo, "best", `"picks"`).status() == 201
  for id in ids { expect pick(bo, "best", id).status() == 204 }
  for feed in ["ann/all", "bo/best"] { subscribe(sam, feed) }
  expect define(sam, "both", `{"any_of":[{"feed":"ann/all"},{"feed":"bo/best"}]}`).status() == 201
  Overlapping { ed, ann, bo, sam, ids }
}

// Sam subscribes to ann/all, which has Ed's three releases. So does ann/copy, which is made from
// it.
fn feed_and_its_copy() -> (TestClient, TestClient, List<Text>) {
  (ed, ann, sam) = (sign_up("ed"), sign_up("ann"), sign_up("sam"))
  ids = List.filled_by(3, at => post_release(ed, "{at + 1}"))
  expect define(ann, "all", `{"author":"ed"}`).status() == 201
  expect define(ann, "copy", `{"feed":"ann/all"}`).status() == 201
  subscribe(sam, "ann/all")
  (ann, sam, ids)
}

// The releases that follow this page, read one at a time. Returns none if that's stale.
fn rest_after(page: Reply, reader: TestClient, list: Str) -> List<Text>? {
  pages = pages_of(reader, list, 1, page.text_at("next"))
  if pages.any(it => is_refused(it, 409, "stale")) { none } else { pages.flat_map(ids_in) }
}

test "entries come in pages, with the latest arrival first" with scenarios {
  with_server(() => {
    ann = curator_with_picks("ann")
    ids = [post_release(ann, "1"), post_release(ann, "2"), post_release(ann, "3")]
    for i in [1, 2, 0] {
      wait(1s)
      expect pick(ann, "picks", ids[i]).status() == 204
    }

    first = ann.get("/feeds/ann/picks/entries?limit=2")
    expect ids_in(first) == [ids[0], ids[2]]
    expect ids_in(ann.get("/feeds/ann/picks/entries?from={first.text_at("next")}")) == [ids[1]]
    expect ann.get("/feeds/ann/picks/entries?from=nonsense").status() == 400
    expect ann.get("/feeds/ann/other/entries").status() == 404
  })
}

test "when a list's feeds change between pages, the next page is stale" with scenarios {
  with_server(() => {
    Overlapping { ann, sam, ids, .. } = overlapping_feeds()
    (list, is_dropped) =
      each(("/inbox", false), ("/inbox", true), ("/feeds/sam/both/entries", false))
    first = sam.get("{list}?limit=1")
    expect ids_in(first) == [ids[2]]
    if is_dropped {
      expect sam.delete("/subscriptions/ann/all").status() == 204
    } else {
      expect define(ann, "all", `"picks"`).status() == 200
    }

    expect rest_after(first, sam, list) is none
    again = sam.get("{list}?limit=1")
    expect ids_in(again) == [ids[2]] and rest_after(again, sam, list) == [ids[1], ids[0]]
  })
}

test "a feed that's deleted and made again as it was makes the next page stale" with scenarios {
  with_server(() => {
    Overlapping { bo, sam, .. } = overlapping_feeds()
    expect sam.delete("/feeds/sam/both").status() == 204
    first = sam.get("/inbox?limit=1")
    expect bo.delete("/feeds/bo/best").status() == 204
    if each(true, false) { expect define(bo, "best", `"picks"`).status() == 201 }
    expect rest_after(first, sam, "/inbox") is none
  })
}

test "a cursor from an older build is stale" with scenarios {
  with_server(() => {
    Overlapping { sam, ids, .. } = overlapping_feeds()
    expect is_refused(sam.get("/inbox?from=1803891600116412.{ids[2]}"), 409, "stale")
  })
}

test "no other change, and no restart, makes the next page stale" with scenarios {
  with_server(() => {
    Overlapping { ed, bo, sam, ids, .. } = overlapping_feeds()
    first = sam.get("/inbox?limit=1")
    vic = sign_up("vic")
    expect define(vic, "copy", terms.feed("ann/all")).status() == 201
    expect define(vic, "copy", `{"newest":{"feed":"ann/all"}}`).status() == 200
    subscribe(sign_up("flo"), "ann/all")
    _ = post_release(ed, "4")
    expect correct(ed, ids[0], ["trains"]).status() == 200
    expect take_back(bo, "best", ids[1]).status() == 204
    kill()
    start([])
    expect rest_after(first, sam, "/inbox") == [ids[1], ids[0]]
  })
}

test "a cursor works in any list of just the same feeds, and after the same definition is saved"
    with scenarios {
  with_server(() => {
    (ann, sam, ids) = feed_and_its_copy()
    first = sam.get("/feeds/ann/all/entries?limit=1")
    expect ids_in(first) == [ids[2]]
    expect rest_after(first, sam, "/feeds/ann/copy/entries") is none
    expect rest_after(first, sam, "/inbox") == [ids[1], ids[0]]

    described = `{"definition":{"author":"ed"},"description":"All of Ed's"}`
    expect ann.put("/feeds/ann/all", described).status() == 200
    expect rest_after(first, sam, "/feeds/ann/all/entries") == [ids[1], ids[0]]
  })
}

test "a cursor works again once subscriptions are put back, but not once a definition is"
    with scenarios {
  with_server(() => {
    (ann, sam, ids) = feed_and_its_copy()
    first = sam.get("/inbox?limit=1")
    expect ids_in(first) == [ids[2]]
    subscribe(sam, "ann/copy")
    expect rest_after(first, sam, "/inbox") is none
    expect sam.delete("/subscriptions/ann/copy").status() == 204
    expect rest_after(first, sam, "/inbox") == [ids[1], ids[0]]

    for rule in [`"picks"`, `{"author":"ed"}`] { expect define(ann, "all", rule).status() == 200 }
    expect rest_after(first, sam, "/inbox") is none
  })
}
