// What outlasts a crash or a fault, including the work that was left to the background.
import tasks
import server/scenarios { anonymous, kill, power_loss, start, stored_rows, wait }
import ../main { with_server }
import ./client {
  curator_with_picks, define, entries_of, inbox_of, pages_of, pick, post_release, sign_up,
  subscribe, take_back, try_withdraw,
}
import /test/helpers/terms

fn count_entries(feed: Str) -> Int {
  pages_of(anonymous(), "/feeds/{feed}/entries", 200).sum(page => page.int_at("entries.size"))
}

test "whatever fails, an acknowledged change is kept, and is in every feed or in none"
    with scenarios {
  with_server(() => {
    (ann, bo) = (curator_with_picks("ann"), sign_up("bo"))
    (first, second) = (post_release(ann, "1"), post_release(ann, "2"))
    expect pick(ann, "picks", first).status() == 204
    expect define(bo, "copy", terms.feed("ann/picks")).status() == 201
    subscribe(bo, "bo/copy")

    replies = simulate(() => tasks.map_index(2, task => {
      if task == 0 { try_withdraw(ann, first) } else { pick(ann, "picks", second) }
    }))

    is_withdrawn = ann.get("/releases/{first}").contains("withdrawn_at")
    is_picked = ann.get("/feeds/ann/picks/picks").contains(second)
    if replies[0].end is :status(200) { expect is_withdrawn }
    if replies[1].end is :status(204) { expect is_picked }
    for ids in [entries_of("ann/picks"), entries_of("bo/copy"), inbox_of(bo)] {
      expect ids.has(first) == not is_withdrawn and ids.has(second) == is_picked
    }
  })
}

test "work that's too much for one change is finished in the background, even after a power loss"
    with scenarios {
  set_time_limit(120s)
  with_server(() => {
    ann = curator_with_picks("ann")
    for version in 0..520 { _ = post_release(ann, "{version}") }
    expect define(ann, "a", terms.feed("ann/picks")).status() == 201
    expect define(ann, "b", terms.feed("ann/a")).status() == 201

    expect define(ann, "picks", `{"author":"ann"}`).status() == 200
    power_loss()
    expect not stored_rows("rebuilds").is_empty() and not stored_rows("backlog").is_empty()
    start([])
    expect count_entries("ann/b") == 520

    wait(1m)
    expect stored_rows("rebuilds").is_empty() and stored_rows("backlog").is_empty()
    expect stored_rows("entries").size == 3 * 520 and count_entries("ann/b") == 520
  })
}

test "a pick that's taken back is passed on in the background, even after a kill" with scenarios {
  with_server(() => {
    ann = curator_with_picks("ann")
    id = post_release(ann, "1")
    expect pick(ann, "picks", id).status() == 204
    rest = `{"minus":{"from":{"author":"ann"},"without":{"feed":"ann/picks"}}}`
    expect define(ann, "rest", terms.delay(1, rest)).status() == 201
    saved = stored_rows("entries").size

    expect take_back(ann, "picks", id).status() == 204
    if each(false, true) {
      kill()
      start([])
    }

    wait(1m)
    expect stored_rows("entries").size == saved + 1 and entries_of("ann/rest") == [id]
  })
}
