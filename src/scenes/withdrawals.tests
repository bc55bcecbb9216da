// Withdrawing a release, and how that reaches the feeds.
import server/scenarios { anonymous, kill, move_clock, start, stored_rows, wait }
import ../main { with_server }
import ./client {
  curator_with_picks, define, entries_of, is_refused, pick, post_release, sign_up, stays_of,
  try_withdraw, withdraw,
}
import /test/helpers/terms

test "a version is posted once, and withdrawn only by its author" with scenarios {
  with_server(() => {
    (ann, bo) = (sign_up("ann"), sign_up("bo"))
    id = post_release(ann, "1")
    expect is_refused(
      ann.post("/releases", `{"addon":"rails","version":"1"}`),
      409,
      "version_taken",
    )
    expect ann.post("/releases", `{"addon":"a","version":"1","url":"javascript:x"}`).status() == 400
    expect try_withdraw(bo, id).status() == 403
    expect try_withdraw(ann, "f".repeat(4_000)).status() == 404

    withdrawn_at = withdraw(ann, id)
    wait(1h)
    _ = withdraw(ann, id)
    expect anonymous().get("/releases/{id}").text_at("withdrawn_at") == withdrawn_at
  })
}

test "a withdrawn release stays out, even if the clock is set back" with scenarios {
  with_server(() => {
    ann = curator_with_picks("ann")
    id = post_release(ann, "1")
    expect pick(ann, "picks", id).status() == 204
    wait(2h)
    expect entries_of("ann/picks") == [id]
    _ = withdraw(ann, id)
    move_clock(-1h)
    expect entries_of("ann/picks").is_empty()

    later = post_release(ann, "2")
    expect pick(ann, "picks", later).status() == 204
    expect entries_of("ann/picks") == [later]
  })
}

test "a withdrawal reaches all 60 feeds that picked the release" with scenarios {
  with_server(() => {
    (ann, bo) = (sign_up("ann"), sign_up("bo"))
    id = post_release(ann, "1")
    for number in 0..60 {
      expect define(bo, "{number}", `"picks"`).status() == 201
      expect pick(bo, "{number}", id).status() == 204 and entries_of("bo/{number}") == [id]
    }

    _ = withdraw(ann, id)
    for number in 0..60 { expect entries_of("bo/{number}").is_empty() }
  })
}

test "a post and its withdrawal reach all 60 feeds that follow the author" with scenarios {
  with_server(() => {
    (ann, bo) = (sign_up("ann"), sign_up("bo"))
    for number in 0..60 {
      expect define(bo, "{number}", `{"author":"ann"}`).status() == 201
    }

    id = post_release(ann, "1")
    for number in 0..60 { expect entries_of("bo/{number}") == [id] }
    _ = withdraw(ann, id)
    for number in 0..60 { expect entries_of("bo/{number}").is_empty() }
  })
}

test "a withdrawal is passed on to older versions in the background, even after a kill"
    with scenarios {
  with_server(() => {
    (ann, ed) = (sign_up("ann"), sign_up("ed"))
    (second, first) = (post_release(ed, "2"), post_release(ed, "1"))
    expect define(ann, "new", terms.newest(terms.author("ed"))).status() == 201
    expect stored_rows("entries").size == 1
    withdrawn_at = withdraw(ed, second)
    if each(false, true) {
      kill()
      start([])
    }

    wait(1m)
    expect stored_rows("entries").size == 2 and stays_of("ann/new") == [(first, withdrawn_at)]
  })
}
