// Picking releases and whole add-ons, and taking picks back.
import tasks
import server/scenarios { anonymous, wait }
import ../main { with_server }
import ./client {
  curator_with_picks, define, entries_of, is_refused, pages_of, pick, pick_addon, post_release,
  posted_at, sign_up, stays_of, take_back, take_back_addon, withdraw,
}
import /test/helpers/terms

test "picking and taking back can both be repeated" with scenarios {
  with_server(() => {
    ann = sign_up("ann")
    id = post_release(ann, "1")
    expect define(ann, "a", `"picks"`).status() == 201
    expect pick(ann, "a", id).status() == 204
    listed = anonymous().get("/feeds/ann/a/picks")
    expect listed.text_at("picks.0.release") == id

    wait(1h)
    expect pick(ann, "a", id).status() == 204
    expect anonymous().get("/feeds/ann/a/picks").body == listed.body
    for _ in 0..2 { expect take_back(ann, "a", id).status() == 204 }
    expect anonymous().get("/feeds/ann/a/picks").int_at("picks.size") == 0
  })
}

test "a pick that would do nothing, or isn't the curator's, is refused" with scenarios {
  with_server(() => {
    (ann, bo) = (sign_up("ann"), sign_up("bo"))
    id = post_release(ann, "1")
    expect define(ann, "a", `"picks"`).status() == 201
    expect define(ann, "b", terms.feed("ann/a")).status() == 201
    expect bo.put("/feeds/ann/a/picks/{id}", "").status() == 403
    expect bo.delete("/feeds/ann/a/picks/{id}").status() == 403
    expect pick(ann, "a", "unknown").status() == 404 and pick(ann, "c", id).status() == 404
    expect is_refused(pick(ann, "b", id), 409, "no_picks")
    _ = withdraw(ann, id)
    expect is_refused(pick(ann, "a", id), 409, "withdrawn")
  })
}

test "a release is picked for a feed at most 20 times" with scenarios {
  with_server(() => {
    ann = sign_up("ann")
    id = post_release(ann, "1")
    expect define(ann, "a", `"picks"`).status() == 201
    for _ in 0..20 {
      expect pick(ann, "a", id).status() == 204
      wait(1s)
      expect take_back(ann, "a", id).status() == 204
      wait(1s)
    }

    expect is_refused(pick(ann, "a", id), 409, "quota")
  })
}

test "picks are listed by post, even if withdrawn, and entries by when they were picked"
    with scenarios {
  with_server(() => {
    (ann, ed) = (curator_with_picks("ann"), sign_up("ed"))
    ids = List.filled_by(3, at => post_release(ed, "{at + 1}"))
    for at in [1, 2, 0] { expect pick(ann, "picks", ids[at]).status() == 204 }
    _ = withdraw(ed, ids[2])

    listed = pages_of(ann, "/feeds/ann/picks/picks", 2).map(page => {
      List.filled_by(page.int_at("picks.size"), i => page.text_at("picks.{i}.release"))
    })

    expect listed == [[ids[2], ids[1]], [ids[0]]]
    expect entries_of("ann/picks") == [ids[0], ids[1]]
  })
}

test "a pick of an add-on has its old and new releases, apart from any pick of those"
    with scenarios {
  with_server(() => {
    (ann, bo, ed) = (curator_with_picks("ann"), sign_up("bo"), sign_up("ed"))
    (first, second) = (post_release(ed, "1.0"), post_release(ed, "1.1"))
    _ = post_release(ed, "1", "roads")
    _ = post_release(sign_up("flo"), "5")
    wait(1m)
    expect pick_addon(ann, "picks", "ed/rails").status() == 204
    listed = anonymous().get("/feeds/ann/picks/addons")
    since = listed.text_at("addons.0.since")
    expect listed.body == `{"addons":[{"author":"ed","addon":"rails","since":"` + since + `"}]}`
    expect stays_of("ann/picks") == [(second, since), (first, since)]
    expect ann.get("/feeds/ann/picks/why/{first}").text_at("feeds.0.reason.because")
      == "the curator picked its add-on at {since}"

    wait(1m)
    expect pick_addon(ann, "picks", "ed/rails").status() == 204
    third = post_release(ed, "1.2")
    expect stays_of("ann/picks") == [(third, posted_at(third)), (second, since), (first, since)]

    expect pick(ann, "picks", second).status() == 204
    for _ in 0..2 {
      expect take_back_addon(ann, "picks", "ed/rails").status() == 204
    }

    expect stays_of("ann/picks") == [(second, since)]
    expect anonymous().get("/feeds/ann/picks/addons").body == `{"addons":[]}`
    expect pick_addon(ann, "picks", "ed/boats").status() == 404
    expect bo.put("/feeds/ann/picks/addons/ed/rails", "").status() == 403
  })
}

test "the rules for picks apply to add-ons" with scenarios {
  with_server(() => {
    (ann, ed) = (curator_with_picks("ann"), sign_up("ed"))
    _ = withdraw(ed, post_release(ed, "1"))
    expect ed.delete("/feeds/ann/picks/addons/ed/rails").status() == 403
    expect pick_addon(ann, "other", "ed/rails").status() == 404
    expect take_back_addon(ann, "picks", "ed/boats").status() == 404
    expect anonymous().get("/feeds/ann/other/addons").status() == 404

    // It may be picked though its only release is withdrawn, and a redefinition keeps the pick.
    expect pick_addon(ann, "picks", "ed/rails").status() == 204
    expect define(ann, "picks", `{"author":"ann"}`).status() == 200
    id = post_release(ed, "2")
    expect is_refused(pick_addon(ann, "picks", "ed/rails"), 409, "no_picks")
    expect entries_of("ann/picks").is_empty()
    expect define(ann, "picks", `"picks"`).status() == 200 and entries_of("ann/picks") == [id]

    expect ann.delete("/feeds/ann/picks").status() == 204
    expect define(ann, "picks", `"picks"`).status() == 201 and entries_of("ann/picks").is_empty()
    for _ in 0..20 {
      expect pick_addon(ann, "picks", "ed/rails").status() == 204
      expect take_back_addon(ann, "picks", "ed/rails").status() == 204
    }

    expect is_refused(pick_addon(ann, "picks", "ed/rails"), 409, "quota")
  })
}

test "picked add-ons are listed by author and then by name, in pages" with scenarios {
  with_server(() => {
    ann = curator_with_picks("ann")
    for author in [sign_up("ed-"), sign_up("ed"), sign_up("di")] {
      for addon in ["b", "c", "aa"] {
        _ = post_release(author, "1", addon)
        expect pick_addon(ann, "picks", "{author.name}/{addon}").status() == 204
      }

      expect take_back_addon(ann, "picks", "{author.name}/c").status() == 204
    }

    var listed = List<Text>()
    for page in pages_of(anonymous(), "/feeds/ann/picks/addons", 4) {
      for i in 0..page.int_at("addons.size") {
        listed.push(page.text_at("addons.{i}.author") + "/" + page.text_at("addons.{i}.addon"))
      }
    }

    expect listed == ["di/aa", "di/b", "ed/aa", "ed/b", "ed-/aa", "ed-/b"]
  })
}

test "a release that's posted just as its add-on is picked isn't missed" with scenarios {
  with_server(() => {
    (ann, ed) = (curator_with_picks("ann"), sign_up("ed"))
    _ = post_release(ed, "1")
    _ = simulate(only: [], () => tasks.map_index(2, task => {
      if task == 0 { _ = post_release(ed, "2") } else { _ = pick_addon(ann, "picks", "ed/rails") }
    }))

    expect entries_of("ann/picks").size == 2
  })
}
