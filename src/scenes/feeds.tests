// Defining and deleting feeds.
import json
import tasks
import server/scenarios { anonymous, kill, start }
import ../main { with_server }
import ./client {
  curator_with_picks, define, inbox_of, is_refused, pick, post_release, sign_up, subscribe,
}
import /test/helpers/terms

test "a definition that would make a loop is refused, with the loop shown" with scenarios {
  with_server(() => {
    (ann, bo) = (sign_up("ann"), sign_up("bo"))
    expect define(ann, "a", terms.feed("ann/a")).json_at("feeds") == `["ann/a","ann/a"]`
    expect anonymous().get("/feeds/ann/a").status() == 404

    expect define(ann, "a", `"picks"`).status() == 201
    expect define(bo, "b", `{"delay":{"seconds":60,"of":{"feed":"ann/a"}}}`).status() == 201
    expect define(bo, "c", `{"minus":{"from":"picks","without":{"feed":"bo/b"}}}`).status() == 201

    // Two ways to the same feed aren't a loop.
    expect define(ann, "d", `{"all_of":[{"feed":"bo/c"},{"feed":"ann/a"}]}`).status() == 201

    refused = define(ann, "a", `{"any_of":["picks",{"feed":"bo/c"}]}`)
    expect is_refused(refused, 409, "loop")
    expect refused.json_at("feeds") == `["ann/a","bo/c","bo/b","ann/a"]`
    expect anonymous().get("/feeds/ann/a").text_at("definition") == "picks"
  })
}

test "when two curators close a loop at the same time, one is refused" with scenarios {
  with_server(() => {
    curators = [sign_up("ann"), sign_up("bo")]
    for curator in curators { expect define(curator, "a", `"picks"`).status() == 201 }
    statuses = simulate(only: [], () => tasks.map_index(2, i => {
      define(curators[i], "a", terms.feed("{curators[1 - i].name}/a")).status()
    }))

    expect statuses.sorted() == [200, 409]
  })
}

test "a definition has to be the curator's own, and make sense" with scenarios {
  with_server(() => {
    (ann, bo) = (sign_up("ann"), sign_up("bo"))
    expect bo.put("/feeds/ann/a", `{"definition":"picks"}`).status() == 403
    expect is_refused(define(ann, "a", terms.feed("bo/b")), 422, "no_such_feed")
    expect is_refused(define(ann, "a", `{"author":"cy"}`), 422, "no_such_author")
    expect define(ann, "a", `{"at_least":{"count":2,"of":["picks"]}}`).status() == 400
    expect define(ann, "a", `{"any_of":[`.repeat(4_000) + `"picks"` + "]}".repeat(4_000)).status()
      == 400
    expect anonymous().get("/feeds").int_at("feeds.size") == 0
  })
}

test "the deepest definition is read back after a restart, and explained" with scenarios {
  with_server(() => {
    deepest = `{"at_least":{"count":1,"of":[`.repeat(15) + terms.feed("ann/a") + "]}}".repeat(15)
    ann = sign_up("ann")
    expect define(ann, "a", `"picks"`).status() == 201
    expect define(ann, "deep", deepest).status() == 201
    kill()
    start([])
    expect ann.get("/feeds/ann/deep").json_at("definition") == deepest
    expect ann.get("/feeds/ann/deep/why/{post_release(ann, "1")}").status() == 200
  })
}

test "a curator has at most 100 feeds, and can still change them" with scenarios {
  with_server(() => {
    (ann, anna) = (sign_up("ann"), sign_up("anna"))
    for number in 0..100 { expect define(ann, "{number}", `"picks"`).status() == 201 }
    expect is_refused(define(ann, "more", `"picks"`), 409, "quota")
    expect define(ann, "0", `{"author":"ann"}`).status() == 200
    expect define(anna, "more", `"picks"`).status() == 201
    expect anonymous().get("/feeds?curator=ann&limit=200").int_at("feeds.size") == 100
  })
}

test "a feed can be deleted once no other is made from it" with scenarios {
  with_server(() => {
    (ann, bo) = (curator_with_picks("ann"), sign_up("bo"))
    id = post_release(ann, "1")
    expect pick(ann, "picks", id).status() == 204
    expect define(bo, "copy", terms.feed("ann/picks")).status() == 201
    subscribe(bo, "ann/picks")
    expect bo.delete("/feeds/ann/picks").status() == 403

    refused = ann.delete("/feeds/ann/picks")
    expect is_refused(refused, 409, "in_use") and refused.json_at("feeds") == `["bo/copy"]`
    expect bo.delete("/feeds/bo/copy").status() == 204
      and ann.delete("/feeds/ann/picks").status() == 204
    expect ann.delete("/feeds/ann/picks").status() == 404
    expect inbox_of(bo).is_empty() and bo.get("/inbox/why/{id}").json_at("present") == "false"
    expect bo.get("/subscriptions").body == `{"feeds":[],"deleted":["ann/picks"]}`

    // A new feed of that name has the old one's subscribers, but not its picks.
    expect define(ann, "picks", `"picks"`).status() == 201
    expect inbox_of(bo).is_empty()
    expect pick(ann, "picks", id).status() == 204
    expect inbox_of(bo) == [id]
  })
}

test "a feed's description may have 500 bytes" with scenarios {
  with_server(() => {
    (ann, longest) = (sign_up("ann"), "é".repeat(250))
    for (name, description, status) in [("a", longest, 201), ("b", longest + "n", 400)] {
      body = json.object().put("definition", "picks").put("description", description).finish()
      expect ann.put("/feeds/ann/{name}", body).status() == status
    }
  })
}
