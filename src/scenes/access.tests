// Who may do what, and who may see it.
import server/access_test { Customer }
import server/request_search
import server/scenarios { anonymous, kill, start }
import server/two_worlds
import ../main { with_server }
import ./client {
  correct, curator_with_picks, define, entries_of, ids_in, log_in, pick, pick_addon, post_release,
  sign_up, subscribe, take_back_addon, withdraw,
}
import /test/helpers/terms

// A term of each kind but "picks", over this member's releases and their feed of picks.
fn each_term(name: Str) -> List<Text> {
  (picks, own, picked) = (`"picks"`, terms.author(name), terms.feed("{name}/picks"))
  [
    own,
    picked,
    terms.any_of([picks]),
    terms.all_of([picks]),
    terms.at_least(1, [picks]),
    terms.minus(own, picked),
    terms.tagged("trains", picks),
    terms.delay(60, picked),
    terms.newest(picks),
  ]
}

// access_test and request_search find each route by themselves, starting from these requests.
fn set_up_customer(name: Str) -> Customer {
  (owner, spare) = (curator_with_picks(name), log_in(name))
  id = post_release(owner, "1")
  expect correct(owner, id, ["trains"]).status() == 200
  expect pick(owner, "picks", id).status() == 204
  expect pick(owner, "picks", post_release(owner, "2")).status() == 204
  _ = post_release(owner, "1", "roads")
  expect pick_addon(owner, "picks", "{name}/roads").status() == 204
  expect take_back_addon(owner, "picks", "{name}/rails").status() == 204
  _ = withdraw(owner, entries_of("{name}/picks")[0])
  for i, term in each_term(name) { expect define(owner, "term-{i}", term).status() == 201 }

  subscribe(owner, "{name}/picks")
  expect ids_in(owner.get("/inbox?from={owner.get("/inbox?limit=1").text_at("next")}")) == [id]
  Customer { people: [owner], leavers: [(spare, spare.new_request("POST", "/logout", ""))] }
}

test "a name is plain, and stays with whoever took it first" with scenarios {
  with_server(() => {
    _ = sign_up("ann")
    kill()
    start([])
    expect anonymous().post("/join", "name=ann&password=another+password", :form).status() == 409
    expect anonymous().post("/join", "name=Bo&password=another+password", :form).status() == 400
    expect log_in("ann").post("/logout", "").status() == 204
  })
}

test "no route lets one member change another's data" with scenarios {
  set_time_limit(5m)

  // Anyone may read releases and feeds, and name them in a definition, a pick or a subscription.
  access_test.run(with_server, set_up_customer, [
    :shared("GET /releases/*"),
    :shared("GET /feeds/*"),
    :shared_input("PUT /feeds/:curator/:name", "author"),
    :shared_input("PUT /feeds/:curator/:name", "feed"),
    :shared_input("PUT /feeds/:curator/:name/picks/:release", "release"),
    :shared_input("DELETE /feeds/:curator/:name/picks/:release", "release"),
    :shared_input("/feeds/:curator/:name/addons/:author/:addon", "author"),
    :shared_input("GET /inbox/why/:release", "release"),
    :shared_input("/subscriptions/:curator/:name", "curator"),
  ])
}

test "no sequence of requests breaks a rule" (seed: request_search.Seed) with scenarios {
  request_search.run(with_server, seed, set_up_customer)
}

// The access test reports a case of `definition` that it couldn't get to work. What it makes up for
// a term inside another, as in any_of, isn't a term, and rightly gets 400. This covers every case.
test "no kind of term lets one member define another's feed" with scenarios {
  with_server(() => {
    (ann, bo) = (curator_with_picks("ann"), sign_up("bo"))
    expect define(ann, "a", `{"any_of":["picks","picks"]}`).status() == 201
    for term in each_term("ann") + [`"picks"`] {
      body = "\{\"definition\":{term}}"
      before = ann.get("/feeds/ann/a").body
      expect bo.put("/feeds/ann/a", body).status() == 403
      expect anonymous().put("/feeds/ann/a", body).status() == 401
      expect ann.get("/feeds/ann/a").body == before
      expect ann.put("/feeds/ann/a", body).status() == 200
    }
  })
}

test "nobody else can tell what Cy subscribes to" with scenarios {
  set_time_limit(120s)
  two_worlds.run(with_server, worlds => {
    (ann, cy) = (curator_with_picks("ann"), sign_up("cy"))
    expect pick(ann, "picks", post_release(ann, "1")).status() == 204
    _ = worlds.secretly(
      owner: cy,
      outsiders: [ann, anonymous()],
      () => cy.put("/subscriptions/ann/picks", ""),
    )
  })
}
