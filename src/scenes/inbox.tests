// A subscriber's inbox, and asking why a release is in it or missing.
import tasks
import server/scenarios { anonymous, day, wait }
import ../main { with_server }
import ./client {
  curator_with_picks, define, ids_in, inbox_of, pick, post_release, sign_up, subscribe, take_back,
  two_of_three, withdraw,
}
import /test/helpers/terms

test "a release is in an inbox once, until no subscribed feed supplies it" with scenarios {
  with_server(() => {
    (ann, bo, cy) = (curator_with_picks("ann"), curator_with_picks("bo"), sign_up("cy"))
    id = post_release(ann, "1")
    for curator in [ann, bo] {
      subscribe(cy, "{curator.name}/picks")
      expect pick(curator, "picks", id).status() == 204
      wait(1h)
    }

    both = cy.get("/inbox")
    expect ids_in(both) == [id]
      and both.json_at("entries.0.supplied_by") == `["ann/picks","bo/picks"]`

    // It keeps its place when the feed that brought it drops it.
    expect take_back(ann, "picks", id).status() == 204
    one = cy.get("/inbox")
    expect ids_in(one) == [id] and one.json_at("entries.0.supplied_by") == `["bo/picks"]`
    expect one.text_at("entries.0.since") == both.text_at("entries.0.since")

    expect cy.delete("/subscriptions/bo/picks").status() == 204
    expect inbox_of(cy).is_empty()
    expect cy.get("/subscriptions").json_at("feeds") == `["ann/picks"]`
    expect cy.put("/subscriptions/bo/other", "").status() == 404
    expect anonymous().get("/inbox").status() == 401
  })
}

test "when a release moves from one feed to another, it never leaves the inbox" with scenarios {
  with_server(() => {
    (ann, cy) = (curator_with_picks("ann"), sign_up("cy"))
    id = post_release(ann, "1")
    rest = terms.minus(terms.author("ann"), terms.feed("ann/picks"))
    expect define(ann, "rest", rest).status() == 201
    for feed in ["ann/picks", "ann/rest"] { subscribe(cy, feed) }

    _ = simulate(
      only: [],
      () => tasks.map_index(
        2,
        task => for _ in 0..2 {
          if task == 0 {
            expect pick(ann, "picks", id).status() == 204
              and take_back(ann, "picks", id).status() == 204
          } else {
            expect inbox_of(cy) == [id] and inbox_of(cy) == [id]
          }
        },
      ),
    )
  })
}

test "a subscriber can ask why a release is missing, and why it's present" with scenarios {
  with_server(() => {
    (ann, bo) = (curator_with_picks("ann"), curator_with_picks("bo"))
    (cy, di) = (curator_with_picks("cy"), curator_with_picks("di"))
    expect define(ann, "safe", two_of_three).status() == 201
    id = post_release(ann, "1")
    why = "/inbox/why/{id}"
    expect cy.get(why).text_at("because") == "you subscribe to no feed that exists"
    expect cy.get("/inbox/why/unknown").status() == 404

    subscribe(cy, "ann/safe")
    expect pick(ann, "picks", id).status() == 204
    expect cy.get(why).text_at("because")
      == "ann/safe doesn't have it: it isn't included: it's in 1 of 3, and needs 2"

    expect pick(bo, "picks", id).status() == 204
    waiting = cy.get(why)
    expect waiting.json_at("present") == "false"
    wait(7 * day)
    arrived = anonymous().get("/feeds/ann/safe/why/{id}")
    expect arrived.json_at("present") == "true"
      and arrived.text_at("since") == waiting.text_at("arrives_at")
    expect arrived.text_at("feeds.2.feed") == "bo/picks"
    expect arrived.text_at("feeds.2.reason.because")
      .starts_with("the curator picked it at 2027-03-01")

    expect pick(di, "picks", id).status() == 204
    expect cy.get(why).text_at("because")
      == "ann/safe doesn't have it: it's excluded: it's in di/picks"
    subscribe(cy, "di/picks")
    expect cy.get(why).text_at("because") == "it's in 1 of these 2 feeds"
    _ = withdraw(ann, id)
    expect cy.get(why).text_at("because").starts_with("its author withdrew it at 2027-03-08")
  })
}
