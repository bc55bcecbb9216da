// Feeds that keep just the newest version of each add-on.
import tasks
import time
import server/scenarios { wait }
import ../main { with_server }
import ./client {
  curator_with_picks, define, entries_of, ids_in, is_refused, pick, pick_addon, post_release,
  posted_at, sign_up, stays_in, stays_of, subscribe, take_back_addon, withdraw,
}

const newest_of_eds = `{"newest":{"author":"ed"}}`

const newest_of_votes = `
  {"newest": {"minus": {
    "from": {"at_least": {"count": 2, "of": [{"feed": "ann/picks"}, {"feed": "bo/picks"}]}},
    "without": {"feed": "di/picks"}}}}
  `

test "the newest version is kept, and each withdrawal lets the next one in" with scenarios {
  with_server(() => {
    (ann, ed) = (sign_up("ann"), sign_up("ed"))
    expect define(ann, "new", newest_of_eds).status() == 201
    var ids = Map<Text, Text>()
    for (version, newest) in [
      ("nightly", "nightly"),
      ("1.9", "1.9"),
      ("1.10", "1.10"),
      ("1.9.5", "1.10"),
      ("v2.0-rc1", "v2.0-rc1"),
      ("2.0", "2.0"),
      ("2.0.0-rc2", "2.0"),
      ("2.0.0+fix", "2.0.0+fix"),
    ] {
      ids[version] = post_release(ed, version)
      expect entries_of("ann/new") == [ids[newest]]
    }

    for next in ["2.0", "2.0.0-rc2", "v2.0-rc1", "1.10", "1.9.5", "1.9", "nightly"] {
      withdrawn_at = withdraw(ed, entries_of("ann/new")[0])
      expect stays_of("ann/new") == [(ids[next], withdrawn_at)]
    }

    _ = withdraw(ed, ids["nightly"])
    expect entries_of("ann/new").is_empty()
  })
}

test "picks of an add-on count as votes and as vetoes, for each of its versions" with scenarios {
  with_server(() => {
    (ann, bo, di) = (curator_with_picks("ann"), curator_with_picks("bo"), curator_with_picks("di"))
    (cy, ed) = (sign_up("cy"), sign_up("ed"))
    (first, second) = (post_release(ed, "1.0"), post_release(ed, "1.1"))
    expect pick_addon(ann, "picks", "ed/rails").status() == 204
    expect pick(bo, "picks", first).status() == 204
    expect define(cy, "safe", newest_of_votes).status() == 201 and entries_of("cy/safe") == [first]
    expect pick_addon(bo, "picks", "ed/rails").status() == 204 and entries_of("cy/safe") == [second]
    expect pick_addon(di, "picks", "ed/rails").status() == 204 and entries_of("cy/safe").is_empty()

    third = post_release(ed, "1.2")
    expect entries_of("cy/safe").is_empty()
    _ = withdraw(ed, second)
    expect entries_of("cy/safe").is_empty()
    expect take_back_addon(di, "picks", "ed/rails").status() == 204
    expect entries_of("cy/safe") == [third]

    refused = define(ann, "picks", `{"newest":{"feed":"cy/safe"}}`)
    expect is_refused(refused, 409, "loop")
    expect refused.json_at("feeds") == `["ann/picks","cy/safe","ann/picks"]`
  })
}

test "the newest of a delay keeps the old version meanwhile, and a delay of the newest doesn't"
    with scenarios {
  with_server(() => {
    (ann, ed) = (sign_up("ann"), sign_up("ed"))
    expect define(ann, "a", `{"newest":{"delay":{"seconds":3,"of":{"author":"ed"}}}}`).status()
      == 201
    expect define(ann, "b", `{"delay":{"seconds":3,"of":{"newest":{"author":"ed"}}}}`).status()
      == 201
    first = post_release(ed, "1.0")
    wait(4s)
    expect entries_of("ann/a") == [first] and entries_of("ann/b") == [first]

    second = post_release(ed, "1.1")
    expect entries_of("ann/a") == [first] and entries_of("ann/b").is_empty()
    handover = time.parse(posted_at(second)).map(at => at + 3s)
    expect handover is not none
    expect time.parse(ann.get("/feeds/ann/a/why/{first}").text_at("leaves_at")) == handover
    expect time.parse(ann.get("/feeds/ann/a/why/{second}").text_at("arrives_at")) == handover
    wait(4s)
    expect entries_of("ann/a") == [second] and entries_of("ann/b") == [second]

    withdrawn_at = withdraw(ed, second)
    expect stays_of("ann/a") == [(first, withdrawn_at)] and entries_of("ann/b").is_empty()
    expect time.parse(ann.get("/feeds/ann/b/why/{first}").text_at("arrives_at"))
      == time.parse(withdrawn_at).map(at => at + 3s)
  })
}

test "an inbox has each version that's supplied, and says which superseded which" with scenarios {
  with_server(() => {
    (ann, bo, ed, sam) = (sign_up("ann"), curator_with_picks("bo"), sign_up("ed"), sign_up("sam"))
    (first, second) = (post_release(ed, "1.0"), post_release(ed, "1.1"))
    expect define(ann, "new", newest_of_eds).status() == 201
    expect pick(bo, "picks", first).status() == 204
    for feed in ["ann/new", "bo/picks"] { subscribe(sam, feed) }

    both = sam.get("/inbox")
    expect ids_in(both) == [first, second]
    expect both.json_at("entries.0.supplied_by") == `["bo/picks"]`
    expect both.json_at("entries.1.supplied_by") == `["ann/new"]`

    why = sam.get("/inbox/why/{first}")
    expect why.json_at("present") == "true" and why.text_at("feeds.0.feed") == "ann/new"
    expect why.text_at("feeds.0.reason.term") == "newest"
    expect why.json_at("feeds.0.reason.present") == "false"
    expect why.text_at("feeds.0.reason.superseded_by") == second
    expect why.text_at("feeds.0.reason.because") == "it's superseded by version 1.1"
    expect why.int_at("feeds.0.reason.parts.size") == 1
    expect why.json_at("feeds.0.reason.parts.0.present") == "true"
    expect not sam.get("/inbox/why/{second}").contains("superseded_by")

    _ = withdraw(ed, second)
    one = sam.get("/inbox")
    expect stays_in(one) == [stays_in(both)[0]]
    expect one.json_at("entries.0.supplied_by") == `["ann/new","bo/picks"]`
  })
}

test "while versions change over, a reader always finds exactly one" with scenarios {
  with_server(() => {
    (ann, ed) = (sign_up("ann"), sign_up("ed"))
    first = post_release(ed, "1")
    expect define(ann, "new", newest_of_eds).status() == 201
    _ = simulate(only: [], () => tasks.map_index(2, task => {
      if task == 0 {
        _ = withdraw(ed, post_release(ed, "2"))
      } else {
        for _ in 0..3 { expect entries_of("ann/new").size == 1 }
      }
    }))

    expect entries_of("ann/new") == [first]
  })
}
