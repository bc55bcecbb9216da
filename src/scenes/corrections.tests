// Correcting a release's tags, and how feeds follow that.
import tasks
import server/scenarios { TestClient, anonymous, day, kill, move_clock, start, stored_rows, wait }
import ../main { with_server }
import ./client {
  correct, define, entries_of, inbox_of, is_refused, pick, post_release, posted_at, sign_up,
  stays_of, subscribe, tags_of, try_withdraw, withdraw,
}
import /test/helpers/terms

// Returns Ed, and the id of a release that he has posted with a misspelled tag.
fn misspelled() -> (TestClient, Text) {
  ed = sign_up("ed")
  body = `
    {"addon": "rails", "version": "1.0", "tags": ["trians", "maps"], "url": "https://a.example",
      "notes": "Lays track."}
    `
  (ed, ed.post("/releases", body).text_at("id"))
}

fn eds_tagged(tag: Str) -> Text { terms.tagged(tag, terms.author("ed")) }

test "a correction replaces the tags, and nothing else" with scenarios {
  with_server(() => {
    (ed, id) = misspelled()
    expected = ed.get("/releases/{id}").body.replace("trians", "trains")
    wait(1m)
    reply = correct(ed, id, ["trains", "maps"])
    expect reply.status() == 200 and reply.body == expected
    expect anonymous().get("/releases/{id}").body == expected
    expect anonymous().get("/releases?author=ed").json_at("releases") == "[{expected}]"

    expect correct(ed, id, []).status() == 200 and tags_of(id) == "[]"
    expect is_refused(
      ed.post("/releases", `{"addon":"rails","version":"1.0"}`),
      409,
      "version_taken",
    )
  })
}

test "a corrected release keeps its picks and its place" with scenarios {
  with_server(() => {
    (ed, id) = misspelled()
    (ann, sam) = (sign_up("ann"), sign_up("sam"))
    expect define(ann, "best", `"picks"`).status() == 201 and pick(ann, "best", id).status() == 204
    subscribe(sam, "ann/best")
    since = sam.get("/inbox").text_at("entries.0.since")

    wait(1m)
    expect correct(ed, id, ["trains"]).status() == 200
    for (path, entry) in [
      ("/feeds/ann/best/entries", "entries.0."),
      ("/inbox", "entries.0."),
      ("/inbox/why/{id}", ""),
    ] {
      shown = sam.get(path)
      expect shown.json_at("{entry}release.tags") == `["trains"]`
      expect shown.text_at("{entry}since") == since
    }

    expect sam.get("/feeds/ann/best/picks").text_at("picks.0.since") == since
  })
}

test "a correction has to be the author's, and have just a good list" with scenarios {
  with_server(() => {
    (ed, id) = misspelled()
    ann = sign_up("ann")
    expect is_refused(correct(ann, id, ["trains"]), 403, "not_yours")
    expect is_refused(correct(ann, id, ["trians", "maps"]), 403, "not_yours")
    expect correct(anonymous(), id, ["trains"]).status() == 401
    expect correct(ed, "none", ["trains"]).status() == 404
    for body in [
      `{}`,
      `{"tags":null}`,
      `{"tags":"trains"}`,
      `{"tags":["Trains"]}`,
      `{"tags":["trains"],"notes":"x"}`,
    ] {
      expect ed.put("/releases/{id}/tags", body).status() == 400
    }

    eleven = List.filled_by(11, number => "t{number}")
    expect correct(ed, id, eleven).status() == 400
    expect tags_of(id) == `["trians","maps"]` and stored_rows("corrections").is_empty()
    expect correct(ed, id, eleven[..10]).status() == 200
  })
}

test "a release's tags are changed at most 20 times, and the same list isn't a change"
    with scenarios {
  with_server(() => {
    (ed, id) = misspelled()
    expect correct(ed, id, ["t1"]).status() == 200
    for number in 1..=20 { expect correct(ed, id, ["t{number}"]).status() == 200 }
    expect is_refused(correct(ed, id, ["t21"]), 409, "quota")
    expect correct(ed, id, ["t20"]).status() == 200 and tags_of(id) == `["t20"]`

    expect correct(ed, post_release(ed, "1.1"), ["t21"]).status() == 200
    _ = withdraw(ed, id)
    expect is_refused(correct(ed, id, ["t21"]), 409, "withdrawn")
  })
}

test "the same tags in another order count as a change" with scenarios {
  with_server(() => {
    ed = sign_up("ed")
    id = ed.post("/releases", `{"addon":"rails","version":"1","tags":["a","b"]}`).text_at("id")
    for _ in 0..10 {
      expect correct(ed, id, ["b", "a"]).status() == 200
      expect correct(ed, id, ["a", "b"]).status() == 200
    }

    expect is_refused(correct(ed, id, ["b", "a"]), 409, "quota")
  })
}

test "a bad list gets 400, even for a release that's someone else's, unknown or withdrawn"
    with scenarios {
  with_server(() => {
    (ed, id) = misspelled()
    expect correct(sign_up("ann"), id, ["Bad"]).status() == 400
    expect correct(ed, "none", ["Bad"]).status() == 400
    _ = withdraw(ed, id)
    expect correct(ed, id, ["Bad"]).status() == 400
  })
}

test "a withdrawn release can't be corrected, even to the tags that it has" with scenarios {
  with_server(() => {
    (ed, id) = misspelled()
    expect correct(ed, id, ["trains"]).status() == 200
    withdrawn_at = withdraw(ed, id)
    expect is_refused(correct(ed, id, ["maps"]), 409, "withdrawn")
    expect is_refused(correct(ed, id, ["trains"]), 409, "withdrawn")
    expect tags_of(id) == `["trains"]`
    expect ed.get("/releases/{id}").text_at("withdrawn_at") == withdrawn_at
  })
}

test "corrections and their count outlast a kill" with scenarios {
  with_server(() => {
    (ed, id) = misspelled()
    for number in 1..=20 { expect correct(ed, id, ["t{number}"]).status() == 200 }
    kill()
    start([])
    expect tags_of(id) == `["t20"]` and is_refused(correct(ed, id, ["t21"]), 409, "quota")
  })
}

test "a correction moves a release between feeds at once, and keeps its place where a tag stays"
    with scenarios {
  with_server(() => {
    (ed, id) = misspelled()
    (ann, sam) = (sign_up("ann"), sign_up("sam"))
    for tag in ["trains", "trians", "maps"] {
      expect define(ann, tag, eds_tagged(tag)).status() == 201
    }

    rest = terms.minus(terms.author("ed"), terms.feed("ann/trains"))
    expect define(ann, "rest", rest).status() == 201
    subscribe(sam, "ann/trains")
    later = post_release(ed, "1", "roads")
    expect correct(ed, later, ["trains"]).status() == 200
    expect inbox_of(sam) == [later] and entries_of("ann/rest") == [id]

    wait(1h)
    expect correct(ed, id, ["maps", "trains"]).status() == 200
    expect inbox_of(sam) == [id, later]
    expect entries_of("ann/trians").is_empty() and entries_of("ann/rest").is_empty()
    expect stays_of("ann/maps") == [(id, posted_at(id))]
    expect sam.get("/inbox/why/{id}").text_at("because")
      == "ann/trains has it: it's tagged trains, and it's by ed"
    expect sam.get("/feeds/ann/trians/why/{id}").text_at("because")
      == "ann/trians doesn't have it: it isn't tagged trians"

    // A feed that's defined later agrees.
    expect define(sam, "trains", eds_tagged("trains")).status() == 201
    expect stays_of("sam/trains") == stays_of("ann/trains")
  })
}

test "a correction doesn't get a release past a delay, even if the clock is set back"
    with scenarios {
  with_server(() => {
    (ed, id) = misspelled()
    ann = sign_up("ann")
    expect define(ann, "late", terms.delay(3_600, eds_tagged("trains"))).status() == 201
    wait(day)
    expect correct(ed, id, ["trains"]).status() == 200
    wait(59m)
    expect correct(ed, id, ["maps", "trains"]).status() == 200 and entries_of("ann/late").is_empty()
    wait(2m)
    expect entries_of("ann/late") == [id]

    move_clock(-10m)
    expect correct(ed, id, []).status() == 200 and entries_of("ann/late").is_empty()
    expect correct(ed, id, ["trains"]).status() == 200
    wait(10m + 59m)
    expect entries_of("ann/late").is_empty()
    wait(2m)
    expect entries_of("ann/late") == [id]
  })
}

test "when the newest version loses its tag, the next takes its place, with no gap" with scenarios {
  with_server(() => {
    (ed, first) = misspelled()
    (ann, second) = (sign_up("ann"), post_release(ed, "1.1"))
    expect define(ann, "new", terms.newest(eds_tagged("maps"))).status() == 201
    expect correct(ed, second, ["maps"]).status() == 200 and entries_of("ann/new") == [second]
    expect ann.get("/feeds/ann/new/why/{first}").text_at("feeds.0.reason.superseded_by") == second
    _ = simulate(only: [], () => tasks.map_index(2, task => {
      if task == 0 {
        expect correct(ed, second, []).status() == 200
      } else {
        for _ in 0..3 { expect entries_of("ann/new").size == 1 }
      }
    }))

    expect entries_of("ann/new") == [first]
  })
}

test "when two corrections race for the last change, one is refused" with scenarios {
  with_server(() => {
    (ed, id) = misspelled()
    for number in 1..20 { expect correct(ed, id, ["t{number}"]).status() == 200 }
    statuses =
      simulate(only: [], () => tasks.map_index(2, task => correct(ed, id, ["last{task}"]).status()))
    expect statuses.sorted() == [200, 409]
    expect tags_of(id) == if statuses[0] == 200 { `["last0"]` } else { `["last1"]` }
  })
}

test "a correction that races a withdrawal either comes first, or is refused" with scenarios {
  with_server(() => {
    (ed, id) = misspelled()
    replies = simulate(only: [], () => tasks.map_index(2, task => {
      if task == 0 { correct(ed, id, []) } else { try_withdraw(ed, id) }
    }))

    expect ed.get("/releases/{id}").body == replies[1].body
    if replies[0].status() == 200 {
      expect tags_of(id) == "[]"
    } else {
      expect is_refused(replies[0], 409, "withdrawn") and tags_of(id) == `["trians","maps"]`
    }
  })
}

test "whatever fails, an acknowledged correction is kept, and feeds agree with the tags"
    with scenarios {
  with_server(() => {
    (ed, id) = misspelled()
    for tag in ["trains", "trians"] { expect define(ed, tag, eds_tagged(tag)).status() == 201 }
    reply = simulate(() => correct(ed, id, ["trains"]))

    is_corrected = tags_of(id) == `["trains"]`
    expect is_corrected or (tags_of(id) == `["trians","maps"]` and reply.end is not :status(200))
    expect entries_of("ed/trains").has(id) == is_corrected
    expect entries_of("ed/trians").has(id) == not is_corrected
  })
}
