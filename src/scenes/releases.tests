// Posting releases, and looking them up.
import json
import server/scenarios { Reply, TestClient, anonymous, kill, start }
import ../main { with_server }
import ./client { is_refused, post_release, sign_up }

fn body_for(version: Str) -> json.Writer {
  json.object().put("addon", "rails").put("version", version)
}

fn post_with_link(author: TestClient, version: Str, url: Str) -> Reply {
  author.post("/releases", body_for(version).put("url", url).finish())
}

test "releases are listed newest first, by author and in pages" with scenarios {
  with_server(() => {
    (ann, bo) = (sign_up("ann"), sign_up("bo"))
    ids = [post_release(ann, "1"), post_release(bo, "1"), post_release(ann, "2")]
    expect anonymous().get("/releases").text_at("releases.1.id") == ids[1]

    first = anonymous().get("/releases?author=ann&limit=1")
    second = anonymous().get("/releases?author=ann&limit=1&from={first.text_at("next")}")
    expect first.text_at("releases.0.id") == ids[2] and second.text_at("releases.0.id") == ids[0]
    expect not second.contains("next")
  })
}

test "a link that nobody could follow is refused" with scenarios {
  with_server(() => {
    ann = sign_up("ann")
    for url in [
      "https://",
      "https:///a",
      "https://?a",
      "https://a.example/b c",
      "https://a.example/\n",
    ] {
      refused = post_with_link(ann, "1", url)
      expect refused.status() == 400 and refused.text_at("field") == "url"
    }

    expect anonymous().get("/releases").int_at("releases.size") == 0
    good = "https://a.example/b%20c?d=1#e"
    posted = post_with_link(ann, "1", good)
    expect posted.status() == 201 and posted.text_at("url") == good
    expect anonymous().get("/releases").text_at("releases.0.url") == good
  })
}

test "each character is accepted in a link just where it can be followed" with scenarios {
  with_server(() => {
    ann = sign_up("ann")
    for code in 0..256 {
      char = "{Char(u8(code))}"
      is_visible = code > 32 and code != 127
      may_begin_host = is_visible and not "/?#".contains(char)
      for at, (url, is_good) in [
        ("https://{char}", may_begin_host),
        ("https://{char}a.example", may_begin_host),
        ("https://a.example/{char}b", is_visible),
        ("https://a.example/{char}", is_visible),
        ("{char}https://a.example", false),
      ] {
        reply = post_with_link(ann, "{code}.{at}", url)
        expect reply.status() == if is_good { 201 } else { 400 }
        expect if is_good { reply.text_at("url") == url } else { reply.text_at("field") == "url" }
      }
    }

    longest = "https://" + "a".repeat(492)
    expect post_with_link(ann, "long", longest + "a").status() == 400
    expect post_with_link(ann, "long", longest).status() == 201
  })
}

test "a version has 1 to 40 letters, digits and a few marks" with scenarios {
  with_server(() => {
    ed = sign_up("ed")
    for version in ["V1.0_b+X-2", "9".repeat(40)] {
      expect ed.post("/releases", body_for(version).finish()).status() == 201
    }

    for version in ["", "9".repeat(41), "1 0", "1/0", "1.é"] {
      refused = ed.post("/releases", body_for(version).finish())
      expect refused.status() == 400 and refused.text_at("field") == "version"
    }
  })
}

test "a release's notes may have 2,000 bytes" with scenarios {
  with_server(() => {
    (ed, longest) = (sign_up("ed"), "é".repeat(1_000))
    expect ed.post("/releases", body_for("1").put("notes", longest).finish()).status() == 201
    expect ed.post("/releases", body_for("2").put("notes", longest + "n").finish()).status() == 400
  })
}

test "a post that repeats its idempotency key gets the first reply, even after a kill"
    with scenarios {
  with_server(() => {
    (ed, body) = (sign_up("ed"), body_for("1").finish())
    keyed = ed.with_header("idempotency-key", "k1")
    first = keyed.post("/releases", body)
    expect first.status() == 201
    for is_killed in [false, true] {
      if is_killed {
        kill()
        start([])
      }

      again = keyed.post("/releases", body)
      expect again.status() == 201 and again.body == first.body
    }

    expect is_refused(ed.post("/releases", body), 409, "version_taken")
    expect ed.get("/releases").int_at("releases.size") == 1
  })
}
