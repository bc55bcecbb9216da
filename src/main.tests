// These tests run the real server on a simulated network, disk and clock.
import json
import server/scenarios { TestClient, anonymous, as_user, kill, start, wait }

fn with_server(scenario: fn()) { scenarios.run(main, scenario) }

fn sign_up(name: Str) -> TestClient {
  as_user(name).with_login(anonymous().post("/join", "name={name}&password={name}+password", :form))
}

fn log_in(name: Str) -> TestClient {
  as_user(name)
    .with_login(anonymous().post("/login", "name={name}&password={name}+password", :form))
}

test "a name is plain, and stays with whoever took it first" with scenarios {
  with_server(() => {
    _ = sign_up("ann")
    kill()
    start([])
    expect anonymous().post("/join", "name=ann&password=another+password", :form).status() == 409
    expect anonymous().post("/join", "name=Bo&password=another+password", :form).status() == 400
    expect log_in("ann").post("/logout", "").status() == 204
  })
}

// Returns the new release's id.
fn post_release(author: TestClient, version: Str) -> Text {
  body = json.object().put("addon", "rails").put("version", version).finish()
  author.post("/releases", body).text_at("id")
}

test "releases are listed newest first, by author and in pages" with scenarios {
  with_server(() => {
    (ann, bo) = (sign_up("ann"), sign_up("bo"))
    ids = [post_release(ann, "1"), post_release(bo, "1"), post_release(ann, "2")]
    expect anonymous().get("/releases").text_at("releases.1.id") == ids[1]

    first = anonymous().get("/releases?author=ann&limit=1")
    second = anonymous().get("/releases?author=ann&limit=1&from={first.text_at("next")}")
    expect first.text_at("releases.0.id") == ids[2] and second.text_at("releases.0.id") == ids[0]
    expect not second.contains("next")
  })
}

test "a version is posted once, and withdrawn only by its author" with scenarios {
  with_server(() => {
    (ann, bo) = (sign_up("ann"), sign_up("bo"))
    id = post_release(ann, "1")
    expect ann.post("/releases", `{"addon":"rails","version":"1"}`).text_at("error")
      == "version_taken"
    expect ann.post("/releases", `{"addon":"a","version":"1","url":"javascript:x"}`).status() == 400
    expect bo.post("/releases/{id}/withdraw", "").status() == 403
    expect ann.post("/releases/{"f".repeat(4_000)}/withdraw", "").status() == 404

    withdrawn_at = ann.post("/releases/{id}/withdraw", "").text_at("withdrawn_at")
    wait(1h)
    expect ann.post("/releases/{id}/withdraw", "").status() == 200
    expect anonymous().get("/releases/{id}").text_at("withdrawn_at") == withdrawn_at
  })
}
