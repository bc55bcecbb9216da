// Runs the real server on a simulated network, disk and clock, for the tests in scenes/. The one
// test here also needs a server that saves what an older build did.
import server/scenarios { anonymous, kill, start }
import server/verbs { Verbs }
import ./release { Release }
import ./scenes/client { correct, define, entries_of, sign_up, withdraw }

pub fn with_server(scenario: fn()) { scenarios.run(main, scenario) }

fn either_build() -> u8 {
  if Env.get("BUILD") != "old" { return main() }
  serve_as_before() catch _ { return 1 }
  0
}

// A server that saves a link which builds used to accept.
fn serve_as_before() {
  with saved_state.Store = database.open() {
    http.serve(
      "127.0.0.1",
      8090,
      http.Config {},
      sign_in,
      http.coded_errors,
      add_old_routes,
      store: database.upkeep(),
    )
  }
}

fn add_old_routes(edit router: http.Router<Text>) {
  accounts.add_routes(edit router)
  router.write("POST /releases", post_bare_link)
}

fn post_bare_link(caller: http.SignedIn<Text>, request: http.Request) -> http.Response {
  database.write(request, caller, (state, tx) => {
    author = state.writer(tx)
    release = Release { author, addon: "rails", version: "1", url: "https://", posted_at: tx.now }
    state.releases.insert(tx.new_id(), release)
    http.empty(204)
  })
}

test "a release that was saved with a bad link is still listed, and can be corrected and withdrawn"
    with scenarios {
  scenarios.run(either_build, settings: ["BUILD=old"], () => {
    ann = sign_up("ann")
    expect ann.post("/releases", "").status() == 204
    kill()
    start(["BUILD=new"])

    listed = anonymous().get("/releases")
    expect listed.text_at("releases.0.url") == "https://"
    expect define(ann, "all", `{"author":"ann"}`).status() == 201
    expect ann.get("/feeds/ann/all/entries").text_at("entries.0.release.url") == "https://"
    expect correct(ann, listed.text_at("releases.0.id"), ["trains"]).text_at("url") == "https://"
    _ = withdraw(ann, listed.text_at("releases.0.id"))
    expect entries_of("ann/all").is_empty()
  })
}
