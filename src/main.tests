// These tests run the real server on a simulated network, disk and clock.
import server/scenarios { TestClient, anonymous, as_user, kill, start }

fn with_server(scenario: fn()) { scenarios.run(main, scenario) }

fn sign_up(name: Str) -> TestClient {
  as_user(name).with_login(anonymous().post("/join", "name={name}&password={name}+password", :form))
}

fn log_in(name: Str) -> TestClient {
  as_user(name)
    .with_login(anonymous().post("/login", "name={name}&password={name}+password", :form))
}

test "a name is plain, and stays with whoever took it first" with scenarios {
  with_server(() => {
    _ = sign_up("ann")
    kill()
    start([])
    expect anonymous().post("/join", "name=ann&password=another+password", :form).status() == 409
    expect anonymous().post("/join", "name=Bo&password=another+password", :form).status() == 400
    expect log_in("ann").post("/logout", "").status() == 204
  })
}
