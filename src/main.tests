// These tests run the real server on a simulated network, disk and clock.
import server/scenarios { TestClient, anonymous, as_user, kill, start, stored_rows }

fn with_server(scenario: fn()) { scenarios.run(main, scenario) }

fn sign_up(name: Str) -> TestClient {
  as_user(name).with_login(anonymous().post("/join", "name={name}&password={name}+password", :form))
}

test "a team is made by someone who has signed in, and survives a crash" with scenarios {
  with_server(() => {
    expect anonymous().post("/teams", `{"name":"Builds"}`).status() == 401
    expect sign_up("ann").post("/teams", `{"name":"Builds"}`).status() == 201

    kill()
    start([])
    expect stored_rows("teams").size == 1
  })
}
