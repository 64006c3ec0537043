// The server ignores the Idempotency-Key header, by an option in main.stet.
import server/scenarios { TestClient, anonymous, as_user, stored_rows, wait }
import ./main
import ./samples { example_json }
import ./scenes { create_team, gap_count, post_rename, put_and_scan, scanned, sign_up }

with scenarios

// Uses every route that writes, and undoes it all. `prepare` is given the client for each request.
fn come_and_go(owner: TestClient, team: Str, prepare: fn(TestClient) -> TestClient) {
  login = `{"name": "bo", "password": "bo password"}`
  expect prepare(anonymous()).post("/join", login).status() == 200
  session = as_user("bo").with_login(prepare(anonymous()).post("/login", login))
  expect prepare(session).post("/logout", "").status() == 204

  logged_in = prepare(anonymous()).post("/login", login)
  bo = as_user("bo").with_login(logged_in)
  _ = create_team(prepare(bo))
  expect prepare(bo).post("{team}/members", scenes.invite(prepare(owner), team)).status() == 204

  key = scenes.create_key(prepare(owner), team)
  for client in [owner, key.client] {
    expect gap_count(put_and_scan(prepare(client), "{team}/filters/a", example_json())) == 2
    expect post_rename(prepare(client), "{team}/filters/a", "b").status() == 200
    expect prepare(client).delete("{team}/filters/b").status() == 204
  }

  expect prepare(owner).delete("{team}/keys/{key.id}").status() == 204
  expect prepare(owner).delete("{team}/members/{logged_in.text_at("id")}").status() == 204
  expect prepare(bo).delete("/me").status() == 204
  wait(10s)
}

test "no write leaves anything behind for its idempotency key" {
  scenarios.run(main.main, () => {
    ann = sign_up("ann").client
    team = create_team(ann)
    come_and_go(ann, team, client => copy client)
    before = stored_rows().map(row => row.table)
    come_and_go(
      ann,
      team,
      client => client.with_header("idempotency-key", "{Random.below(1 << 50)}"),
    )
    expect stored_rows().map(row => row.table) == before
  })
}

test "a request that's sent again with its idempotency key runs again" {
  scenarios.run(main.main, () => {
    ann = sign_up("ann").client
    path = "{create_team(ann)}/filters/ci"
    repeating = ann.with_header("idempotency-key", "the-same-each-time")
    for _ in 0..2 {
      expect repeating.post("/teams", `{"name": "Plugins"}`).status() == 201
    }

    expect ann.get("/teams").int_at("teams.size") == 3

    (first, second) = (repeating.put(path, example_json()), repeating.put(path, example_json()))
    expect first.status() == 202 and second.status() == 202
    expect first.text_at("scan") != second.text_at("scan")

    _ = scanned(ann, path)
    replaced = ann.get("{path}/gaps.csv?scan={first.text_at("scan")}")
    expect replaced.status() == 409 and replaced.text_at("error") == "scan_replaced"
    expect ann.get("{path}/gaps.csv?scan={second.text_at("scan")}").status() == 200
  })
}
