import tasks
import server/scenarios { anonymous, kill, start, stored_rows, wait }
import ./main
import ./samples
import ./scenes { add_teammate, create_team, sign_up }

with scenarios

test "a team is made by someone who has signed in, and survives a crash" {
  scenarios.run(main.main, () => {
    ann = sign_up("ann").client
    expect anonymous().post("/teams", `{"name":"Builds"}`).status() == 401
    expect ann.post("/teams", `{"name":"Builds"}`).status() == 201

    kill()
    start([])
    expect ann.get("/teams").text_at("teams.0.name") == "Builds"
  })
}

test "only its members see a team, and it's deleted when the last one leaves" {
  scenarios.run(main.main, () => {
    (ann, bo) = (sign_up("ann"), sign_up("bo").client)
    members = "{create_team(ann.client)}/members"
    expect ann.client.get(members).text_at("members.0.name") == "ann"
    expect bo.get(members).status() == 404 and bo.delete("{members}/{ann.id}").status() == 404

    expect ann.client.delete("{members}/{ann.id}").status() == 204
    expect stored_rows("teams").is_empty()
  })
}

test "deleting an account deletes the teams that have nobody else" {
  scenarios.run(main.main, () => {
    ann = sign_up("ann").client
    _ = create_team(ann, "Alone")
    bo = add_teammate(ann, create_team(ann, "Shared"), "bo").client
    expect ann.delete("/me").status() == 204
    wait(10s)
    expect stored_rows("teams").size == 1 and stored_rows("memberships").size == 1
    expect bo.get("/teams").text_at("teams.0.name") == "Shared"
  })
}

test "when two members remove each other at once, one of them stays" {
  scenarios.run(main.main, () => {
    ann = sign_up("ann")
    team = create_team(ann.client)
    people = [ann, add_teammate(ann.client, team, "bo")]
    statuses = simulate(only: [], () => {
      tasks.map_index(2, i => people[i].client.delete("{team}/members/{people[1 - i].id}").status())
    })

    expect statuses.has(204) and statuses.has(404)
    expect stored_rows("memberships").size == 1
  })
}

test "an outsider's bad body is refused in the same way, whether or not the team exists" {
  scenarios.run(main.main, () => {
    (ann, bo) = (sign_up("ann").client, sign_up("bo").client)
    (anns, _) = (create_team(ann), create_team(bo))
    _ = scenes.put_and_scan(ann, "{anns}/filters/a", samples.example_json())
    for team in [anns, "/teams/none"] {
      expect bo.post("{team}/invitations", `{}`).status() == 400
      expect bo.post("{team}/keys", `{}`).status() == 400
      expect bo.put("{team}/filters/a", `{}`).status() == 400
      expect bo.post("{team}/filters/a/rename", `{}`).status() == 404
    }
  })
}

test "going over a quota gets 409, with a message that gives the limit" {
  scenarios.run(main.main, () => {
    ann = sign_up("ann").client
    for _ in 0..20 { _ = create_team(ann) }
    refusal = ann.post("/teams", `{"name":"Builds"}`)
    expect refusal.status() == 409
    expect refusal.text_at("message") == "A member can be in at most 20 teams."
  })
}
