import server/scenarios { anonymous, kill, start, stored_rows, wait }
import ./main
import ./scenes { create_team, sign_up }

with scenarios

test "a team is made by someone who has signed in, and survives a crash" {
  scenarios.run(main.main, () => {
    ann = sign_up("ann").client
    expect anonymous().post("/teams", `{"name":"Builds"}`).status() == 401
    expect ann.post("/teams", `{"name":"Builds"}`).status() == 201

    kill()
    start([])
    expect ann.get("/teams").text_at("teams.0.name") == "Builds"
  })
}

test "only its members see a team, and it's deleted when the last one leaves" {
  scenarios.run(main.main, () => {
    (ann, bo) = (sign_up("ann"), sign_up("bo").client)
    members = "{create_team(ann.client)}/members"
    expect ann.client.get(members).text_at("members.0.name") == "ann"
    expect bo.get(members).status() == 404 and bo.delete("{members}/{ann.id}").status() == 404

    expect ann.client.delete("{members}/{ann.id}").status() == 204
    expect stored_rows("teams").is_empty()
  })
}

test "deleting an account deletes the teams that have nobody else" {
  scenarios.run(main.main, () => {
    ann = sign_up("ann").client
    _ = create_team(ann)
    expect ann.delete("/me").status() == 204
    wait(10s)
    expect stored_rows("teams").is_empty() and stored_rows("memberships").is_empty()
  })
}
