import tasks
import server/scenarios { TestClient, day, move_clock, stored_rows, wait }
import ./main
import ./scenes { add_teammate, create_key, create_team, sign_up }

with scenarios

test "an invitation lets one person in, even if two try it at once" {
  scenarios.run(main.main, () => {
    ann = sign_up("ann").client
    team = create_team(ann)
    (invitation, guests) = (scenes.invite(ann, team), [sign_up("bo"), sign_up("cy")])
    statuses = simulate(only: [], () => {
      tasks.map(guests, guest => guest.client.post("{team}/members", invitation).status())
    })

    expect statuses.has(204) and statuses.has(404)
    expect ann.get("{team}/members").int_at("members.size") == 2
  })
}

test "an invitation works only for its own team, and for a week" {
  scenarios.run(main.main, () => {
    (ann, bo) = (sign_up("ann").client, sign_up("bo").client)
    (team, other) = (create_team(ann), create_team(ann))
    (first, second) = (scenes.invite(ann, team), scenes.invite(ann, other))
    expect bo.post("{other}/members", first).status() == 404

    move_clock(day * 7 - 1m)
    expect bo.post("{team}/members", first).status() == 204
    move_clock(1m)
    expect bo.post("{other}/members", second).status() == 404
  })
}

test "a removed member can't get back in with an invitation that was open" {
  scenarios.run(main.main, () => {
    ann = sign_up("ann").client
    team = create_team(ann)
    bo = add_teammate(ann, team, "bo")
    spare = scenes.invite(each(ann, bo.client), team)
    expect ann.delete("{team}/members/{bo.id}").status() == 204
    expect bo.client.post("{team}/members", spare).status() == 404
    expect bo.client.get("{team}/members").status() == 404
  })
}

test "a member can use up an invitation, and logging out ends no invitation or key" {
  scenarios.run(main.main, () => {
    (ann, bo) = (sign_up("ann").client, sign_up("bo").client)
    (team, _) = (create_team(ann), create_team(bo))
    script = create_key(ann, team).client
    (first, second) = (scenes.invite(ann, team), scenes.invite(ann, team))
    expect ann.post("{team}/members", first).status() == 204
    expect ann.get("{team}/members").int_at("members.size") == 1
    expect bo.post("{team}/members", first).status() == 404

    expect ann.post("/logout", "").status() == 204 and ann.get("/teams").status() == 401
    expect script.get("{team}/filters").status() == 200
    expect bo.post("{team}/members", second).status() == 204
  })
}

test "inviting takes a member and their password, and a refusal makes no invitation" {
  scenarios.run(main.main, () => {
    (ann, bo) = (sign_up("ann").client, sign_up("bo"))
    team = create_team(ann)
    path = "{team}/invitations"
    (anns, bos) = (`{"password": "ann password"}`, `{"password": "bo password"}`)
    for body in ["", `{}`, `{"password": null}`] { expect ann.post(path, body).status() == 400 }

    wrong = ann.post(path, bos)
    expect wrong.status() == 403 and wrong.text_at("error") == "bad_password"
    for body in [bos, anns] { expect bo.client.post(path, body).status() == 404 }
    expect create_key(ann, team).client.post(path, anns).status() == 401
    expect stored_rows("invitations").is_empty()

    made = ann.post(path, anns)
    expect made.status() == 201
    acceptance = json.object().put("code", made.text_at("code")).finish()
    expect bo.client.post("{team}/members", acceptance).status() == 204
    expect ann.delete("{team}/members/{bo.id}").status() == 204

    // The password is needed every time.
    expect ann.post(path, `{}`).status() == 400 and ann.post(path, bos).status() == 403
  })
}

test "a stolen session can't guess the password any faster by inviting than by making keys" {
  scenarios.run(main.main, () => {
    ann = sign_up("ann").client
    team = create_team(ann)
    by_keys = guess(ann, "{team}/keys", `{"label": "ci", "password": "a wrong guess"}`)
    wait(day)  // The wrong guesses are forgotten by then.
    expect guess(ann, "{team}/invitations", `{"password": "a wrong guess"}`) == by_keys
    expect by_keys.has(429)
  })
}

fn guess(client: TestClient, path: Str, body: Str) -> List<Int> {
  tasks.map_index(20, _ => client.post(path, body).status()).sorted()
}
