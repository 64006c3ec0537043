import server/scenarios { anonymous, as_user, checkpoint, send_sigterm }
import ./main
import ./samples { example_json }
import ./scenes { add_teammate, create_team, sign_up }

with scenarios

test "no secret is logged, wherever in a path it's put" {
  scenarios.run(main.main, () => {
    began = checkpoint()
    joined = anonymous().post("/join", `{"name": "ann", "password": "ann-password"}`)
    ann = as_user("ann").with_login(joined)
    team = create_team(ann)
    key = ann.post("{team}/keys", `{"label": "ci", "password": "ann-password"}`).text_at("key")
    code = ann.post("{team}/invitations", `{"password": "ann-password"}`).text_at("code")
    script = as_user("script").with_header("authorization", "Bearer {key}")

    // Without its prefix, a key or a token looks just like an id.
    token = joined.text_at("token")
    cores: List<Text> = [key.trim_prefix("key_"), token.trim_prefix("s_"), code, "ann-password"]
    secret = each(cores + [key, token, key.replace("_", "%5F")])

    places: List<Text> = [
      "",
      "/invitations",
      "/members",
      "/members/{secret}",
      "/keys",
      "/keys/{secret}",
      "/filters",
      "/filters/{secret}",
      "/filters/{secret}/rename",
      "/filters/{secret}/gaps.csv",
    ]
    starts: List<Text> = [team, "/teams/{secret}"]
    for path in starts.flat_map(start => places.map(place => start + place)) {
      for method in ["GET", "POST", "PUT", "DELETE"] {
        for client in [ann, script, anonymous()] { _ = client.call(method, path, "") }
      }
    }

    send_sigterm()
    for text in cores { expect began.places_reached(text).is_empty() }
  })
}

test "the log shows the team of a write, and the member whom it removes" {
  scenarios.run(main.main, () => {
    ann = sign_up("ann")
    team = create_team(ann.client)
    (team_id, bo) = (team.trim_prefix("/teams/"), add_teammate(ann.client, team, "bo"))

    since = checkpoint()
    expect ann.client.put("{team}/filters/ci", example_json()).status() == 202

    // An escape in the id doesn't hide it.
    escaped = each(copy bo.id, bo.id.replace("m", "%6D"))
    expect ann.client.delete("{team}/members/{escaped}").status() == 204
    expect since.was_logged("/filters/:name caller {ann.id} on {team_id}")
    expect since.was_logged("/members/:member caller {ann.id} on {team_id} {bo.id}")
  })
}
