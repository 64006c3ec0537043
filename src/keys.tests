import server/scenarios { Checkpoint, as_user, checkpoint, send_sigterm, wait }
import ./main
import ./samples { filter_json, rule_json }
import ./scenes { add_teammate, create_key, create_team, gap_count, scanned, sign_up }

with scenarios

test "a build script submits a filter and downloads its gaps, until its key is revoked" {
  scenarios.run(main.main, () => {
    ann = sign_up("ann").client
    team = create_team(ann)
    (key, path) = (create_key(ann, team), "{team}/filters/ci")
    filter = filter_json("allow", [rule_json("x86_64", 59, 59, "deny")])
    expect key.client.put(path, filter).status() == 202
    expect gap_count(scanned(ann, path)) == 2
    expect key.client.get("{path}/gaps.csv").contains("1073741883")

    expect ann.get("{team}/keys").text_at("keys.0.id") == key.id
    expect ann.delete("{team}/keys/{key.id}").status() == 204
    expect key.client.put(path, filter).status() == 401 and key.client.get(path).status() == 401
  })
}

test "a key works only on its own team's filters" {
  scenarios.run(main.main, () => {
    ann = sign_up("ann")
    (team, other) = (create_team(ann.client), create_team(ann.client))
    script = create_key(ann.client, team).client
    expect script.put("{other}/filters/ci", filter_json("deny", [])).status() == 404
    expect script.get("{other}/filters").status() == 404
    expect script.get("{team}/keys").status() == 401
    expect script.post("{team}/invitations", "").status() == 401
    expect script.delete("{team}/members/{ann.id}").status() == 401
  })
}

test "only its own team's key can replace or delete a filter" {
  scenarios.run(main.main, () => {
    (ann, bo) = (sign_up("ann").client, sign_up("bo").client)
    team = create_team(ann)
    (own, foreign) = (create_key(ann, team).client, create_key(bo, create_team(bo)).client)
    path = "{team}/filters/ci"
    scan_id = own.put(path, filter_json("deny", [])).text_at("scan")
    for outsider in [foreign, bo] {
      expect outsider.put(path, filter_json("allow", [])).status() == 404
      expect outsider.delete(path).status() == 404
    }

    expect ann.get(path).text_at("scan") == scan_id
    expect own.delete(path).status() == 204 and ann.get(path).status() == 404
  })
}

test "making a key takes a member and their password" {
  scenarios.run(main.main, () => {
    (ann, bo) = (sign_up("ann").client, sign_up("bo").client)
    keys = "{create_team(ann)}/keys"
    expect ann.post(keys, `{"label": "ci", "password": "bo password"}`).status() == 403
    expect bo.post(keys, `{"label": "ci", "password": "bo password"}`).status() == 404
    expect ann.get(keys).int_at("keys.size") == 0
  })
}

test "a key ends when the member who made it leaves, and the team's other keys don't" {
  scenarios.run(main.main, () => {
    ann = sign_up("ann").client
    team = create_team(ann)
    bo = add_teammate(ann, team, "bo")
    (kept, ended) = (create_key(ann, team), create_key(bo.client, team))
    removal = if each(true, false) {
      ann.delete("{team}/members/{bo.id}")
    } else {
      bo.client.delete("/me")
    }

    expect removal.status() == 204
    wait(10s)
    expect ended.client.get("{team}/filters").status() == 401
    expect kept.client.get("{team}/filters").status() == 200
  })
}

test "revoking a key by its secret gets 404, and the log shows who tried but not the secret" {
  scenarios.run(main.main, () => {
    (ann, bo) = (sign_up("ann"), sign_up("bo").client)
    (team, other) = (create_team(ann.client), create_team(bo))
    began = checkpoint()
    made = ann.client.post("{team}/keys", `{"label": "ci", "password": "ann password"}`)
    (id, secret) = (made.text_at("id"), made.text_at("key"))
    script = as_user("script").with_header("authorization", "Bearer {secret}")

    for tried in [team, other] {
      since = checkpoint()
      expect ann.client.delete("{tried}/keys/{secret}").status() == 404
      expect is_audited(since, [ann.id, tried.trim_prefix("/teams/")])
    }

    expect script.get("{team}/filters").status() == 200
    since = checkpoint()
    expect ann.client.delete("{team}/keys/{id}").status() == 204
    expect is_audited(since, [ann.id, team.trim_prefix("/teams/"), id])
    expect script.get("{team}/filters").status() == 401

    send_sigterm()
    expect began.places_reached(secret).is_empty()
  })
}

// True if one line about a revocation has all of the ids.
fn is_audited(since: Checkpoint, ids: [Text]) -> Bool {
  since.log_lines().any(line => {
    line.contains("DELETE /teams/:team/keys/:key") and ids.all(id => line.contains(id))
  })
}
