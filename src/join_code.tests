import json
import server/scenarios { Reply, anonymous, checkpoint, count_writes_containing, start }
import ./main
import ./scenes { create_key, create_team, invite, sign_up }

with scenarios

// `extra` is the body's other fields, each after a comma.
fn post_as(name: Str, path: Str, extra: Str = "") -> Reply {
  body: Text = "\{\"name\": \"{name}\", \"password\": \"{name} password\"{extra}}"
  anonymous().post(path, body)
}

fn join_with(name: Str, code: Str) -> Reply {
  post_as(name, "/join", ", \"join_code\": {json.quote(code)}")
}

fn is_refused(reply: Reply) -> Bool {
  reply.status() == 403
    and reply.body.trim()
      == `{"error":"bad_join_code","message":"the join code is missing or wrong"}`
}

test "with a join code, only those who have it get an account" {
  scenarios.run(main.main, () => {
    (ann, bo) = (sign_up("ann").client, sign_up("bo").client)
    since = checkpoint()
    start(["JOIN_CODE=sixteen-letters!"])

    // Those who have accounts never need it.
    team = create_team(ann)
    expect post_as("ann", "/login").status() == 200
    expect bo.post("{team}/members", invite(ann, team)).status() == 204
    expect create_key(ann, team).client.get("{team}/filters").status() == 200

    for name in ["ann", "cyd"] {
      expect is_refused(post_as(name, "/join"))
      expect is_refused(anonymous().post("/join", "name={name}&password={name}+password", :form))
      for code in ["Sixteen-letters!", "sixteen-letters", "sixteen-letters! ", "", "\u{0}"] {
        expect is_refused(join_with(name, code))
      }

      for value in ["null", "true", "16", `["sixteen-letters!"]`] {
        expect is_refused(post_as(name, "/join", ", \"join_code\": {value}"))
      }
    }

    expect post_as("cyd", "/login").status() == 401
    expect join_with("ann", "sixteen-letters!").status() == 409
    cyd = scenarios.as_user("cyd").with_login(join_with("cyd", "sixteen-letters!"))
    expect cyd.get("/teams").status() == 200

    form = "name=dee&password=dee+password&join_code=sixteen-letters%21"
    joined = anonymous().with_header("idempotency-key", "dee-joins-once").post("/join", form, :form)
    expect joined.text_at("token") != ""
    expect since.places_reached("ixteen-letters").is_empty()
    expect count_writes_containing("ixteen-letters") == 0
  })
}

test "with no join code, the field is ignored" {
  scenarios.run(main.main, () => {
    expect join_with("ann", "anything").text_at("token") != ""
    expect post_as("bo", "/join", `, "join_code": 16`).text_at("token") != ""
  })
}

test "a short JOIN_CODE stops the server before it opens its data" {
  scenarios.run(main.main, autostart: false, () => {
    for code in ["fifteen-letters", "fifteen-léttérs", ""] {
      ended = scenarios.run_command("JOIN_CODE={code}")
      expect ended.exit_code == 2 and ended.stderr.contains("JOIN_CODE")
      expect not ended.stderr.contains("fifteen")
    }

    expect scenarios.count_files_containing("") == 0
  })
}
