// Steps that the scenes share. A scene runs the real server on a simulated network, disk and clock.
import csv
import json
import server/scenarios { Reply, TestClient, anonymous, as_user, becomes_true }

// The people and the filters' names that generated steps choose from.
pub type Person = ann | bo
pub type Name = a | b

// A member or a key.
pub data Caller { id: Text, client: TestClient }

pub fn sign_up(name: Str) -> Caller {
  joined = anonymous().post("/join", "name={name}&password={name}+password", :form)
  Caller { id: joined.text_at("id"), client: as_user(name).with_login(joined) }
}

// Returns the new team's path.
pub fn create_team(founder: TestClient, name: Str = "Builds") -> Text {
  "/teams/{founder.post("/teams", json.object().put("name", name).finish()).text_at("id")}"
}

// Returns the body that accepts the new invitation.
pub fn invite(inviter: TestClient, team: Str) -> Text {
  body = json.object().put("password", "{inviter.name} password").finish()
  json.object().put("code", inviter.post("{team}/invitations", body).text_at("code")).finish()
}

pub fn add_teammate(inviter: TestClient, team: Str, name: Str) -> Caller {
  newcomer = sign_up(name)
  expect newcomer.client.post("{team}/members", invite(inviter, team)).status() == 204
  newcomer
}

// Waits for the scan of the filter at `path`, and returns its summary.
pub fn scanned(client: TestClient, path: Str) -> Reply {
  expect becomes_true(5m, () => client.get(path).text_at("status") == "done")
  client.get(path)
}

// Submits a filter that has to be accepted, and returns its summary once it's scanned.
pub fn put_and_scan(client: TestClient, path: Str, filter: Str) -> Reply {
  expect client.put(path, filter).status() == 202
  scanned(client, path)
}

pub fn post_rename(client: TestClient, path: Str, new_name: Str) -> Reply {
  client.post("{path}/rename", json.object().put("name", new_name).finish())
}

// Returns the path of each GET about the filter, with its summary first.
pub fn paths_about(path: Str, scan_id: Str) -> List<Text> {
  results: List<Text> = ["{path}/gaps.csv", "{path}/violations.csv", "{path}/repaired"]
  others: List<Text> = [path, "{path}/source", "{path}/evaluate?token=i386&number=11"]
  others + results + results.map(result => "{result}?scan={scan_id}")
}

// Returns the status and the body that each of those gets, for a filter that exists.
pub fn snapshot(client: TestClient, path: Str) -> List<(Int, Text)> {
  paths_about(path, client.get(path).text_at("scan")).map(asked => {
    reply = client.get(asked)
    (reply.status(), reply.body)
  })
}

pub fn gap_count(summary: Reply) -> Int { summary.int_at("result.gaps") }

// Returns a summary's number of gaps, and then its policy's result.
pub fn outcome(summary: Reply) -> (Int, Text, Int, Int, Text) {
  (
    gap_count(summary),
    summary.text_at("result.policy.verdict"),
    summary.int_at("result.policy.unwaived"),
    summary.int_at("result.policy.waived"),
    summary.json_at("result.policy.unused_waivers"),
  )
}

// Reads the sheet as a spreadsheet would, so a cell keeps any ' that was put before it.
pub fn cells(reply: Reply) -> List<List<Text>> {
  expect reply.status() == 200 and reply.body.starts_with("\u{feff}")
  csv.rows(reply.body, ',')
}

// This is for sheets in which no cell has a comma of its own.
pub fn rows(reply: Reply) -> List<Text> { cells(reply).map(row => row.join(",")) }

pub fn create_key(member: TestClient, team: Str) -> Caller {
  body = json.object().put("label", "{member.name} ci").put("password", "{member.name} password")
  made = member.post("{team}/keys", body.finish())
  client =
    as_user("{member.name}-script").with_header("authorization", "Bearer {made.text_at("key")}")
  Caller { id: made.text_at("id"), client }
}
