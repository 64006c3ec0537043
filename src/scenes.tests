// Steps that the scenes share. A scene runs the real server on a simulated network, disk and clock.
import json
import server/scenarios { Reply, TestClient, anonymous, as_user, becomes_true }

pub data Person { id: Text, client: TestClient }

pub fn sign_up(name: Str) -> Person {
  joined = anonymous().post("/join", "name={name}&password={name}+password", :form)
  Person { id: joined.text_at("id"), client: as_user(name).with_login(joined) }
}

// Returns the new team's path.
pub fn create_team(founder: TestClient, name: Str = "Builds") -> Text {
  "/teams/{founder.post("/teams", json.object().put("name", name).finish()).text_at("id")}"
}

// Returns the body that accepts the new invitation.
pub fn invite(inviter: TestClient, team: Str) -> Text {
  json.object().put("code", inviter.post("{team}/invitations", "").text_at("code")).finish()
}

pub fn add_teammate(inviter: TestClient, team: Str, name: Str) -> Person {
  newcomer = sign_up(name)
  expect newcomer.client.post("{team}/members", invite(inviter, team)).status() == 204
  newcomer
}

// Waits for the scan of the filter at `path`, and returns its summary.
pub fn scanned(client: TestClient, path: Str) -> Reply {
  expect becomes_true(5m, () => client.get(path).text_at("status") == "done")
  client.get(path)
}
