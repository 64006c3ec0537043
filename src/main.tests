// Tests that find every route by themselves, including any that's added later.
import server/access_test { Customer }
import server/request_search
import server/scenarios
import server/two_worlds
import ./samples { filter_json, rule_json, waiver_json, with_policy }
import ./scenes { add_teammate, create_key, create_team, sign_up }

with scenarios

fn with_server(scene: fn()) { scenarios.run(main, scene) }

fn set_up_customer(name: Str) -> Customer {
  founder = sign_up(name).client
  team = create_team(founder, "{name} builds")
  spare = add_teammate(founder, team, "{name}-spare")
  (key, spare_key) = (create_key(founder, team), create_key(founder, team))
  rules = [rule_json("x86_64", 59, 59, "deny"), rule_json("{name}-token", 0, 9, "allow")]
  waivers = [waiver_json("i386", 11, "{name}-loader")]
  filter = with_policy(filter_json("allow", rules), ["execve"], waivers)
  _ = scenes.put_and_scan(founder, "{team}/filters/{name}-sandbox", filter)

  // The tests need a rename that they can repeat, so this one leaves the name as it is.
  _ = scenes.post_rename(founder, "{team}/filters/{name}-sandbox", "{name}-sandbox")
  Customer {
    people: [founder, key.client],
    refused: [(key.client, "/* except /teams/:team/filters/* /join /login /healthz")],
    leavers: [
      (spare.client, founder.new_request("DELETE", "{team}/members/{spare.id}", "")),
      (spare_key.client, founder.new_request("DELETE", "{team}/keys/{spare_key.id}", "")),
    ],
  }
}

test "each route keeps teams apart" {
  set_time_limit(5m)

  // An invitation is meant to let in whoever is given it.
  access_test.run(with_server, set_up_customer, [
    :shared_input("POST /teams/:team/members", "code"),
  ])
}

test "no sequence of requests breaks a rule or panics" (seed: request_search.Seed) {
  set_time_limit(5m)
  request_search.run(with_server, seed, set_up_customer)
}

test "nobody else can tell that a team has a filter, gaps, another member or a key" {
  set_time_limit(5m)
  two_worlds.run(with_server, worlds => {
    (ann, cy) = (sign_up("ann").client, sign_up("cy").client)
    (team, neighbors) = (create_team(ann), set_up_customer("bo").people)
    _ = worlds.secretly(owner: ann, outsiders: neighbors + [scenarios.anonymous()], () => {
      expect cy.post("{team}/members", scenes.invite(ann, team)).status() == 204
      _ = create_key(ann, team)
      filter = filter_json("allow", [rule_json("x86_64", 59, 59, "deny")])
      _ = ann.put("{team}/filters/ci", with_policy(filter, ["execve"]))
      scenes.scanned(ann, "{team}/filters/ci")
    })
  })
}
