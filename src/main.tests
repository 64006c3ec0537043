// Tests that find every route by themselves, including any that's added later.
import server/access_test { Customer }
import server/request_search
import server/scenarios
import ./scenes { create_team, sign_up }

with scenarios

fn with_server(scene: fn()) { scenarios.run(main, scene) }

fn set_up_customer(name: Str) -> Customer {
  founder = sign_up(name).client
  _ = create_team(founder, "{name} builds")
  Customer { people: [founder] }
}

test "each route keeps teams apart" {
  set_time_limit(5m)
  access_test.run(with_server, set_up_customer)
}

test "no sequence of requests breaks a rule or panics" (seed: request_search.Seed) {
  request_search.run(with_server, seed, set_up_customer)
}
