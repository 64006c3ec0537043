import server/scenarios { TestClient, kill, start }
import ./main
import ./samples { filter_json, rule_json }
import ./scenes { create_team, sign_up }

with scenarios

type Person = ann | bo
type Name = a | b
type Count = Int where 0 <= it <= 3
type Limit = Int where 1 <= it <= 12

type Step =
  | put(by: Person, name: Name, rules: Count, routines: Count)
  | delete(by: Person, name: Name)
  | replace_team(by: Person)
  | restart(Limit)

type Steps = List<Step> where it.size <= 16

data ModelFilter { entries: Int, scan: Text }

fn filter_with(rules: Count, routines: Count) -> Text {
  listed = List.filled_by(routines, i => "[{i}, \"read\"]").join(", ")
  table = "\{\"a\": \{\"alternate_abi\": true, \"routines\": [{listed}]}}"
  filter_json("allow", List.filled(rules, rule_json("a", 0, 0, "deny")), table)
}

test "a filter is refused just when it would raise the total above the capacity" (
  first_limit: Limit,
  steps: Steps,
) {
  set_time_limit(5m)
  scenarios.run(main.main, settings: ["MAX_ENTRIES={first_limit}"], () => {
    people = Person.all.map(person => sign_up(person.name))
    var teams = people.map(person => create_team(person.client))
    var limit = first_limit, model = Map<(Person, Name), ModelFilter>()
    for step in steps {
      match step {
        :put(by, name, rules, routines) => {
          path = "{teams[Int(by)]}/filters/{name}"
          reply = people[Int(by)].client.put(path, filter_with(rules, routines))
          total = model.values().sum(it => it.entries)
          new_total = total - (model.get((by, name))?.entries else 0) + rules + routines
          if new_total > total and new_total > limit {
            expect reply.status() == 507 and reply.text_at("error") == "server_full"
          } else {
            expect reply.status() == 202
            model[(by, name)] = ModelFilter {
              entries: rules + routines,
              scan: reply.text_at("scan"),
            }
          }
        }
        :delete(by, name) => {
          _ = people[Int(by)].client.delete("{teams[Int(by)]}/filters/{name}")
          _ = model.swap_remove((by, name))
        }
        :replace_team(by) => {
          person = people[Int(by)]
          expect person.client.delete("{teams[Int(by)]}/members/{person.id}").status() == 204
          teams[Int(by)] = create_team(person.client)
          model.retain((key, _) => key.0 != by)
        }
        :restart(new_limit) => {
          kill()
          start(["MAX_ENTRIES={new_limit}"])
          limit = new_limit
        }
      }
    }

    // The last filter that was accepted under each name is the one that's kept, and it's scanned.
    for by in Person.all {
      (client, filters) = (people[Int(by)].client, "{teams[Int(by)]}/filters")
      for name in Name.all {
        match model.get((by, name)) {
          some(kept) =>
            expect scenes.scanned(client, "{filters}/{name}").text_at("scan") == kept.scan
          none => expect client.get("{filters}/{name}").status() == 404
        }
      }
    }
  })
}
