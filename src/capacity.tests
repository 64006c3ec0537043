import tasks
import server/scenarios { Reply, kill, start, stored_rows }
import ./main
import ./samples { example_json, filter_json, rule_json, short_table, waiver_json, with_policy }
import ./scenes {
  Name, Person, create_team, gap_count, outcome, post_rename, put_and_scan, scanned, sign_up,
  snapshot,
}

with scenarios

// README.md's first example with another rule, so it has 6 entries and 1 gap.
fn larger_example() -> Text {
  rules = [rule_json("x86_64", 59, 59, "deny"), rule_json("i386", 11, 11, "deny")]
  filter_json("allow", rules, short_table)
}

fn is_full(reply: Reply) -> Bool {
  reply.status() == 507
    and reply.body.trim() == `{"error":"server_full","message":"the server has no room for it"}`
}

test "a full server takes replacements, and a refusal changes nothing" {
  scenarios.run(main.main, settings: ["MAX_ENTRIES=10"], () => {
    (ann, bo) = (sign_up("ann").client, sign_up("bo").client)
    (anns, bos) = ("{create_team(ann)}/filters", "{create_team(bo)}/filters")
    expect gap_count(put_and_scan(ann, "{anns}/a", example_json())) == 2
    expect gap_count(put_and_scan(bo, "{bos}/b", example_json())) == 2
    expect is_full(bo.put("{bos}/c", example_json())) and bo.get("{bos}/c").status() == 404

    first_scan = ann.get("{anns}/a").text_at("scan")
    expect gap_count(put_and_scan(ann, "{anns}/a", example_json())) == 2
    expect ann.get("{anns}/a").text_at("scan") != first_scan
    before = snapshot(ann, "{anns}/a")
    expect is_full(ann.put("{anns}/a", larger_example())) and snapshot(ann, "{anns}/a") == before

    // Other refusals come first.
    expect scenarios.anonymous().put("{anns}/d", example_json()).status() == 401
    expect bo.put("{anns}/d", example_json()).status() == 404
    expect ann.put("{anns}/d", filter_json("allow", [rule_json("i386", 0, 0, "kill")])).status()
      == 400

    expect bo.delete("/me").status() == 204
    expect gap_count(put_and_scan(ann, "{anns}/a", larger_example())) == 1
    expect is_full(ann.put("{anns}/d", example_json()))

    // It's now above its capacity.
    kept = snapshot(ann, "{anns}/a")
    start(["MAX_ENTRIES=3"])
    expect snapshot(ann, "{anns}/a") == kept
    expect gap_count(put_and_scan(ann, "{anns}/a", larger_example())) == 1
    expect gap_count(put_and_scan(ann, "{anns}/a", example_json())) == 2
    expect is_full(ann.put("{anns}/a", larger_example())) and ann.delete("{anns}/a").status() == 204
  })
}

test "at its limit on filters, a server takes replacements and renames, but no new filter" {
  scenarios.run(main.main, settings: ["MAX_FILTERS=2"], () => {
    (ann, bo) = (sign_up("ann").client, sign_up("bo").client)
    (anns, bos) = ("{create_team(ann)}/filters", "{create_team(bo)}/filters")
    expect gap_count(put_and_scan(ann, "{anns}/a", example_json())) == 2
    expect gap_count(put_and_scan(bo, "{bos}/b", example_json())) == 2
    before = stored_rows()
    expect is_full(bo.put("{bos}/c", example_json())) and bo.get("{bos}/c").status() == 404
    expect stored_rows() == before

    // Other refusals come first.
    expect scenarios.anonymous().put("{bos}/c", example_json()).status() == 401
    expect bo.put("{anns}/c", example_json()).status() == 404
    expect bo.put("{bos}/c", example_json("kill")).status() == 400

    expect gap_count(put_and_scan(ann, "{anns}/a", larger_example())) == 1
    expect post_rename(ann, "{anns}/a", "z").status() == 200
    expect bo.delete("{bos}/b").status() == 204
    expect gap_count(put_and_scan(bo, "{bos}/c", example_json())) == 2

    // It's now above its limit.
    kept = (snapshot(ann, "{anns}/z"), snapshot(bo, "{bos}/c"))
    start(["MAX_FILTERS=1"])
    expect (snapshot(ann, "{anns}/z"), snapshot(bo, "{bos}/c")) == kept
    expect post_rename(bo, "{bos}/c", "d").status() == 200
    expect gap_count(put_and_scan(ann, "{anns}/z", example_json())) == 2
    expect is_full(ann.put("{anns}/y", example_json()))
    expect bo.delete("/me").status() == 204 and is_full(ann.put("{anns}/y", example_json()))
    expect ann.delete("{anns}/z").status() == 204
    expect gap_count(put_and_scan(ann, "{anns}/y", example_json())) == 2
  })
}

test "each of a policy's names and waivers is an entry" {
  scenarios.run(main.main, settings: ["MAX_ENTRIES=6"], () => {
    ann = sign_up("ann").client
    path = "{create_team(ann)}/filters/ci"
    expect gap_count(put_and_scan(ann, path, with_policy(example_json(), ["execve"]))) == 2

    before = snapshot(ann, path)
    waivers = [waiver_json("i386", 11, "=old loader"), waiver_json("x86_64", 59, "shell")]
    expect is_full(ann.put(path, with_policy(example_json(), ["execve"], waivers)))
    expect is_full(ann.put(path, with_policy(example_json(), ["execve"], waivers[..1])))
    expect is_full(ann.put(path, with_policy(example_json(), ["execve", "read"])))
    expect snapshot(ann, path) == before

    start(["MAX_ENTRIES=8"])
    expect gap_count(put_and_scan(ann, path, with_policy(example_json(), ["execve"], waivers))) == 2
  })
}

test "a full server gives a repair, but has no room for it" {
  scenarios.run(main.main, settings: ["MAX_ENTRIES=7"], () => {
    ann = sign_up("ann").client
    path = "{create_team(ann)}/filters/ci"
    summary = put_and_scan(ann, path, samples.example_with_policy())
    expect outcome(summary) == (2, "fail", 1, 1, "[]")
    repaired = ann.get("{path}/repaired")
    expect repaired.status() == 200 and repaired.int_at("rules.size") == 2
    expect is_full(ann.put(path, repaired.body)) and ann.get(path).body == summary.body

    start(["MAX_ENTRIES=8"])
    expect outcome(put_and_scan(ann, path, repaired.body)) == (1, "pass", 0, 1, "[]")
  })
}

test "when teams race for the last of the room, only one gets it" {
  scenarios.run(main.main, settings: ["MAX_ENTRIES=9"], () => {
    clients = ["ann", "bo", "cy"].map(name => sign_up(name).client)
    teams = clients.map(client => create_team(client))
    statuses = simulate(only: [], () => {
      tasks.map_index(3, i => clients[i].put("{teams[i]}/filters/ci", example_json()).status())
    })

    expect statuses.sorted() == [202, 507, 507] and stored_rows("filters").size == 1
  })
}

test "once an account's deletion is answered, its own teams' entries are free" {
  scenarios.run(main.main, settings: ["MAX_ENTRIES=5"], () => {
    (ann, bo) = (sign_up("ann").client, sign_up("bo").client)
    path = "{create_team(ann)}/filters/ci"
    expect gap_count(put_and_scan(bo, "{create_team(bo)}/filters/ci", example_json())) == 2
    simulate(only: [], () => {
      expect bo.delete("/me").status() == 204
      expect ann.put(path, example_json()).status() == 202
    })
  })
}

test "a bad MAX_ENTRIES or MAX_FILTERS stops the server before it opens its data" {
  setting = each("MAX_ENTRIES", "MAX_FILTERS")
  scenarios.run(main.main, autostart: false, () => {
    for value in ["0", "-1", "ten", "1.5", "1e3", "10k", ""] {
      ended = scenarios.run_command("{setting}={value}")
      expect ended.exit_code == 2 and ended.stderr.contains(setting)
    }

    expect scenarios.count_files_containing("") == 0
    start(["{setting}=1"])
    expect scenarios.count_files_containing("") > 0
  })
}

expect [128, 400, 600, 2048].map(size => default_max_entries(size << 20))
  == [26_886, 336_082, 1_008_246, 3_441_480]

expect [128, 400, 600, 2048].map(size => default_max_filters(size << 20)) == [512, 1600, 2400, 8192]

type Count = Int where 0 <= it <= 3
type EntryLimit = Int where 1 <= it <= 12
type FilterLimit = Int where 1 <= it <= 4

data Limits { entries: EntryLimit, filters: FilterLimit }

fn Limits.as_settings(self) -> List<Text> { ["MAX_ENTRIES={@entries}", "MAX_FILTERS={@filters}"] }

type Step =
  | put(by: Person, name: Name, rules: Count, routines: Count)
  | delete(by: Person, name: Name)
  | replace_team(by: Person)
  | restart(Limits)

type Steps = List<Step> where it.size <= 16

data ModelFilter { entries: Int, scan: Text }

fn filter_with(rules: Count, routines: Count) -> Text {
  listed = List.filled_by(routines, i => "[{i}, \"read\"]").join(", ")
  table = "\{\"a\": \{\"alternate_abi\": true, \"routines\": [{listed}]}}"
  filter_json("allow", List.filled(rules, rule_json("a", 0, 0, "deny")), table)
}

test "a filter is refused just when it would raise the entries or the filters above their limit" (
  first_limits: Limits,
  steps: Steps,
) {
  set_time_limit(5m)
  scenarios.run(main.main, settings: first_limits.as_settings(), () => {
    people = Person.all.map(person => sign_up(person.name))
    var teams = people.map(person => create_team(person.client))
    var limits = first_limits, model = Map<(Person, Name), ModelFilter>()
    for step in steps {
      match step {
        :put(by, name, rules, routines) => {
          path = "{teams[Int(by)]}/filters/{name}"
          reply = people[Int(by)].client.put(path, filter_with(rules, routines))
          total = model.values().sum(it => it.entries)
          new_total = total - (model.get((by, name))?.entries else 0) + rules + routines
          has_no_place = not model.has((by, name)) and model.size >= limits.filters
          if has_no_place or (new_total > total and new_total > limits.entries) {
            expect reply.status() == 507 and reply.text_at("error") == "server_full"
          } else {
            expect reply.status() == 202
            model[(by, name)] = ModelFilter {
              entries: rules + routines,
              scan: reply.text_at("scan"),
            }
          }
        }
        :delete(by, name) => {
          _ = people[Int(by)].client.delete("{teams[Int(by)]}/filters/{name}")
          _ = model.swap_remove((by, name))
        }
        :replace_team(by) => {
          person = people[Int(by)]
          expect person.client.delete("{teams[Int(by)]}/members/{person.id}").status() == 204
          teams[Int(by)] = create_team(person.client)
          model.retain((key, _) => key.0 != by)
        }
        :restart(new_limits) => {
          kill()
          start(new_limits.as_settings())
          limits = new_limits
        }
      }
    }

    // The last filter that was accepted under each name is the one that's kept, and it's scanned.
    for by in Person.all {
      (client, filters) = (people[Int(by)].client, "{teams[Int(by)]}/filters")
      for name in Name.all {
        match model.get((by, name)) {
          some(kept) => expect scanned(client, "{filters}/{name}").text_at("scan") == kept.scan
          none => expect client.get("{filters}/{name}").status() == 404
        }
      }
    }
  })
}
