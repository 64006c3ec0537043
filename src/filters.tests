import json
import server/scenarios { kill, start, stored_rows }
import ./main
import ./samples { Shape, filter_json, rule_json, sample_filter }
import ./scenes { create_team, sign_up }

with scenarios

test "a filter is kept under its name until it's replaced or deleted" {
  scenarios.run(main.main, () => {
    ann = sign_up("ann").client
    filters = "{create_team(ann)}/filters"
    rules = [rule_json("x86_64", 59, 59, "deny")]
    expect ann.put("{filters}/ci", filter_json("deny", [])).status() == 202
    expect ann.put("{filters}/ci", filter_json("allow", rules)).status() == 202

    kill()
    start([])
    expect ann.get(filters).int_at("filters.size") == 1
    expect json.decode<Filter>(ann.get("{filters}/ci/source").body) == sample_filter("allow", rules)

    expect ann.delete("{filters}/ci").status() == 204
    expect ann.get("{filters}/ci").status() == 404 and ann.delete("{filters}/ci").status() == 404
  })
}

test "a malformed filter is refused, and the reply says where" {
  cases = [
    (filter_json("kill", []), "default"),
    (filter_json("allow", [rule_json("i386", 2, 1, "deny")]), "rules[0]"),
    (filter_json("allow", [rule_json("i386", -1, 1, "deny")]), "rules[0].from"),
    (filter_json("allow", [rule_json("i386", 0, 1 << 32, "deny")]), "rules[0].to"),
    (filter_json("allow", [], `{}`), "table"),
    (filter_json("allow", [], `{"a": {"routines": []}}`), "alternate_abi"),
    (
      filter_json("allow", [], `{"a": {"alternate_abi": true, "routines": [[1073741824, "x"]]}}`),
      "routines[0]",
    ),
    (
      filter_json("allow", [], `{"a": {"alternate_abi": true, "routines": [[1, "x"], [1, "y"]]}}`),
      "routines[1]",
    ),
  ]

  scenarios.run(main.main, () => {
    ann = sign_up("ann").client
    path = "{create_team(ann)}/filters/ci"
    for (body, field) in cases {
      reply = ann.put(path, body)
      expect reply.status() == 400 and reply.text_at("field").contains(field)
    }

    architecture = `{"alternate_abi": true, "routines": []}`
    declared_twice = "\{\"a\": {architecture}, \"a\": {architecture}}"
    expect ann.put(path, filter_json("allow", [], declared_twice)).status() == 400
    expect stored_rows("filters").is_empty()
  })
}

test "a rule for a token that isn't declared is pointed out" {
  scenarios.run(main.main, () => {
    ann = sign_up("ann").client
    rules = ["x86-64", "i386", "x86-64"].map(token => rule_json(token, 0, 9, "deny"))
    reply = ann.put("{create_team(ann)}/filters/ci", filter_json("allow", rules))
    expect reply.json_at("undeclared_tokens") == `["x86-64"]`
  })
}

// A team's list has up to 100 summaries, and a script polls for one.
test "a summary is short, however large its filter is" (shape: Shape, name: FilterName) {
  pending = Submission { ..samples.submission("1"), filter: Frozen.of(shape.filter()) }
  expect json.encode(summarize(name, samples.with_report(pending))).size <= 16_000
}

test "a team's filters are deleted with it" {
  scenarios.run(main.main, () => {
    ann = sign_up("ann")
    (team, other) = (create_team(ann.client), create_team(ann.client))
    for path in [team, other] {
      _ = ann.client.put("{path}/filters/ci", filter_json("allow", []))
    }

    expect ann.client.delete("{team}/members/{ann.id}").status() == 204
    expect stored_rows("filters").size == 1 and ann.client.get("{other}/filters/ci").status() == 200
  })
}

test "one call can be evaluated" {
  scenarios.run(main.main, () => {
    ann = sign_up("ann").client
    path = "{create_team(ann)}/filters/ci"
    rules = [rule_json("arm", 0, 99, "allow"), rule_json("x86_64", 59, 60, "trap")]
    _ = ann.put(path, filter_json("allow", rules))
    cases = [
      ("token=x86_64&number=59", `{"action":"trap","by":"rules[1]","routine":"execve"}`),
      ("token=x86_64&number=1073741883", `{"action":"allow","by":"default","routine":"execve"}`),
      ("token=i386&number=4294967295", `{"action":"allow","by":"default","routine":null}`),
      ("token=arm&number=59", `{"action":"deny","by":"undeclared_token","routine":null}`),
    ]

    for (query, answer) in cases {
      expect ann.get("{path}/evaluate?{query}").body.trim() == answer
    }

    expect ann.get("{path}/evaluate?token=i386&number={each(-1, 1 << 32)}").status() == 400
  })
}

test "a misspelt name in a query is ignored, and a repeated one is refused" {
  scenarios.run(main.main, () => {
    ann = sign_up("ann").client
    path = "{create_team(ann)}/filters/ci"
    _ = scenes.put_and_scan(ann, path, samples.example_with_policy())
    expect scenes.rows(ann.get("{path}/gaps.csv?scna=x")).size == 1 + 2
    expect ann.get("{path}/repaired?acton=trap").json_at("rules.0")
      == rule_json("x86_64", 1_073_741_883, 1_073_741_883, "deny")

    repeated = ann.get("{path}/evaluate?token=i386&number=3&number=11")
    expect repeated.status() == 400 and repeated.text_at("field") == "number"
  })
}
