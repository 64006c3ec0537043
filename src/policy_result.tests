import server/scenarios { kill, start }
import ./main
import ./model { SmallPolicy, World }
import ./samples { example_json, filter_json, rule_json, short_table, waiver_json, with_policy }
import ./scan
import ./scenes { create_team, outcome, put_and_scan, sign_up }

test "a policy's result agrees with a plain model, and changes nothing else in the report" (
  world: World,
  small: SmallPolicy,
) {
  violations = small.violations(world)
  var unused_waivers = List<Int>()
  for position, waived in small.waived_calls(world) {
    if waived.action is not :allow { unused_waivers.push(position) }
  }

  expected = PolicyResult {
    verdict: if violations.all(it => it.is_waived) { :passed } else { :failed },
    unwaived: violations.count(it => not it.is_waived),
    waived: violations.count(it => it.is_waived),
    unused_waivers,
  }

  expect scan.scan(Filter { ..world.filter(), policy: small.policy(world) })
    == scan.Report { ..scan.scan(world.filter()), policy: expected }
}

test "only the first 32 unused waivers are listed" {
  count = each(31, 32, 33)
  routines = List.filled_by(40, i => "[{i}, \"read\"]").join(",")
  table = "\{\"a\": \{\"alternate_abi\": false, \"routines\": [{routines}]}}"
  filter = samples.sample_filter("trap", [rule_json("a", 0, 0, "allow")], table)
  policy = json.decode<Policy>(
    samples.policy_json(["read"], List.filled_by(count + 1, i => waiver_json("a", i, "needed")))
  )

  unused_waivers = List.filled_by(min(count, 32), i => i + 1)
  expect of(filter, policy)
    == PolicyResult { verdict: :passed, unwaived: 0, waived: 1, unused_waivers }
}

test "a summary has the policy's result, in the list and after a restart too" with scenarios {
  scenarios.run(main.main, () => {
    ann = sign_up("ann").client
    filters = "{create_team(ann)}/filters"
    plain = `{"gaps":2,"max_number":59,"calls":{"allowed":239,"denied":1,"trapped":0}`
    judged = plain + `,"policy":{"verdict":"fail","unwaived":2,"waived":0,"unused_waivers":[]}}`
    summary = put_and_scan(ann, "{filters}/ci", with_policy(example_json(), ["execve"]))
    expect summary.json_at("result") == judged

    kill()
    start([])
    expect ann.get("{filters}/ci").body == summary.body
    expect ann.get(filters).json_at("filters.0.result") == judged
    expect put_and_scan(ann, "{filters}/ci", example_json()).json_at("result") == plain + "}"
  })
}

test "the verdict follows the violations, whatever the gaps are" with scenarios {
  reads = rule_json("x86_64", 0, 0, "allow")
  cases = [
    (example_json("trap"), (0, "fail", 2)),
    (filter_json("allow", [], short_table), (0, "fail", 3)),
    (filter_json("deny", [reads], short_table), (1, "pass", 0)),
    (filter_json("deny", [reads, rule_json("i386", 0, 11, "allow")], short_table), (3, "fail", 1)),
  ]

  scenarios.run(main.main, () => {
    ann = sign_up("ann").client
    path = "{create_team(ann)}/filters/ci"
    for (filter, (gaps, verdict, unwaived)) in cases {
      expect outcome(put_and_scan(ann, path, with_policy(filter, ["execve"])))
        == (gaps, verdict, unwaived, 0, "[]")
    }

    expect outcome(put_and_scan(ann, path, samples.example_with_waivers()))
      == (2, "fail", 1, 1, "[1]")
  })
}

test "a policy blocks by exact name, so another spelling of a routine passes" with scenarios {
  table = short_table.replace(`[11, "execve"]`, `[11, "sys_execve"]`)
  filter = filter_json("allow", [rule_json("x86_64", 0, 4_294_967_295, "deny")], table)
  scenarios.run(main.main, () => {
    ann = sign_up("ann").client
    path = "{create_team(ann)}/filters/ci"
    expect outcome(put_and_scan(ann, path, with_policy(filter, ["execve"])))
      == (1, "pass", 0, 0, "[]")
    expect scenes.rows(ann.get("{path}/gaps.csv"))[1..]
      == ["read,i386,3,no,default,x86_64,0,no,rules[0]"]
    expect ann.get("{path}/evaluate?token=i386&number=11").body.trim()
      == `{"action":"allow","by":"default","routine":"sys_execve"}`
  })
}
