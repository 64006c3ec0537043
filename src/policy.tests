import server/scenarios { kill, start }
import ./main
import ./samples { example_json, filter_json, policy_json, waiver_json, with_policy }
import ./scenes { create_team, put_and_scan, sign_up, snapshot }

with scenarios

test "a policy is kept with its submission, and a replacement without one has none" {
  scenarios.run(main.main, () => {
    ann = sign_up("ann").client
    path = "{create_team(ann)}/filters/ci"
    _ = ann.put(path, example_json())
    plain = ann.get("{path}/source").body
    expect not plain.contains("policy")

    waivers = [waiver_json("x86_64", 1_073_741_883, "x32"), waiver_json("i386", 11, "old loader")]
    expect ann.put(path, with_policy(example_json(), ["read", "execve"], waivers)).status() == 202
    kill()
    start([])
    expect ann.get("{path}/source").json_at("policy")
      == `{"block":["read","execve"],"waive":[{"token":"x86_64","number":1073741883,"reason":"x32"},{"token":"i386","number":11,"reason":"old loader"}]}`

    _ = ann.put(path, example_json())
    expect ann.get("{path}/source").body == plain
  })
}

fn waiving(waivers: [Text]) -> Text { policy_json(["execve"], waivers) }

test "a malformed policy is refused, and the reply says where" {
  old_loader = waiver_json("i386", 11, "old loader")
  cases = [
    (policy_json([]), "policy.block"),
    (policy_json(["execv"]), "policy.block[0]"),
    (policy_json(["execve", "Read"]), "policy.block[1]"),
    (policy_json(["execve", "execve"]), "policy.block[1]"),
    (`{"block": ["execve"]}`, "policy.waive"),
    (`{"block": ["execve"], "waive": null}`, "policy.waive"),
    (`{"waive": []}`, "policy.block"),
    (`{"block": ["execve"], "waive": [], "allow": []}`, "policy.allow"),
    ("null", "policy"),
    (waiving([waiver_json("x86_64", 0, "read")]), "policy.waive[0]"),
    (waiving([waiver_json("i386", 1_073_741_835, "no such ABI")]), "policy.waive[0]"),
    (waiving([old_loader, waiver_json("mips", 11, "undeclared")]), "policy.waive[1]"),
    (waiving([old_loader, waiver_json("i386", 11, "again")]), "policy.waive[1]"),
    (waiving([waiver_json("i386", 11, "")]), "policy.waive[0].reason"),
    (waiving([waiver_json("i386", 11, "é".repeat(50) + "!")]), "policy.waive[0].reason"),
    (waiving([waiver_json("i386", -1, "negative")]), "policy.waive[0].number"),
  ]

  scenarios.run(main.main, settings: ["MAX_ENTRIES=6"], () => {
    ann = sign_up("ann").client
    path = "{create_team(ann)}/filters/ci"
    _ = put_and_scan(ann, path, with_policy(example_json(), ["execve"]))
    before = snapshot(ann, path)
    for (policy, field) in cases {
      reply = ann.put(path, samples.with_policy_json(example_json(), policy))
      expect reply.status() == 400 and reply.text_at("field") == field
    }

    expect snapshot(ann, path) == before
  })
}

test "a policy can have 2,048 names and 2,048 waivers, with reasons of 100 bytes" {
  (name_count, waiver_count) = each((2048, 2048), (2049, 2048), (2048, 2049))
  routines = List.filled_by(2048, i => "[{i}, \"{i}\"]").join(",")
  table = "\{\"a\": \{\"alternate_abi\": true, \"routines\": [{routines}]}, \"b\": \{\"alternate_abi\": true, \"routines\": [[0, \"0\"], [1, \"2048\"]]}}"
  block = List.filled_by(name_count, i => "{i}")
  waive = List.filled_by(waiver_count, i => {
    waiver_json(if i < 2048 { "a" } else { "b" }, i % 2048, "é".repeat(50))
  })

  scenarios.run(main.main, () => {
    ann = sign_up("ann").client
    filter = with_policy(filter_json("allow", [], table), block, waive)
    reply = ann.put("{create_team(ann)}/filters/ci", filter)
    match (name_count, waiver_count) {
      (2049, _) => expect reply.status() == 400 and reply.text_at("field") == "policy.block"
      (_, 2049) => expect reply.status() == 400 and reply.text_at("field") == "policy.waive"
      else => expect reply.status() == 202
    }
  })
}
