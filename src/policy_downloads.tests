import csv
import json
import tasks
import server/scenarios { Reply, kill, set_disk_fault, start, wait }
import ./filter { Action, Rule }
import ./main
import ./samples { example_json, filter_json, rule_json, short_table, waiver_json, with_policy }
import ./scenes { cells, create_key, create_team, outcome, put_and_scan, rows, sign_up }

with scenarios

const header = "routine,token,number,alternate_abi,allowed_by,waiver"
const routes: List<Text> = ["violations.csv", "repaired"]

fn blocking_execve(filter: Str) -> Text { with_policy(filter, ["execve"]) }

fn is_conflict(reply: Reply, code: Str) -> Bool {
  reply.status() == 409 and reply.text_at("error") == code
}

test "the sheet has each violation, whether or not it's a gap or is waived" {
  plain: Text = "execve,x86_64,59,no,default,"
  with_bit: Text = "execve,x86_64,1073741883,yes,default,"
  on_i386: Text = "execve,i386,11,no,default,"

  // As in the gaps' sheet, a row that has a formula's sign is quoted.
  waived: Text = `"execve","i386","11","no","default","'=old loader"`
  allowed = [rule_json("x86_64", 0, 0, "allow"), rule_json("i386", 0, 11, "allow")]
  cases: List<(Text, List<Text>)> = [
    (blocking_execve(example_json()), [with_bit, on_i386]),
    (blocking_execve(example_json("trap")), [with_bit, on_i386]),
    (blocking_execve(filter_json("allow", [], short_table)), [plain, with_bit, on_i386]),
    (blocking_execve(filter_json("deny", allowed[..1], short_table)), []),
    (blocking_execve(filter_json("deny", allowed, short_table)), ["execve,i386,11,no,rules[1],"]),
    (samples.example_with_waivers(), [with_bit, waived]),
  ]

  scenarios.run(main.main, () => {
    ann = sign_up("ann").client
    path = "{create_team(ann)}/filters/ci"
    for (filter, expected) in cases {
      scan_id = put_and_scan(ann, path, filter).text_at("scan")
      sheet = ann.get("{path}/violations.csv?scan={scan_id}")
      expect sheet.header("content-type") == "text/csv; charset=utf-8"
      expect sheet.body == "\u{feff}{header}\r\n" + expected.map(row => "{row}\r\n").join("")

      kill()
      start([])
      expect ann.get("{path}/violations.csv").body == sheet.body
    }
  })
}

test "a name or a reason stays in its own cell, and can't run as a formula" {
  scenarios.run(main.main, () => {
    ann = sign_up("ann").client
    path = "{create_team(ann)}/filters/ci"
    for name in ["a,b", "\"a\"", "a\r\nb", " ", "'a", "=1", "a,@b", "\u{feff}é"] {
      quoted = json.quote(name)
      table = "\{{quoted}: \{\"alternate_abi\": false, \"routines\": [[7, {quoted}]]}}"
      filter = with_policy(filter_json("allow", [], table), [name], [waiver_json(name, 7, name)])
      _ = put_and_scan(ann, path, filter)
      [_, row] = cells(ann.get("{path}/violations.csv")) else panic("there should be one row")
      expect row.map(cell => csv.unescape_formula(cell)) == [name, name, "7", "no", "default", name]
      expect not row.any(cell => cell.starts_with("="))
    }
  })
}

test "a reason can get a ' inside it in the sheet, and the source has it as it was written" {
  scenarios.run(main.main, () => {
    ann = sign_up("ann").client
    path = "{create_team(ann)}/filters/ci"
    _ = put_and_scan(ann, path, samples.example_with_policy("ok;+1 from security"))
    expect ann.get("{path}/violations.csv").body.lines().last()
      == `"execve","i386","11","no","default","ok;'+1 from security"`
    expect ann.get("{path}/source").text_at("policy.waive.0.reason") == "ok;+1 from security"
  })
}

test "a replaced scan is refused first, then a pending one, and then a filter with no policy" {
  route = each(routes)
  scenarios.run(main.main, () => {
    ann = sign_up("ann").client
    path = "{create_team(ann)}/filters/ci"
    expect ann.get("{path}/{route}").status() == 404
    first_scan = put_and_scan(ann, path, blocking_execve(example_json())).text_at("scan")
    expect is_conflict(ann.get("{path}/{route}?scan="), "scan_replaced")

    set_disk_fault(:slow(2s))  // This holds up each report.
    for filter in [blocking_execve(example_json()), example_json()] {
      _ = ann.put(path, filter)
      expect is_conflict(ann.get("{path}/{route}?scan={first_scan}"), "scan_replaced")
      expect is_conflict(ann.get("{path}/{route}"), "scan_pending")
    }

    _ = scenes.scanned(ann, path)
    expect is_conflict(ann.get("{path}/{route}?scan={first_scan}"), "scan_replaced")
    expect is_conflict(ann.get("{path}/{route}"), "no_policy")
  })
}

test "the team's key gets in, and an outsider can't tell whether there's a policy" {
  (route, has_policy) = (each(routes), each(true, false))
  scenarios.run(main.main, () => {
    (ann, bo) = (sign_up("ann").client, sign_up("bo").client)
    team = create_team(ann)
    (own, foreign) = (create_key(ann, team).client, create_key(bo, create_team(bo)).client)
    path = "{team}/filters/ci"
    _ = put_and_scan(
      own,
      path,
      if has_policy { blocking_execve(example_json()) } else { example_json() },
    )
    expect own.get("{path}/{route}").status() == if has_policy { 200 } else { 409 }
    for outsider in [bo, foreign] {
      reply = outsider.get("{path}/{route}")
      expect reply.status() == 404
      expect reply.body == outsider.get("{team}/filters/none/{route}").body
    }
  })
}

test "when policies race, the verdict and the sheet are those of the one that's kept" {
  waivers = [waiver_json("i386", 11, "old loader"), waiver_json("x86_64", 1_073_741_883, "x32")]
  scenarios.run(main.main, () => {
    ann = sign_up("ann").client
    path = "{create_team(ann)}/filters/ci"
    replies = simulate(only: [], () => {
      sent = tasks.map_index(
        3,
        i => ann.put(path, with_policy(example_json(), ["execve"], waivers[..i])),
      )
      wait(1s)
      sent
    })

    kept = scenes.scanned(ann, path)
    waived = replies.find_where(it => it.text_at("scan") == kept.text_at("scan")) else -1
    expect outcome(kept) == (2, ["fail", "fail", "pass"][waived], 2 - waived, waived, "[]")
    expect cells(ann.get("{path}/violations.csv"))[1..].count(row => row[5] != "") == waived
  })
}

fn rules_of(reply: Reply) -> List<(Text, Int, Int, Action)> {
  json.decode<Filter>(reply.body).rules
    .map(it => (Text(it.token), Int(it.from), Int(it.to), it.action))
}

test "a team fetches the repair, which stores nothing, and passes once it's put" {
  scenarios.run(main.main, () => {
    ann = sign_up("ann").client
    path = "{create_team(ann)}/filters/ci"
    summary = put_and_scan(ann, path, samples.example_with_waivers())
    (first_scan, source) = (summary.text_at("scan"), ann.get("{path}/source"))
    repaired = ann.get("{path}/repaired?scan={first_scan}")
    expect rules_of(repaired)
      == [("x86_64", 1_073_741_883, 1_073_741_883, :deny), ("x86_64", 59, 59, :deny)]
    expect repaired.json_at("policy") == source.json_at("policy")
    expect ann.get("{path}/repaired?action=deny").body == repaired.body
    expect ann.get(path).body == summary.body and ann.get("{path}/source").body == source.body

    expect outcome(put_and_scan(ann, path, repaired.body)) == (1, "pass", 0, 1, "[1]")
    expect ann.get("{path}/repaired").body == repaired.body
    expect routes.all(
      route => is_conflict(ann.get("{path}/{route}?scan={first_scan}"), "scan_replaced")
    )
  })
}

test "a filter that passes comes back unchanged" {
  scenarios.run(main.main, () => {
    ann = sign_up("ann").client
    path = "{create_team(ann)}/filters/ci"
    filter = filter_json("deny", [rule_json("x86_64", 0, 0, "allow")], short_table)
    _ = put_and_scan(ann, path, blocking_execve(filter))
    expect ann.get("{path}/repaired").body == ann.get("{path}/source").body
  })
}

test "a run stops at a waiver or another routine, and its rule can trap but not allow" {
  table =
    `{"t": {"alternate_abi": true, "routines": [[1, "a"], [2, "b"], [3, "a"], [4, "c"], [5, "a"]]}}`
  filter = with_policy(filter_json("allow", [], table), ["a", "b"], [waiver_json("t", 2, "needed")])
  scenarios.run(main.main, () => {
    ann = sign_up("ann").client
    path = "{create_team(ann)}/filters/ci"
    expect outcome(put_and_scan(ann, path, filter)) == (0, "fail", 7, 1, "[]")
    expect rules_of(ann.get("{path}/repaired?action=trap")) == [
      ("t", 1, 1, :trap),
      ("t", 3, 3, :trap),
      ("t", 5, 5, :trap),
      ("t", 1_073_741_825, 1_073_741_827, :trap),
      ("t", 1_073_741_829, 1_073_741_829, :trap),
    ]

    for action in ["allow", "Trap", "kill", ""] {
      reply = ann.get("{path}/repaired?action={action}")
      expect reply.status() == 400 and reply.text_at("field") == "action"
    }
  })
}

test "a repair can have 4,096 rules, and no more" {
  routines = List.filled_by(2048, i => "[{2 * i}, \"a\"]").join(", ")
  table = "\{\"t\": \{\"alternate_abi\": true, \"routines\": [{routines}]}}"
  scenarios.run(main.main, () => {
    ann = sign_up("ann").client
    path = "{create_team(ann)}/filters/ci"
    filter = with_policy(filter_json("allow", [], table), ["a"])
    expect outcome(put_and_scan(ann, path, filter)) == (0, "fail", 4096, 0, "[]")
    repaired = ann.get("{path}/repaired")
    expect repaired.int_at("rules.size") == 4096
    expect outcome(put_and_scan(ann, path, repaired.body)) == (0, "pass", 0, 0, "[]")

    one_rule = [rule_json("t", 1, 1, "allow")]
    _ = put_and_scan(ann, path, with_policy(filter_json("allow", one_rule, table), ["a"]))
    expect is_conflict(ann.get("{path}/repaired"), "repair_too_large")
    expect rows(ann.get("{path}/violations.csv")).size == 1 + 4096
  })
}

// It has one violation. Most of its bytes are in rules for a token that's all escapes, and
// `padding` adds more in the names of routines that aren't blocked.
fn padded_filter(padding: Size) -> Text {
  rules = List.filled(4095, rule_json("\u{1}".repeat(64), 1_000_000_000, 1_000_000_000, "allow"))
  routines = List.filled_by(2047, i => {
    name = "\u{1}".repeat(4) + "b".repeat((padding - 60 * i).clamp(0, 60))
    "[{i + 1},{json.quote(name)}]"
  })

  table = "\{\"t\":\{\"alternate_abi\":false,\"routines\":[[0,\"a\"],{routines.join(",")}]}}"
  with_policy(filter_json("allow", rules, table), ["a"]).replace(" ", "")
}

test "a repair can have as many bytes as can be put, and no more" {
  set_time_limit(2m)
  new_rule = rule_json("t", 0, 0, "deny") + ","
  padding = 2_000_000 - padded_filter(0).size - new_rule.size
  scenarios.run(main.main, () => {
    ann = sign_up("ann").client
    path = "{create_team(ann)}/filters/ci"
    _ = put_and_scan(ann, path, padded_filter(padding))
    repaired = ann.get("{path}/repaired").body
    expect repaired.size == 2_000_000
    expect outcome(put_and_scan(ann, path, repaired)) == (0, "pass", 0, 0, "[]")

    _ = put_and_scan(ann, path, padded_filter(padding + 1))
    expect is_conflict(ann.get("{path}/repaired"), "repair_too_large")
  })
}
