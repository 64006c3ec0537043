import csv
import json
import server/scenarios { Reply, kill, set_disk_fault, start }
import ./main
import ./samples { example_json, filter_json, rule_json, short_table, waiver_json, with_policy }
import ./scenes { cells, create_key, create_team, put_and_scan, rows, sign_up }

with scenarios

const header = "routine,token,number,alternate_abi,allowed_by,waiver"
const routes: List<Text> = ["violations.csv"]

fn blocking_execve(filter: Str) -> Text { with_policy(filter, ["execve"]) }

fn is_conflict(reply: Reply, code: Str) -> Bool {
  reply.status() == 409 and reply.text_at("error") == code
}

test "the sheet has each violation, whether or not it's a gap or is waived" {
  plain: Text = "execve,x86_64,59,no,default,"
  with_bit: Text = "execve,x86_64,1073741883,yes,default,"
  on_i386: Text = "execve,i386,11,no,default,"

  // As in the gaps' sheet, a row that has a formula's sign is quoted.
  waived: Text = `"execve","i386","11","no","default","'=old loader"`
  allowed = [rule_json("x86_64", 0, 0, "allow"), rule_json("i386", 0, 11, "allow")]
  cases: List<(Text, List<Text>)> = [
    (blocking_execve(example_json()), [with_bit, on_i386]),
    (blocking_execve(example_json("trap")), [with_bit, on_i386]),
    (blocking_execve(filter_json("allow", [], short_table)), [plain, with_bit, on_i386]),
    (blocking_execve(filter_json("deny", allowed[..1], short_table)), []),
    (blocking_execve(filter_json("deny", allowed, short_table)), ["execve,i386,11,no,rules[1],"]),
    (samples.example_with_waivers(), [with_bit, waived]),
  ]

  scenarios.run(main.main, () => {
    ann = sign_up("ann").client
    path = "{create_team(ann)}/filters/ci"
    for (filter, expected) in cases {
      scan_id = put_and_scan(ann, path, filter).text_at("scan")
      sheet = ann.get("{path}/violations.csv?scan={scan_id}")
      expect sheet.header("content-type") == "text/csv; charset=utf-8"
      expect sheet.body == "\u{feff}{header}\r\n" + expected.map(row => "{row}\r\n").join("")

      kill()
      start([])
      expect ann.get("{path}/violations.csv").body == sheet.body
    }
  })
}

test "a name or a reason stays in its own cell, and can't run as a formula" {
  scenarios.run(main.main, () => {
    ann = sign_up("ann").client
    path = "{create_team(ann)}/filters/ci"
    for name in ["a,b", "\"a\"", "a\r\nb", " ", "'a", "=1", "a,@b", "\u{feff}é"] {
      quoted = json.quote(name)
      table = "\{{quoted}: \{\"alternate_abi\": false, \"routines\": [[7, {quoted}]]}}"
      filter = with_policy(filter_json("allow", [], table), [name], [waiver_json(name, 7, name)])
      _ = put_and_scan(ann, path, filter)
      [_, row] = cells(ann.get("{path}/violations.csv")) else panic("there should be one row")
      expect row.map(cell => csv.unescape_formula(cell)) == [name, name, "7", "no", "default", name]
      expect not row.any(cell => cell.starts_with("="))
    }
  })
}

test "a replaced scan is refused first, then a pending one, and then a filter with no policy" {
  route = each(routes)
  scenarios.run(main.main, () => {
    ann = sign_up("ann").client
    path = "{create_team(ann)}/filters/ci"
    expect ann.get("{path}/{route}").status() == 404
    first_scan = put_and_scan(ann, path, blocking_execve(example_json())).text_at("scan")
    expect is_conflict(ann.get("{path}/{route}?scan="), "scan_replaced")

    set_disk_fault(:slow(2s))  // This holds up each report.
    for filter in [blocking_execve(example_json()), example_json()] {
      _ = ann.put(path, filter)
      expect is_conflict(ann.get("{path}/{route}?scan={first_scan}"), "scan_replaced")
      expect is_conflict(ann.get("{path}/{route}"), "scan_pending")
    }

    _ = scenes.scanned(ann, path)
    expect is_conflict(ann.get("{path}/{route}?scan={first_scan}"), "scan_replaced")
    expect is_conflict(ann.get("{path}/{route}"), "no_policy")
  })
}

test "the team's key gets in, and an outsider can't tell whether there's a policy" {
  (route, has_policy) = (each(routes), each(true, false))
  scenarios.run(main.main, () => {
    (ann, bo) = (sign_up("ann").client, sign_up("bo").client)
    team = create_team(ann)
    (own, foreign) = (create_key(ann, team).client, create_key(bo, create_team(bo)).client)
    path = "{team}/filters/ci"
    _ = put_and_scan(
      own,
      path,
      if has_policy { blocking_execve(example_json()) } else { example_json() },
    )
    expect own.get("{path}/{route}").status() == if has_policy { 200 } else { 409 }
    for outsider in [bo, foreign] {
      reply = outsider.get("{path}/{route}")
      expect reply.status() == 404
      expect reply.body == outsider.get("{team}/filters/none/{route}").body
    }
  })
}
