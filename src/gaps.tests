import csv
import json
import server/scenarios { Reply, kill, set_disk_fault, start, wait }
import ./main
import ./samples { filter_json, rule_json }
import ./scenes { cells, create_team, gap_count, post_rename, put_and_scan, rows, scanned, sign_up }

with scenarios

const header = "routine,allowed_token,allowed_number,allowed_alternate_abi,allowed_by,denied_token,denied_number,denied_alternate_abi,denied_by"

test "a team downloads the gaps, fixes them, and scans again" {
  scenarios.run(main.main, () => {
    ann = sign_up("ann").client
    path = "{create_team(ann)}/filters/ci"
    rules = [rule_json("i386", 0, 20, "allow"), rule_json("x86_64", 59, 59, "deny")]
    first_scan = put_and_scan(ann, path, filter_json("allow", rules)).text_at("scan")

    sheet = ann.get("{path}/gaps.csv?scan={first_scan}")
    expect sheet.header("content-type") == "text/csv; charset=utf-8"
    expect rows(sheet) == [
      header,
      "execve,x86_64,1073741883,yes,default,x86_64,59,no,rules[1]",
      "execve,i386,11,no,rules[0],x86_64,59,no,rules[1]",
    ]

    fixes = [
      rule_json("x86_64", 1_073_741_883, 1_073_741_883, "deny"),
      rule_json("i386", 11, 11, "deny"),
    ]
    _ = put_and_scan(ann, path, filter_json("allow", fixes[..] + rules))
    expect rows(ann.get("{path}/gaps.csv")) == [header]
    expect ann.get("{path}/gaps.csv?scan={each(first_scan, "")}").text_at("error")
      == "scan_replaced"
  })
}

test "the denied call can be one with bit 30 set, or one that the default denies" {
  scenarios.run(main.main, () => {
    ann = sign_up("ann").client
    path = "{create_team(ann)}/filters/ci"
    rules = [
      rule_json("x86_64", 0, 59, "allow"),
      rule_json("x86_64", 1_073_741_824, 1_073_741_824, "deny"),
      rule_json("i386", 26, 26, "allow"),
    ]

    expect gap_count(put_and_scan(ann, path, filter_json("deny", rules))) == 3
    expect rows(ann.get("{path}/gaps.csv")) == [
      header,
      "read,x86_64,0,no,rules[0],x86_64,1073741824,yes,rules[1]",
      "execve,x86_64,59,no,rules[0],x86_64,1073741883,yes,default",
      "ptrace,i386,26,no,rules[2],x86_64,101,no,default",
    ]
  })
}

test "a token or a routine stays in its own cell, whatever is in its name" {
  names = ["a,b", "\"a\"", "a\",\"b", "a\nb", "a\r\n", "\r", " a ", "'a", "=1", "a,@b", "\u{feff}é"]
  scenarios.run(main.main, () => {
    ann = sign_up("ann").client
    path = "{create_team(ann)}/filters/ci"
    for name in names {
      (token, routine) = ("{name}{name}", json.quote(name))
      table = "\{{json.quote(token)}: \{\"alternate_abi\": true, \"routines\": [[7, {routine}]]}}"
      _ = put_and_scan(ann, path, filter_json("allow", [rule_json(token, 7, 7, "deny")], table))
      [_, row] = cells(ann.get("{path}/gaps.csv")) else panic("there should be one gap")
      expect row.map(cell => csv.unescape_formula(cell))
        == [name, token, "1073741831", "yes", "default", token, "7", "no", "rules[0]"]
    }
  })
}

test "there's no sheet while a scan is pending, even if an earlier one is done" {
  scenarios.run(main.main, () => {
    ann = sign_up("ann").client
    path = "{create_team(ann)}/filters/ci"
    _ = put_and_scan(ann, path, filter_json("deny", []))

    set_disk_fault(:slow(2s))  // This holds up the report.
    _ = ann.put(path, filter_json("allow", [rule_json("x86_64", 59, 59, "deny")]))
    reply = ann.get("{path}/gaps.csv")
    expect reply.status() == 409 and reply.text_at("error") == "scan_pending"
  })
}

test "a routine's name can't run as a formula, and a filter's can't break out of its header" {
  scenarios.run(main.main, () => {
    ann = sign_up("ann").client
    path = "{create_team(ann)}/filters/a%22%C3%A9%3Bb"
    table = `{"a": {"alternate_abi": true, "routines": [[0, "=1+1"]]}}`
    _ = put_and_scan(ann, path, filter_json("allow", [rule_json("a", 0, 0, "deny")], table))
    sheet = ann.get("{path}/gaps.csv")
    expect rows(sheet)[1].starts_with("'=1+1,")
    expect not sheet.header("content-disposition").contains("a\"")
  })
}

// Two teams use the same two names.
type Slot = red_ci | red_nightly | blue_ci | blue_nightly
type Name = ci | nightly
type Step = submit(Slot) | delete(Slot) | rename(Slot, Name) | pause | crash
type Steps = List<Step> where it.size <= 10

// Each submission has one gap, in a routine that's named after its step.
fn filter_with_gap_in(routine: Str) -> Text {
  table = "\{\"a\": \{\"alternate_abi\": true, \"routines\": [[0, \"{routine}\"]]}}"
  filter_json("allow", [rule_json("a", 0, 0, "deny")], table)
}

test "a download is always of the latest submission, and there's one in the end" (steps: Steps) {
  set_time_limit(2m)
  scenarios.run(main.main, () => {
    ann = sign_up("ann").client
    (red, blue) = (create_team(ann), create_team(ann))
    paths = [
      "{red}/filters/ci",
      "{red}/filters/nightly",
      "{blue}/filters/ci",
      "{blue}/filters/nightly",
    ]
    var latest: [Text?; 4] = [none, none, none, none]

    set_disk_fault(:slow(200ms))  // Later steps then often find a scan still pending.
    for at, step in steps {
      match step {
        :submit(slot) => {
          expect ann.put(paths[Int(slot)], filter_with_gap_in("step{at}")).status() == 202
          latest[Int(slot)] = "step{at}"
        }
        :delete(slot) => {
          expect ann.delete(paths[Int(slot)]).status()
            == if latest[Int(slot)] is none { 404 } else { 204 }
          latest[Int(slot)] = none
        }
        :rename(slot, name) => {
          (from, to) = (Int(slot), Int(slot) / 2 * 2 + Int(name))
          status = post_rename(ann, paths[from], name.name).status()
          if latest[from] is none {
            expect status == 404
          } else if to != from and latest[to] is not none {
            expect status == 409
          } else {
            expect status == 200
            latest.swap(from, to)
          }
        }
        :pause => wait(2s)
        :crash => {
          kill()
          start([])
        }
      }

      for index, path in paths {
        reply = ann.get("{path}/gaps.csv")
        match latest[index] {
          none => expect reply.status() == 404
          some(_) if reply.status() == 409 => expect reply.text_at("error") == "scan_pending"
          some(routine) => expect routines(reply) == [routine]
        }
      }
    }

    for index, path in paths {
      routine = latest[index] else continue
      _ = scanned(ann, path)
      expect routines(ann.get("{path}/gaps.csv")) == [routine]
    }
  })
}

fn routines(reply: Reply) -> List<Text> { cells(reply)[1..].map(row => row[0]) }
