import tasks
import server/scenarios {
  Reply, TestClient, anonymous, kill, set_disk_fault, start, stored_rows, wait,
}
import ./main
import ./samples { example_json, example_with_policy }
import ./scenes {
  create_key, create_team, gap_count, outcome, post_rename, put_and_scan, scanned, sign_up,
  snapshot,
}

with scenarios

fn names(client: TestClient, filters: Str) -> List<Text> {
  listed = client.get(filters)
  List.filled_by(Size(listed.int_at("filters.size")), i => listed.text_at("filters.{i}.name"))
}

test "a renamed filter differs only in its name, and its old name is free" {
  scenarios.run(main.main, () => {
    ann = sign_up("ann").client
    filters = "{create_team(ann)}/filters"
    (sandbox, plugins) = ("{filters}/sandbox", "{filters}/plugins")
    first = put_and_scan(ann, sandbox, example_with_policy())
    expect outcome(first) == (2, "fail", 1, 1, "[]")
    scan_id = first.text_at("scan")
    before = snapshot(ann, sandbox)
    expect before.all(((status, _)) => status == 200)

    summary = first.body.replace(`"name":"sandbox"`, `"name":"plugins"`)
    after = [(200, summary)] + before[1..]
    renamed = post_rename(ann, sandbox, "plugins")
    expect renamed.status() == 200 and renamed.body == summary

    for _ in 0..2 {
      expect snapshot(ann, plugins) == after
      for sheet in ["gaps.csv", "violations.csv"] {
        expect ann.get("{plugins}/{sheet}")
          .header("content-disposition")
          .contains("\"plugins-{sheet}\"")
      }

      expect names(ann, filters) == ["plugins"]
      expect scenes.paths_about(sandbox, scan_id).all(path => ann.get(path).status() == 404)
      kill()
      start([])
    }

    second = put_and_scan(ann, sandbox, example_json())
    expect second.text_at("scan") != scan_id
    expect gap_count(second) == 2 and not second.contains("verdict")
    expect snapshot(ann, plugins) == after
    expect ann.delete(sandbox).status() == 204
    expect snapshot(ann, plugins) == after
  })
}

test "only another of the team's filters takes a name, and a missing filter gets 404" {
  scenarios.run(main.main, () => {
    (ann, bo) = (sign_up("ann").client, sign_up("bo").client)
    (filters, others) = ("{create_team(ann)}/filters", "{create_team(bo)}/filters")
    summary = put_and_scan(ann, "{filters}/a", example_json()).body
    _ = put_and_scan(ann, "{filters}/b", example_with_policy())
    bos = put_and_scan(bo, "{others}/B", example_with_policy()).body
    before = stored_rows("filters")

    taken = post_rename(ann, "{filters}/a", "b")
    expect taken.status() == 409 and taken.text_at("error") == "name_taken"
    same = post_rename(ann, "{filters}/a", "a")
    expect same.status() == 200 and same.body == summary
    for name in ["b", "c", "d"] { expect post_rename(ann, "{filters}/c", name).status() == 404 }
    expect stored_rows("filters") == before

    expect post_rename(ann, "{filters}/a", "B").status() == 200
    expect names(ann, filters) == ["B", "b"] and bo.get("{others}/B").body == bos
  })
}

test "a new name is plain text, and a bad one is refused with its field" {
  scenarios.run(main.main, () => {
    ann = sign_up("ann").client
    filters = "{create_team(ann)}/filters"
    var path = "{filters}/a"
    scan_id = put_and_scan(ann, path, example_json()).text_at("scan")
    before = stored_rows("filters")

    bad_names = ["", "x/y", ".", "..", "x\ty", "x".repeat(101), "..;a", `a\.`]
    bodies = bad_names.map(name => json.object().put("name", name).finish())
    for body in bodies + [`{}`, `{"name": null}`, `{"name": 1}`] {
      reply = ann.post("{path}/rename", body)
      expect reply.status() == 400 and reply.text_at("field") == "name"
    }

    expect stored_rows("filters") == before
    good_names: List<(Text, Text)> = [
      ("build é", "build%20%C3%A9"),
      ("%2F", "%252F"),
      ("é".repeat(100), "%C3%A9".repeat(100)),
    ]
    for (name, escaped) in good_names {
      expect post_rename(ann, path, name).status() == 200
      path = "{filters}/{escaped}"
      found = ann.get(path)
      expect found.text_at("name") == name and found.text_at("scan") == scan_id
    }
  })
}

// Returns each ASCII character and some others, by itself and beside dots, and every text of up to
// four of the characters that the router treats specially.
fn odd_names() -> List<Text> {
  signs =
    List.filled_by(128, i => "{Char(u8(i))}") + ["\u{85}", "\u{2028}", "\u{feff}", "%2e", "😀"]
  var all = signs.flat_map(sign => ["{sign}", "..{sign}a", "a{sign}."])
  var short: List<Text> = [""]
  for _ in 0..4 {
    short = short.flat_map(start => [".", `\`, ";", "a"].map(sign => "{start}{sign}"))
    all.extend(short)
  }

  all + ["😀".repeat(100), "😀".repeat(101)]
}

test "a rename accepts just the names that PUT does, and the filter is then found there" {
  set_time_limit(2m)
  scenarios.run(main.main, () => {
    ann = sign_up("ann").client
    (filters, spare) = ("{create_team(ann)}/filters", "{create_team(ann)}/filters")
    var path = "{filters}/ci"
    _ = put_and_scan(ann, path, example_json())
    for name in odd_names() {
      escaped = name.percent_encode()
      is_accepted = ann.put("{spare}/{escaped}", example_json()).status() == 202
      _ = ann.delete("{spare}/{escaped}")
      expect post_rename(ann, path, name).status() == if is_accepted { 200 } else { 400 }
      if is_accepted { path = "{filters}/{escaped}" }
    }

    expect ann.get(path).status() == 200
  })
}

test "a team at its quota can rename a filter, on a server that's above its capacity" {
  scenarios.run(main.main, () => {
    ann = sign_up("ann").client
    filters = "{create_team(ann)}/filters"
    for i in 0..100 {
      expect gap_count(put_and_scan(ann, "{filters}/{i}", example_json())) == 2
    }

    start(["MAX_ENTRIES=10"])
    expect post_rename(ann, "{filters}/7", "free").status() == 200
    listed = names(ann, filters)
    expect listed.size == 100 and listed.has("free") and not listed.has("7")
  })
}

test "only the team's own members and keys can rename its filters" {
  scenarios.run(main.main, () => {
    (ann, bo) = (sign_up("ann").client, sign_up("bo").client)
    team = create_team(ann)
    filters = "{team}/filters"
    for name in ["a", "b"] { _ = put_and_scan(ann, "{filters}/{name}", example_json()) }
    before = stored_rows("filters")

    for outsider in [bo, create_key(bo, create_team(bo)).client, anonymous()] {
      refusal = outsider.delete("{filters}/a")
      expect refusal.status() == if outsider == anonymous() { 401 } else { 404 }
      for (name, new_name) in [("a", "b"), ("a", "z"), ("c", "z"), ("a", "a"), ("a", "x/y")] {
        reply = post_rename(outsider, "{filters}/{name}", new_name)
        expect reply.status() == refusal.status() and reply.body == refusal.body
      }
    }

    expect stored_rows("filters") == before
    expect post_rename(create_key(ann, team).client, "{filters}/a", "z").status() == 200
    expect names(ann, filters) == ["b", "z"]
  })
}

test "a filter that's renamed while it's pending gets its own scan, even after a crash" {
  scenarios.run(main.main, () => {
    ann = sign_up("ann").client
    filters = "{create_team(ann)}/filters"

    // Each step is sent while the one before it is being saved, so they're all ahead of the report.
    set_disk_fault(:slow(2s))
    replies = tasks.map_index(3, i => {
      _ = tasks.sleep(100ms * i)
      match i {
        0 => ann.put("{filters}/old", example_with_policy())
        1 => post_rename(ann, "{filters}/old", "new")
        else => ann.put("{filters}/old", example_json("trap"))
      }
    })

    expect replies[1].status() == 200 and replies[1].text_at("status") == "pending"
    set_disk_fault(:ok)
    if each(false, true) {
      kill()
      start([])
    }

    (renamed, newcomer) = (scanned(ann, "{filters}/new"), scanned(ann, "{filters}/old"))
    expect renamed.text_at("scan") == replies[0].text_at("scan")
    expect outcome(renamed) == (2, "fail", 1, 1, "[]")
    expect newcomer.text_at("scan") == replies[2].text_at("scan")
    expect gap_count(newcomer) == 0 and not newcomer.contains("verdict")
  })
}

test "when renames race for one name or one filter, only one of them wins" {
  scenarios.run(main.main, () => {
    ann = sign_up("ann").client
    filters = "{create_team(ann)}/filters"
    scans = ["a", "b"].map(name => ann.put("{filters}/{name}", example_json()).text_at("scan"))
    moves = [("a", "y"), ("b", "y"), ("a", "z")]
    statuses = simulate(only: [], () => {
      tasks.map(moves, ((from, to)) => post_rename(ann, "{filters}/{from}", to).status())
    })

    // These are the names that `a` and `b` end up with, in each order of the three.
    ends = match statuses {
      [200, 409, 404] => ["y", "b"]
      [409, 200, 200] | [404, 200, 200] => ["z", "y"]
      else => panic("no order gives {statuses}")
    }

    expect names(ann, filters).size == 2
    expect ends.map(name => scanned(ann, "{filters}/{name}").text_at("scan")) == scans
  })
}

test "whatever fails during a rename, the filter has just one name, and gets scanned" {
  scenarios.run(main.main, () => {
    ann = sign_up("ann").client
    filters = "{create_team(ann)}/filters"
    (sent, renamed) = simulate(() => {
      sent = ann.put("{filters}/old", example_json())
      renamed = post_rename(ann, "{filters}/old", "new")
      wait(1s)
      (sent, renamed)
    })

    listed = names(ann, filters)
    expect listed.size == 1 or (listed.is_empty() and sent.end is not :status(202))
    if renamed.end is :status(200) { expect listed == ["new"] }
    if renamed.end is :status(400..=499) { expect not listed.has("new") }
    for name in listed { expect gap_count(scanned(ann, "{filters}/{name}")) == 2 }
  })
}
