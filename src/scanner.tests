import server/scenarios { becomes_true, set_disk_fault, stored_rows, wait }
import ./main
import ./samples { example_json, filter_json, rule_json, submission }
import ./scenes { Name, Person, create_team, gap_count, post_rename, scanned, sign_up }

with scenarios

// This filter has two gaps: execve with the bit set, and execve on i386.
fn leaky() -> Text { filter_json("allow", [rule_json("x86_64", 59, 59, "deny")]) }

fn tight() -> Text { filter_json("deny", []) }

test "a submitted filter is scanned in the background, and again once it's fixed" {
  scenarios.run(main.main, () => {
    ann = sign_up("ann").client
    path = "{create_team(ann)}/filters/ci"
    expect ann.put(path, leaky()).text_at("status") == "pending"
    expect scanned(ann, path).json_at("result")
      == `{"gaps":2,"max_number":101,"calls":{"allowed":407,"denied":1,"trapped":0}}`

    fixed = ann.put(path, tight())
    expect fixed.text_at("status") == "pending" and not fixed.contains("result")
    expect gap_count(scanned(ann, path)) == 0
  })
}

test "when submissions race, the report is that of the one that's kept" {
  scenarios.run(main.main, () => {
    ann = sign_up("ann").client
    path = "{create_team(ann)}/filters/ci"
    bodies = [leaky(), tight(), leaky(), tight()]
    replies = simulate(only: [], () => {
      sent = tasks.map(bodies, body => ann.put(path, body))
      wait(1s)
      sent
    })

    kept = scanned(ann, path)
    winner = replies.find_where(reply => reply.text_at("scan") == kept.text_at("scan")) else -1
    expect gap_count(kept) == [2, 0, 2, 0][winner]
  })
}

test "a report that comes after its filter was replaced or deleted is dropped" {
  var state = State {}, tx = saved_state.fake_tx("", Moment.epoch())
  state.filters.put(("red", "ci"), Private("red", submission("new", "deny")))

  before = state.filters.all().to_list()
  for job in [ScanJob { team: "red", scan_id: "old" }, ScanJob { team: "blue", scan_id: "new" }] {
    save(edit state, edit tx, job, Scanned(submission(job.scan_id, "deny")))
  }

  expect state.filters.all().to_list() == before
}

test "a job that comes back with no report, or with another filter's, is tried again" {
  var state = State {}, tx = saved_state.fake_tx("", Moment.epoch())
  state.filters.put(("red", "ci"), Private("red", submission("1", "deny")))
  job = ScanJob { team: "red", scan_id: "1" }
  for outcome in [none, some(Scanned(submission("1", "allow")))] {
    expect save(edit state, edit tx, job, outcome) fails error.Error { status: 503, .. }
    expect access.awaiting_scan(state, "red", "1") == ("ci", submission("1", "deny"))
  }

  save(edit state, edit tx, job, Scanned(submission("1", "deny")))
  expect access.awaiting_scan(state, "red", "1") is none
}

test "a report is saved under the name that its filter has by then" {
  var state = State {}, tx = saved_state.fake_tx("", Moment.epoch())
  (moved, newcomer) = (submission("1", "deny"), submission("2", "deny"))
  state.filters.put(("red", "plugins"), Private("red", moved))
  state.filters.put(("red", "ci"), Private("red", newcomer))

  // This is how earlier releases saved a job.
  job = json.decode<ScanJob>(`{"team":"red","name":"ci","scan_id":"1"}`)
  save(edit state, edit tx, job, Scanned(moved))
  expect state.filters.all().to_list() == [
    (("red", "ci"), Private("red", newcomer)),
    (("red", "plugins"), Private("red", Scanned(moved).submission)),
  ]
}

test "whatever fails, a filter that was accepted gets scanned" {
  scenarios.run(main.main, () => {
    ann = sign_up("ann").client
    filters = "{create_team(ann)}/filters"
    replies = simulate(() => {
      sent = tasks.map_index(2, i => ann.put("{filters}/{i}", leaky()))
      wait(1s)
      sent
    })

    for i, reply in replies {
      if reply.end is :status(202) or ann.get("{filters}/{i}").status() == 200 {
        expect gap_count(scanned(ann, "{filters}/{i}")) == 2
      }
    }
  })
}

test "whatever fails, filters that share a job all get scanned" {
  scenarios.run(main.main, settings: ["MAX_FILTERS=4"], () => {
    ann = sign_up("ann").client
    filters = "{create_team(ann)}/filters"

    // The first four make a backlog, and the rest are sent before any of those jobs has ended.
    set_disk_fault(:slow(1s))
    replies = simulate(() => {
      sent = tasks.map_index(7, i => {
        _ = tasks.sleep(if i < 4 { 0s } else { 1500ms })
        ann.put("{filters}/{max(i - 3, 0)}", leaky())
      })

      wait(10s)
      sent
    })

    for i, reply in replies {
      path = "{filters}/{max(i - 3, 0)}"
      if reply.end is :status(202) or ann.get(path).status() == 200 {
        expect gap_count(scanned(ann, path)) == 2
      }
    }
  })
}

// A `put` is sent 32 times, eight at once, which is faster than a team's scans can be saved.
type Burst =
  | put(by: Person, name: Name)
  | put_and_delete(by: Person, name: Name)
  | rename(by: Person, from: Name, to: Name)
  | replace_team(by: Person)

type Bursts = List<Burst> where 1 <= it.size <= 4

test "however fast filters come and go, their jobs don't pile up, and those that stay are scanned" (
  bursts: Bursts,
) {
  set_time_limit(5m)
  scenarios.run(main.main, settings: ["MAX_FILTERS=4"], () => {
    people = Person.all.map(person => sign_up(person.name))
    var teams = people.map(person => create_team(person.client))
    set_disk_fault(:slow(200ms))
    for burst in bursts {
      match burst {
        :put(by, name) | :put_and_delete(by, name) => {
          (client, path) = (people[Int(by)].client, "{teams[Int(by)]}/filters/{name}")
          for _ in 0..4 {
            tasks.each_index(8, _ => expect client.put(path, example_json()).status() == 202)

            // That's the server's places, the requests that were under way, and one for each team.
            expect stored_rows("kit_jobs").size <= 4 + 8 + 2
          }

          if burst is :put_and_delete(_, _) { expect client.delete(path).status() == 204 }
        }
        :rename(by, from, to) =>
          _ = post_rename(people[Int(by)].client, "{teams[Int(by)]}/filters/{from}", to.name)
        :replace_team(by) => {
          (person, team) = (people[Int(by)], teams[Int(by)])
          expect person.client.delete("{team}/members/{person.id}").status() == 204
          expect not stored_rows().any(row => row.value.contains(team.trim_prefix("/teams/")))
          teams[Int(by)] = create_team(person.client)
        }
      }
    }

    expect becomes_true(1m, () => stored_rows("kit_jobs").is_empty())
    wait(200ms)  // A change is on the disk before its sync ends, and a GET only sees it after.
    for by, person in people {
      expect not person.client.get("{teams[by]}/filters").contains("pending")
    }
  })
}

test "a team has one shared job, which passes on to its oldest pending filter" {
  var state = State {}, tx = saved_state.fake_tx("", Moment.epoch())
  for (name, age) in [("a", 1), ("b", 2), ("c", 3)] {
    waiting = Submission { ..submission(name, "deny"), submitted_at: Moment.epoch() - 1s * age }
    state.filters.put(("red", name), Private("red", waiting))
    Scheduler { has_backlog: true }.schedule(edit tx, "red", name)
  }

  for scan_id in ["a", "c", "b"] {
    expect ScanJobs {}.count_for(tx, shared_job_owner("red")) == 1
    job = ScanJobs {}.first_for(tx, shared_job_owner("red")) else panic("it was counted")
    expect job.value == ScanJob { team: "red", scan_id, is_shared: true }

    (_, waiting) = access.awaiting_scan(state, "red", scan_id) else panic("it's pending")
    ScanJobs {}.cancel(edit tx, job)
    save(edit state, edit tx, job.value, Scanned(waiting))
  }

  expect ScanJobs {}.count_for(tx, shared_job_owner("red")) == 0
}

test "a shared job is saved as earlier builds saved it" {
  saved = `{"team":"red","scan_id":"1","is_chained":true}`
  job = ScanJob { team: "red", scan_id: "1", is_shared: true }
  expect json.decode<ScanJob>(saved) == job and json.encode(job) == saved
  expect shared_job_owner("red") == "red/chain"
}

test "a team can have 500 scans waiting, and that doesn't hold back another team's" {
  scheduler = Scheduler { has_backlog: false }
  var tx = saved_state.fake_tx("ann", Moment.epoch())
  for i in 0..500 { scheduler.schedule(edit tx, "red", "{i}") }

  expect scheduler.schedule(edit tx, "red", "500") fails error.Error { status: 429, .. }
  scheduler.schedule(edit tx, "blue", "501")
}

fn work_slowly(_job: ScanJob) -> Scanned? {
  _ = tasks.sleep(1s)
  none
}

test "a free worker takes a newcomer's scan ahead of another team's backlog"
    with Workers = new_workers() {
  began = Clock.monotonic()
  finished = tasks.cancel_when(
    () => tasks.map_index(11, i => {
      _ = tasks.sleep(10ms * i)
      _ = wait_for_worker(ScanJob { team: if i < 10 { "red" } else { "blue" }, scan_id: "{i}" })

      Clock.monotonic() - began
    }),
    () => tasks.each_index(worker_count, _ => work_queue.worker(Workers, work_slowly)),
  )

  // In order of arrival, it would be done after 6 s.
  expect finished[10] < 3s
}
