// Runs scans in the background. server/jobs keeps each one on disk until its report is saved, and
// retries it. server/work_queue, which forgets its jobs at a restart, shares the workers out.
import cores
import error
import json { Json }
import runtime
import sha256
import tasks
import server/http
import server/jobs
import server/private_rows { Private }
import server/saved_state { Tx }
import server/slots
import server/work_queue
import ./access
import ./capacity
import ./scan
import ./state { database, State, Submission }

const worker_count = 2
const max_scans_in_queue = 256

// A replaced submission's job counts until its turn comes, so this is more than a team's filters.
const max_waiting_per_team = 500

// A job finds its filter by the scan's id, since the filter's name can change while it waits.
// `Scheduler` says when a job is shared.
pub data ScanJob { team: Text, scan_id: Text, is_shared: Bool = false }

// Jobs that earlier builds saved may still be waiting. The first of those had the filter's `name`,
// and later ones called a shared job "chained".
pub ScanJob is Json {
  is_saved = true
  removed = ["name"]
  is_shared as "is_chained"
}

data ScanJobs {}

ScanJobs is jobs.Queue {
  name = "scans"
  Value = ScanJob
}

// The queue's owner for a team's shared job. The team's id is the owner of its others. This text is
// saved with the job, so it keeps the old word too.
fn shared_job_owner(team: Str) -> Text { "{team}/chain" }

// A submission with its report. The type's claim is what carries that fact through the queues.
pub type Scanned { submission: Submission }
  claim @submission.report is not none and @submission.has_true_report()

fn Scanned.new(submission: Submission) -> Scanned {
  report = Frozen.of(scan.scan(submission.filter))
  Scanned { submission: Submission { ..submission, report } }
}

// A result is none if the filter was replaced or deleted before its scan began.
pub locked port Workers = work_queue.Queue<ScanJob, Scanned?>

pub fn new_workers() -> work_queue.Queue<ScanJob, Scanned?> {
  work_queue.new(2 * max_scans_in_queue)
}

pub fn add_background_work(edit router: http.Router<Text>) {
  // A scan only fails if the server is short of something, so it's never given up.
  options = jobs.Options {
    give_up: :not_ever,
    max_concurrent: max_scans_in_queue,
    max_concurrent_per_owner: worker_count,
    try_timeout: 1h,
  }

  router.background(
    () => ScanJobs {}.run(database, :exact, job => wait_for_worker(job.value), save, options)
  )
  router.background(() => tasks.each_index(worker_count, _ => work_queue.worker(Workers, work)))
}

// Decides whether a scan gets a job of its own. It does, unless the server has a backlog of as many
// jobs as it has places for filters. Past that, the jobs of replaced and deleted filters could fill
// the memory, since no limit counts them. So a team's new scans then share one job, which `save`
// passes on to the team's oldest pending filter until there are none.
pub type Scheduler { has_backlog: Bool }

// Make one just before the change that uses it, since a change can't count all teams' jobs.
pub fn Scheduler.new() -> Scheduler {
  Scheduler { has_backlog: database.jobs().count(ScanJobs {}) >= capacity.max_filters() }
}

// Call this in the change that saves the submission, so that a crash can't separate the two.
pub fn Scheduler.schedule(self, edit tx: Tx, team: Str, scan_id: Str) {
  claim if succeeds and not @has_backlog { jobs.Queue.add(owner: team) called }
  claim if succeeds and @has_backlog {
    jobs.Queue.add(owner: shared_job_owner(team)) called
      or any jobs.Queue.count_for(owner: counted) returned count {
        counted == shared_job_owner(team) and count > 0
      }
  }

  if ScanJobs {}.count_for(tx, team) >= max_waiting_per_team {
    fail error.new(429, "the team has too many scans waiting", code: "too_many_scans")
  }

  if not @has_backlog {
    ScanJobs {}.add(edit tx, team, ScanJob { team, scan_id })
  } else if ScanJobs {}.count_for(tx, shared_job_owner(team)) <= 0 {
    add_shared_job(edit tx, team, scan_id)
  }
}

fn add_shared_job(edit tx: Tx, team: Str, scan_id: Str) {
  ScanJobs {}.add(edit tx, shared_job_owner(team), ScanJob { team, scan_id, is_shared: true })
}

pub fn cancel_jobs(edit tx: Tx, team: Str) {
  ScanJobs {}.remove_for(edit tx, team)
  ScanJobs {}.remove_for(edit tx, shared_job_owner(team))
}

fn wait_for_worker(job: ScanJob) -> Scanned? {
  // The queue takes turns by the task's tenant, which only a request has by itself. 0 means none.
  hash = sha256.sha256(job.team).be32(0) else panic("a hash has 32 bytes")
  runtime.set_tenant(Int(hash) + 1)
  work_queue.call(Workers, job)
}

fn work(job: ScanJob) -> Scanned? {
  (_, submission) = try access.awaiting_scan(database.state(), job.team, job.scan_id)
  size = submission.filter.entry_count()
  scanned = slots.run_when_free_by_size(
    "scans",
    size,
    capacity.max_entries_being_scanned(),
    forever,
    () => {
      cores.compute(() => Scanned(submission)) else fail error.unavailable("the scan was stopped")
    },
  )

  scanned else fail error.unavailable("the scan was stopped while it waited for room")
}

fn save(edit state: State, edit tx: Tx, job: ScanJob, outcome: Scanned?) {
  // The job ends when this succeeds, and by then its filter has a report or has gone.
  claim if succeeds {
    every name: Text {
      if state.stored(job.team, name) is some(latest) { not latest.awaits(job.scan_id) }
    }
  }

  // A shared job goes on until the team has no pending filter.
  claim if succeeds and job.is_shared {
    jobs.Queue.add(owner: shared_job_owner(job.team)) called or state.is_all_scanned(job.team)
  }

  save_report(edit state, job, outcome)
  if job.is_shared and access.oldest_pending_scan(state, job.team) is some(scan_id) {
    add_shared_job(edit tx, job.team, scan_id)
  }
}

fn save_report(edit state: State, job: ScanJob, outcome: Scanned?) {
  claim if (old state).has_true_reports() { state.has_true_reports() }

  // The filter may have been replaced while it was being scanned.
  (name, waiting) = access.awaiting_scan(state, job.team, job.scan_id) else return
  if outcome is some(scanned) and waiting == Submission { ..scanned.submission, report: none } {
    state.filters.put((job.team, name), Private(job.team, scanned.submission))
  } else {
    // This keeps the job, which is tried again.
    fail error.unavailable("the scan wasn't of the filter that's waiting")
  }
}
