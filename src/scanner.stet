// Runs scans in the background. server/jobs keeps each one on disk until its report is saved, and
// retries it. server/work_queue, which forgets its jobs at a restart, shares the workers out.
import cores
import error
import json { Json }
import runtime
import sha256
import tasks
import server/http
import server/jobs
import server/private_rows { Private }
import server/saved_state { Tx }
import server/slots
import server/work_queue
import ./access
import ./capacity
import ./scan
import ./state { database, State, Submission }

const worker_count = 2
const max_scans_in_queue = 256

// A replaced submission's job counts until its turn comes, so this is more than a team's filters.
const max_waiting_per_team = 500

// A job finds its filter by the scan's id, since the filter's name can change while it waits.
pub data ScanJob {
  team: Text,
  scan_id: Text,

  // As a chained job ends, it adds another for the team's oldest filter that's still pending. So a
  // team needs only one at a time, however many filters it sends.
  is_chained: Bool = false,
}

pub ScanJob is Json {
  is_saved = true
  removed = ["name"]
}

data ScanJobs {}

ScanJobs is jobs.Queue {
  name = "scans"
  Value = ScanJob
}

// The queue's owner for a team's chained job. The team's id is the owner of its others.
fn chain_of(team: Str) -> Text { "{team}/chain" }

// A submission with its report. The type's claim is what carries that fact through the queues.
pub type Scanned { submission: Submission }
  claim @submission.report is not none and @submission.has_true_report()

fn Scanned.new(submission: Submission) -> Scanned {
  report = Frozen.of(scan.scan(submission.filter))
  Scanned { submission: Submission { ..submission, report } }
}

// A result is none if the filter was replaced or deleted before its scan began.
pub locked port Workers = work_queue.Queue<ScanJob, Scanned?>

pub fn new_workers() -> work_queue.Queue<ScanJob, Scanned?> {
  work_queue.new(2 * max_scans_in_queue)
}

pub fn add_background_work(edit router: http.Router<Text>) {
  // A scan only fails if the server is short of something, so it's never given up.
  options = jobs.Options {
    give_up: :not_ever,
    max_concurrent: max_scans_in_queue,
    max_concurrent_per_owner: worker_count,
    try_timeout: 1h,
  }

  router.background(
    () => ScanJobs {}.run(database, :exact, job => wait_for_worker(job.value), save, options)
  )
  router.background(() => tasks.each_index(worker_count, _ => work_queue.worker(Workers, work)))
}

// While this is true, new jobs have to be chained. Otherwise those of replaced and deleted filters
// could fill the memory, since no limit on filters or entries counts them.
pub fn has_backlog() -> Bool { database.jobs().count(ScanJobs {}) >= capacity.max_filters() }

// Call this in the change that saves the submission, so that a crash can't separate the two.
pub fn schedule(edit tx: Tx, job: ScanJob) {
  claim if succeeds and not job.is_chained { jobs.Queue.add(owner: job.team) called }
  claim if succeeds and job.is_chained {
    jobs.Queue.add(owner: chain_of(job.team)) called
      or any jobs.Queue.count_for(owner: counted) returned count {
        counted == chain_of(job.team) and count > 0
      }
  }

  if ScanJobs {}.count_for(tx, job.team) >= max_waiting_per_team {
    fail error.new(429, "the team has too many scans waiting", code: "too_many_scans")
  }

  if not job.is_chained {
    ScanJobs {}.add(edit tx, job.team, job)
  } else if ScanJobs {}.count_for(tx, chain_of(job.team)) <= 0 {
    ScanJobs {}.add(edit tx, chain_of(job.team), job)
  }
}

pub fn cancel_jobs(edit tx: Tx, team: Str) {
  ScanJobs {}.remove_for(edit tx, team)
  ScanJobs {}.remove_for(edit tx, chain_of(team))
}

fn wait_for_worker(job: ScanJob) -> Scanned? {
  // The queue takes turns by the task's tenant, which only a request has by itself. 0 means none.
  hash = sha256.sha256(job.team).be32(0) else panic("a hash has 32 bytes")
  runtime.set_tenant(Int(hash) + 1)
  work_queue.call(Workers, job)
}

fn work(job: ScanJob) -> Scanned? {
  (_, submission) = try access.awaiting_scan(database.state(), job.team, job.scan_id)
  size = submission.filter.entry_count()
  scanned = slots.run_when_free_by_size(
    "scans",
    size,
    capacity.max_entries_being_scanned(),
    forever,
    () => {
      cores.compute(() => Scanned(submission)) else fail error.unavailable("the scan was stopped")
    },
  )

  scanned else fail error.unavailable("the scan was stopped while it waited for room")
}

fn save(edit state: State, edit tx: Tx, job: ScanJob, outcome: Scanned?) {
  // The job ends when this succeeds, and by then its filter has a report or has gone.
  claim if succeeds {
    every name: Text {
      if state.stored(job.team, name) is some(latest) { not latest.awaits(job.scan_id) }
    }
  }

  // A chain goes on until the team has no pending filter.
  claim if succeeds and job.is_chained {
    jobs.Queue.add(owner: chain_of(job.team)) called or state.is_all_scanned(job.team)
  }

  save_report(edit state, job, outcome)
  if job.is_chained and access.oldest_pending_scan(state, job.team) is some(scan_id) {
    ScanJobs {}.add(edit tx, chain_of(job.team), ScanJob { ..job, scan_id })
  }
}

fn save_report(edit state: State, job: ScanJob, outcome: Scanned?) {
  claim if (old state).has_true_reports() { state.has_true_reports() }

  // The filter may have been replaced while it was being scanned.
  (name, waiting) = access.awaiting_scan(state, job.team, job.scan_id) else return
  if outcome is some(scanned) and waiting == Submission { ..scanned.submission, report: none } {
    state.filters.put((job.team, name), Private(job.team, scanned.submission))
  } else {
    // This keeps the job, which is tried again.
    fail error.unavailable("the scan wasn't of the filter that's waiting")
  }
}
