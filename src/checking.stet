// Runs a log against a schema in the background, and stores the report.
//
// A run waits as a saved job, which outlasts a restart and is tried again if it fails. Each try
// hands the work to one of a fixed number of workers, which the teams take turns at.
import error
import gzip
import runtime
import system
import tasks
import server/attachments
import server/http
import server/jobs
import server/private_rows { Private }
import server/rules
import server/saved_state { Tx }
import server/work_queue
import ./access { Viewer, Work }
import ./mailing
import ./report
import ./state { database, Findings, max_runs_per_log, max_runs_per_team, Run, RunId, State }
import ./stored_files

const worker_count = 4
const workers_per_team = 2  // So one team's backlog leaves workers free for the others.
const max_tries_at_once = 256

type Outcome = found(Findings) | over_quota | server_error | not_wanted

pub locked port Workers = work_queue.Queue<RunId, Outcome>

pub fn new_workers() -> work_queue.Queue<RunId, Outcome> { work_queue.new(max_tries_at_once * 2) }

data Checks {}

Checks is jobs.Queue {
  name = "checks"
  Value = RunId
}

pub fn add_background_work(edit router: http.Router<Text>) {
  options = jobs.Options {
    max_concurrent: max_tries_at_once,
    max_concurrent_per_owner: workers_per_team,
    try_timeout: 24h,  // That includes the wait for a worker.
    give_up: :after(6h),
  }

  router.background(() => Checks {}.run(database, :exact, try_run, save_outcome, options))
  router.background(
    () => tasks.each_index(worker_count, _ => work_queue.worker(Workers, write_report))
  )
}

// Fails unless the viewer's team has this version of its schema, and both the team and the log are
// under their limits on runs. `log` is none if it has yet to be uploaded.
pub fn require_can_start(state: State, viewer: Viewer, log: Str?, schema_version: Int) {
  if not state.schemas.has((viewer.team(), schema_version)) {
    fail error.not_found("the team has no such schema version")
  }

  if state.runs.count_under(viewer.team()) >= max_runs_per_team {
    fail error.conflict("the team has too many reports, so delete some logs", code: "too_many_runs")
  }

  if log is some(id) and state.runs.count_under((viewer.team(), id)) >= max_runs_per_log {
    fail error.conflict("the log has too many reports, so upload it again", code: "too_many_runs")
  }
}

// Saves a run along with the job that will carry it out, and returns the run's id.
pub fn start_run(
  edit state: State,
  edit tx: Tx,
  viewer: Viewer,
  log: Str,
  schema_version: Int,
) -> Text {
  require_can_start(state, viewer, log, schema_version)
  id = RunId { team: viewer.team(), log, run: tx.new_id() }
  run = Run { schema_version, engineer: tx.user_id, requested_at: tx.now }
  state.runs.insert(id.key(), Private(id.team, run))
  Checks {}.add(edit tx, id.team, id)
  id.run
}

fn try_run(job: jobs.Job<RunId>) -> Outcome {
  // The queue knows a tenant by a number other than 0. An id ends with random hex digits.
  number = job.value.team.last_bytes(8).parse_digits(16) else panic("a team's id is in hex")
  runtime.set_tenant(Int(number) + 1)
  work_queue.call(Workers, job.value) catch e {
    // Only the team can free its quota, so the run fails at once and its engineer is told.
    if e.server_kind() is :over_quota { return :over_quota }

    // Waiting for room on the disk or in memory doesn't count toward giving up. Each wait is as
    // long as the job is old, up to the queue's longest.
    if e.cause is :full | :no_memory {
      Log.line("a run is waiting for room: {e}")
      fail jobs.again_in(max(Clock.now() - job.added_at, 1s))
    }

    if not job.is_last_try { fail e }
    Log.line("gave up on a run: {e}")
    :server_error
  }
}

// This is safe to repeat, since it makes the same report each time.
fn write_report(id: RunId) -> Outcome {
  work = access.work_for(database.state(), id) else return :not_wanted
  var source = ReportSource(work)
  attachments.create(
    rules.no_caller(),
    "{id.team}/reports",  // They have a quota of their own, so that logs can't crowd them out.
    database.upload_folder(),
    system.no_limit,
    () => source.next(),
    database,
    (state, _, file) => access.update_run(edit state, id, run => {
      if not run.is_finished() { run.stage = :written(file) }
    }),
  )

  :found(Findings { summary: source.writer.summary(), text_bytes: source.text_bytes })
}

fn save_outcome(edit state: State, edit tx: Tx, id: RunId, outcome: Outcome) {
  access.update_run(edit state, id, run => {
    if run.is_finished() { panic("a run's job ends in the change that finishes it") }
    run.stage = match (outcome, run.stage) {
      (:found(findings), :written(file)) => :done(file, findings)
      (:over_quota, _) => :failed(:no_room)
      (:server_error, _) => :failed(:server_error)
      (:found(_) | :not_wanted, _) => panic("a run that's still there has had its report written")
    }
  })

  mailing.queue_mail(edit tx, id)
}

// Reads a stored log a chunk at a time, and gives out its report, compressed with gzip.
unique type ReportSource {
  log: stored_files.Reader,
  heading: Text,
  writer: report.Writer,
  compressor: gzip.Compressor,
  text_bytes: Int = 0,
  is_finished: Bool = false,
}

fn ReportSource.new(work: Work) -> ReportSource {
  ReportSource {
    log: stored_files.Reader(work.log.file),
    heading: report.heading(work.log.name, work.run.schema_version),
    writer: report.Writer(work.schema),
    compressor: gzip.Compressor.new(:gzip),
  }
}

fn ReportSource.next(edit self) -> List<u8>? {
  if @is_finished { return none }
  var packed = List<u8>()
  while packed.is_empty() and not @is_finished {
    // Requests share this core.
    if not tasks.yield_now() { fail error.unavailable("the check was canceled") }
    text = @next_text()
    @text_bytes += text.size
    @compressor.write(text, edit packed)
  }

  if @is_finished { @compressor.finish(edit packed) }
  packed
}

fn ReportSource.next_text(edit self) -> Text {
  if not @heading.is_empty() { return replace(edit @heading, "") }
  if @log.next() is some(chunk) { return @writer.add(chunk) }
  @is_finished = true
  @writer.finish()
}
