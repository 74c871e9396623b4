// The routes for runs. A run is one check of a log against one version of the schema.
import error
import json { Json }
import server/attachments
import server/http { Accepted, Reply, Request, Response, SignedIn }
import server/verbs { Verbs }
import ./access
import ./checking
import ./paging { Page }
import ./state { database, Delivery, Run, State }
import ./tally { Summary }
import ./wording

pub fn add_routes(edit router: http.Router<Text>) {
  router.write("POST /teams/:team/logs/:log/runs", run_again)
  router.read("GET /teams/:team/logs/:log/runs", list)
  router.read("GET /teams/:team/logs/:log/runs/:run", show)
  router.stream("GET /teams/:team/logs/:log/runs/:run/report", download)
}

data Rerun is Json { schema: Int }
pub data Started is Json { log: Text, run: Text }

fn run_again(
  caller: SignedIn<Text>,
  request: Request,
  team: Str,
  log: Str,
  wanted: Rerun,
) -> Response {
  database.write(request, caller, (state, tx) => {
    viewer = access.writer_for(state, tx, caller, team)
    if not state.logs.has((team, log)) { fail error.not_found() }
    run = checking.start_run(edit state, edit tx, viewer, log, wanted.schema)
    Accepted(Started { log, run }).respond()
  })
}

pub type Status = queued | done | failed

pub data RunView is Json {
  id: Text,
  schema: Int,
  requested_at: Moment,
  status: Status = :queued,
  mail: Delivery,
  result: Text? = none,
  tally: Summary? = none,
}

fn view(id: Str, run: Run) -> RunView {
  queued = RunView {
    id,
    schema: run.schema_version,
    requested_at: run.requested_at,
    mail: run.delivery,
  }

  match run.stage {
    :queued | :written(_) => queued
    :done(_, found) => RunView {
      ..queued,
      status: :done,
      result: wording.verdict(found.summary),
      tally: found.summary,
    }
    :failed(failure) => RunView { ..queued, status: :failed, result: failure.explanation }
  }
}

// The newest come first. Their tallies are left out, since each has a row for every sender.
fn list(
  caller: SignedIn<Text>,
  request: Request,
  team: Str,
  log: Str,
  wanted: paging.Wanted,
) -> Page<RunView> {
  database.read(request, state => list_in(state, caller, team, log, wanted))
}

pub fn list_in(
  state: State,
  caller: SignedIn<Text>,
  team: Str,
  log: Str,
  wanted: paging.Wanted,
) -> Page<RunView> {
  viewer = access.viewer_for(state, caller, team)
  if not state.logs.has((team, log)) { fail error.not_found() }
  rows = state.runs.all().under((team, log)).reversed()
  page = rows.page(wanted.from, wanted.limit, ((_, _, id), stored) => RunView {
    ..view(id, viewer.open(stored)),
    tally: none,
  })

  Page { items: page.items, next: page.next }
}

fn find(caller: SignedIn<Text>, request: Request, team: Str, log: Str, run: Str) -> Run {
  database.read(request, state => find_in(state, caller, team, log, run))
}

pub fn find_in(state: State, caller: SignedIn<Text>, team: Str, log: Str, run: Str) -> Run {
  access.viewer_for(state, caller, team).open(state.runs.get((team, log, run)))
}

fn show(caller: SignedIn<Text>, request: Request, team: Str, log: Str, run: Str) -> RunView {
  view(run, find(caller, request, team, log, run))
}

fn download(
  caller: SignedIn<Text>,
  edit out: http.Stream,
  request: Request,
  team: Str,
  log: Str,
  run: Str,
) {
  :done(file, _) = find(caller, request, team, log, run).stage
    else fail error.conflict("this run has no report", code: "no_report")
  attachments.send(
    request,
    database.upload_folder(),
    file,
    "application/gzip",
    "report.txt.gz",
    edit out,
  )
}
