// Uploaded logs, which are kept on disk until their team deletes them.
import json { Json }
import server/attachments
import server/http { Accepted, Reply, Request, Response, SignedIn }
import server/private_rows { Private }
import server/rules
import server/verbs { Verbs }
import ./access
import ./checking
import ./paging { Page }
import ./runs { Started }
import ./state { BusLog, database, max_runs_per_log, Name, State }

// That's about eight hours of a CAN bus at full load.
const max_log_bytes = 4 << 30

// How many runs one change can remove, even when memory is full.
const removal_batch_size = 100

pub fn add_routes(edit router: http.Router<Text>) {
  uploading = http.Options { max_body: max_log_bytes, stream_body: true, time_limit: 8h }
  router.with(uploading, group => group.write_stream("POST /teams/:team/logs", upload))
  router.read("GET /teams/:team/logs", list)
  router.with(
    http.Options { time_limit: 10m },
    group => group.write("DELETE /teams/:team/logs/:log", delete),
  )
}

pub data LogView is Json { id: Text, name: Text, bytes: Int, sha256: Text, uploaded_at: Moment }

fn view(id: Str, log: BusLog) -> LogView {
  BusLog { name, file, uploaded_at } = log
  LogView { id, name, bytes: file.blob.size, sha256: file.sha256, uploaded_at }
}

data Upload is http.Query { name: Name, schema: Int }

fn upload(
  caller: SignedIn<Text>,
  edit out: http.Stream,
  request: Request,
  team: Str,
  given: Upload,
) {
  attachments.receive(
    request,
    rules.caller(caller),
    database.upload_folder(),
    max_log_bytes,
    edit out,
    database,
    // This runs before the body is read, and again in the change that saves it.
    (state, tx) => {
      viewer = access.writer_for(state, tx, caller, team)
      checking.require_can_start(state, viewer, log: none, schema_version: given.schema)
      viewer.team()
    },
    (state, tx, file) => {
      viewer = access.writer_for(state, tx, caller, team)
      log = tx.new_id()
      state.logs.insert((team, log), Private(team, BusLog {
        name: given.name,
        file,
        uploaded_at: tx.now,
      }))

      run = checking.start_run(edit state, edit tx, viewer, log, given.schema)
      Accepted(Started { log, run }).respond()
    },
  )
}

// The newest come first.
fn list(
  caller: SignedIn<Text>,
  request: Request,
  team: Str,
  wanted: paging.Wanted,
) -> Page<LogView> {
  database.read(request, state => list_in(state, caller, team, wanted))
}

pub fn list_in(
  state: State,
  caller: SignedIn<Text>,
  team: Str,
  wanted: paging.Wanted,
) -> Page<LogView> {
  viewer = access.viewer_for(state, caller, team)
  rows = state.logs.all().under(viewer.team()).reversed()
  page = rows.page(wanted.from, wanted.limit, ((_, id), stored) => view(id, viewer.open(stored)))
  Page { items: page.items, next: page.next }
}

fn delete(caller: SignedIn<Text>, request: Request, team: Str, log: Str) -> Response {
  // A log from before there was a limit can have more runs than one change can remove.
  while database.state().runs.count_under((team, log)) > max_runs_per_log {
    database.change(caller, (state, tx) => {
      _ = access.writer_for(state, tx, caller, team)
      remove_extra_runs(edit state, team, log)
      tx.allow_when_full()
    })
  }

  database.write(request, caller, (state, tx) => {
    _ = access.writer_for(state, tx, caller, team).open(state.logs.get((team, log)))
    state.logs.remove((team, log))
    _ = state.runs.remove_range(:under((team, log)))
    tx.allow_when_full()
    http.empty(204)
  })
}

// Removes one batch of the runs that a log has over its limit, oldest first.
fn remove_extra_runs(edit state: State, team: Str, log: Str) {
  extra = state.runs.count_under((team, log)) - max_runs_per_log
  if extra > 0 {
    _ = state.runs.remove_range(:under((team, log)), limit: min(extra, removal_batch_size))
  }
}
