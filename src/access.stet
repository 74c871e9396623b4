// Who may do what. A team's engineers may do anything with its rows, and nobody else may tell that
// the team exists.
import error
import server/http { SignedIn }
import server/private_rows { Private, Reader }
import server/saved_state { Tx }
import ./schema { Schema }
import ./state { BusLog, Run, RunId, State }

// An engineer who is working with one of their teams.
pub check Viewer { reader: Reader }

pub fn viewer_for(state: State, caller: SignedIn<Text>, team: Str) -> Viewer {
  claim succeeds == state.is_in_team(caller.id, team)
  claim if succeeds { result.reader.owner == team }

  if not state.is_in_team(caller.id, team) { fail error.not_found() }
  Viewer { reader: private_rows.read_as(team) }
}

// Use this inside a change, since the rules about stored rows go by whom the change is for.
pub fn writer_for(state: State, tx: Tx, caller: SignedIn<Text>, team: Str) -> Viewer {
  require tx.user_id == caller.id

  viewer_for(state, caller, team)
}

pub fn Viewer.team(self) -> Str { @reader.owner }

// A row that's missing, or that's another team's, gets 404.
pub fn Viewer.open<T: Copy + Owned>(self, stored: Private<T>?) -> T {
  claim succeeds == (stored is some(row) and row.owner == @reader.owner)

  row = stored else fail error.not_found()
  row.read(@reader) else fail error.not_found()
}

// Background jobs have no caller, so they reach just one run, by the id that was saved with the
// job. package.stet keeps routes from using these.
pub data Work { run: Run, log: BusLog, schema: Schema }

// Returns none if the run has been deleted.
pub fn work_for(state: State, id: RunId) -> Work? {
  viewer = Viewer { reader: private_rows.read_as(id.team) }
  run = viewer.own(try state.runs.get(id.key()))
  log = state.logs.get((id.team, id.log)) else panic("a run is deleted with its log")
  schema = state.schemas.get((id.team, run.schema_version)) else panic("schemas are never deleted")
  Work { run, log: viewer.own(log), schema: viewer.own(schema) }
}

// Does nothing if the run has been deleted.
pub fn update_run(edit state: State, id: RunId, change: fn(edit Run)) {
  var run = (work_for(state, id) else return).run
  change(edit run)
  state.runs.put(id.key(), Private(id.team, run))
}

fn Viewer.own<T: Copy + Owned>(self, stored: Private<T>) -> T {
  stored.read(@reader) else panic("a row belongs to the team in its key")
}
