// Proves that a team's schemas, logs and runs make no difference to what an outsider reads, even
// through a refusal. Nothing calls this code.
import error
import server/http { SignedIn }
import server/private_rows { Private }
import ./logs { LogView }
import ./paging { Page }
import ./runs { RunView }
import ./schema { Schema }
import ./state { BusLog, Run, State }
import ./versions { Versions, VersionView }

// Each GET under /teams/:team that reads those tables. Add a case for each new one.
pub type Get =
  | schemas
  | schema(version: Int)
  | logs(paging.Wanted)
  | runs(log: Text, wanted: paging.Wanted)
  | run_or_report(log: Text, run: Text)

type Outcome =
  | schemas(Versions)
  | schema(VersionView)
  | logs(Page<LogView>)
  | runs(Page<RunView>)
  | run(Run)
  | refused(error.Error)

fn outcome_of(state: State, caller: SignedIn<Text>, team: Str, get: Get) -> Outcome {
  reply_to(state, caller, team, get) catch refusal { :refused(refusal) }
}

fn reply_to(state: State, caller: SignedIn<Text>, team: Str, get: Get) -> Outcome {
  match get {
    :schemas => :schemas(versions.list_in(state, caller, team))
    :schema(version) => :schema(versions.find_in(state, caller, team, version))
    :logs(wanted) => :logs(logs.list_in(state, caller, team, wanted))
    :runs(log, wanted) => :runs(runs.list_in(state, caller, team, log, wanted))
    :run_or_report(log, run) => :run(runs.find_in(state, caller, team, log, run))
  }
}

// This doesn't call `is_in_team`, or a mistake there would change the rule along with the code.
fn is_outsider(state: State, caller: SignedIn<Text>, team: Str) -> Bool {
  found = state.teams.get(team) else return true
  found.engineers.all(engineer => engineer != caller.id)
}

// Whatever an outsider asks about a team, and whether or not it exists, the answer is a bare 404.
pub fn outsider_finds_nothing(
  state: State,
  caller: SignedIn<Text>,
  team: Str,
  get: Get,
) -> ProofOnly<Bool> fails nothing {
  claim result

  if not is_outsider(state, caller, team) { return proof_only(true) }
  (outcome, bare) = (outcome_of(state, caller, team, get), Outcome.refused(error.not_found()))
  proof_only(identical(outcome, bare))
}

// A row of one team that's added or replaced. Going back from that is a removal.
pub type Secret =
  | schema(version: Int, row: Private<Schema>)
  | log(id: Text, row: Private<BusLog>)
  | run(log: Text, id: Text, row: Private<Run>)

// Nor does a team's row show when an outsider asks about some other team, such as their own. The
// prover can't compare two walks of a table, so main.tests tests that of the lists.
pub fn secret_changes_no_lookup(
  edit state: State,
  caller: SignedIn<Text>,
  asked_team: Str,
  get: Get,
  team: Str,
  take secret: Secret,
) -> ProofOnly<Bool> fails nothing {
  claim result

  is_lookup = get is :schema(_) | :run_or_report(_, _)
  if not is_lookup or not is_outsider(state, caller, team) { return proof_only(true) }
  before = outcome_of(state, caller, asked_team, get)
  match take secret {
    :schema(version, row) => state.schemas.put((team, version), row)
    :log(id, row) => state.logs.put((team, id), row)
    :run(log, id, row) => state.runs.put((team, log, id), row)
  }

  after = outcome_of(state, caller, asked_team, get)
  proof_only(identical(before, after))
}
