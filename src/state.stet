// The stored data, and the rules that it follows.
import json { Json }
import server/attachments
import server/private_rows { Private }
import server/saved_state { Tx }
import server/store
import ./schema { Schema }
import ./tally { Summary }

// A log is deleted along with its runs, in one change. That takes time and memory for each run, and
// has to fit in the little that's spare when memory is full.
pub const max_runs_per_log = 100

pub const max_runs_per_team = 10_000

pub type Name = Text
  where 1 <= it.size <= 200 and not it.chars.any(c => c.is_unsafe_to_print()),
    "must be one line of 1 to 200 bytes"

// People are stored as member ids. A team always has an engineer, or its data couldn't be reached.
// Its founder has no more rights than the others, and is only kept for a quota.
pub data Team { name: Name, founder: Text, engineers: List<Text> } where not engineers.is_empty()

pub data TeamIndexes { founder: store.Index<Text>, engineer: store.Index<Text> }

pub TeamIndexes is store.Indexes<Text, Team> {
  fn add_keys(edit self, _id: Text, team: Team) {
    @founder.add(team.founder)
    for engineer in team.engineers { @engineer.add(engineer) }
  }
}

pub data BusLog { name: Name, file: attachments.File, uploaded_at: Moment }

// `text_bytes` is the size of the report before it was compressed.
pub data Findings { summary: Summary, text_bytes: Int }

// `no_room` is a team's quota, and never the disk or memory. It has that name in saved runs.
pub table Failure | explanation: Str {
  no_room         | "not checked, because the team's reports fill their quota"
  server_error    | "not checked, because of an error on the server"
}

// Each file is a report, compressed with gzip. It's saved a moment before its findings are.
pub type Stage =
  | queued
  | written(attachments.File)
  | done(attachments.File, Findings)
  | failed(Failure)

// What became of a run's mail. `:sent` means that the relay accepted it.
pub type Delivery = pending | sent | sent_without_report | not_sent

// One check of a log against one version of the schema, and the engineer who asked for it.
pub data Run {
  schema_version: Int,
  engineer: Text,
  requested_at: Moment,
  stage: Stage = :queued,
  delivery: Delivery = :pending,
  first_mail_failure: Moment? = none,
}

pub fn Run.is_finished(self) -> Bool { @stage is :done(_, _) | :failed(_) }

pub fn Run.is_awaiting_mail(self) -> Bool { @is_finished() and @delivery is :pending }

pub data RunId { team: Text, log: Text, run: Text }
pub RunId is Json { is_saved = true }

pub fn RunId.key(self) -> (Text, Text, Text) { (@team, @log, @run) }

// A `Private` row's owner is its team, and it can only be read through access.stet.
pub type State {
  pub teams: store.Table<Text, Team, store.InMemory, TeamIndexes> = store.Table(),
  pub schemas: store.Table<(Text, Int), Private<Schema>> = store.Table(),   // by team and version
  pub logs: store.Table<(Text, Text), Private<BusLog>> = store.Table(),     // by team and id
  pub runs: store.Table<(Text, Text, Text), Private<Run>> = store.Table(),  // by team, log and id
}

pub State is store.Tables

pub const database = saved_state.Database<State>.new()

pub fn State.is_in_team(self, member: Str, team: Str) -> Bool {
  @teams.get(team) is some(found) and found.engineers.has(member)
}

pub State is saved_state.Stored {
  keeps_members = true
  keeps_jobs = true
  keeps_files = true

  // This runs after every change, whichever route or job made it. If a rule is broken, nothing is
  // saved. Each `proved require` shows that no route or job breaks its rule.
  fn rules(before: State, after: State, edit tx: Tx) {
    // A new table won't compile until it's listed here.
    State { teams: _, schemas: _, logs: _, runs: _ } = after

    kept_by_own_engineer = tx.keeps_rule(
      "only a team's engineers change it",
      teams_are_changed_by_engineers(before, after, tx.user_id),
    )
    proved require kept_by_own_engineer

    kept_only_published = tx.keeps_rule(
      "a team's engineers add its schemas, which never change",
      schemas_are_only_published(before, after, tx.user_id),
    )
    proved require kept_only_published

    kept_logs_fixed = tx.keeps_rule(
      "a team's engineers add and delete its logs, which never change",
      logs_are_only_added_or_deleted(before, after, tx.user_id),
    )
    proved require kept_logs_fixed

    kept_runs_owned = tx.keeps_rule(
      "a team's engineers start its runs, and jobs carry them out",
      runs_are_changed_by_team_or_job(before, after, tx.user_id),
    )
    proved require kept_runs_owned

    kept_with_log = tx.keeps_rule(
      "a run is deleted with its log, and no sooner unless the log has too many",
      runs_go_with_their_logs(before, after),
    )
    proved require kept_with_log

    kept_few_enough = tx.keeps_rule(
      "a log gets no more runs than can be deleted",
      new_runs_are_within_limit(before, after),
    )
    proved require kept_few_enough

    kept_starts_queued = tx.keeps_rule(
      "a run starts in the queue, for its engineer and a published schema",
      new_runs_are_queued(before, after, tx.user_id),
    )
    proved require kept_starts_queued

    kept_only_advances = tx.keeps_rule(
      "a run only moves forward, and a finished one is never rewritten",
      runs_only_advance(before, after),
    )
    proved require kept_only_advances
  }
}

fn teams_are_changed_by_engineers(before: State, after: State, user_id: Str) -> Bool {
  after.teams.all_old_rows(before.teams, team => team.engineers.has(user_id))
}

fn schemas_are_only_published(before: State, after: State, user_id: Str) -> Bool {
  after.schemas.all_changes(before.schemas, ((team, _), old_row, new_row) => {
    old_row is none and new_row?.owner == team and before.is_in_team(user_id, team)
  })
}

fn logs_are_only_added_or_deleted(before: State, after: State, user_id: Str) -> Bool {
  after.logs.all_changes(before.logs, ((team, _), old_row, new_row) => {
    before.is_in_team(user_id, team)
      and (new_row is none or old_row is none and new_row?.owner == team)
  })
}

fn runs_are_changed_by_team_or_job(before: State, after: State, user_id: Str) -> Bool {
  after.runs.all_changes(before.runs, ((team, _, _), old_row, new_row) => {
    is_job = user_id == "" and old_row is not none and new_row is not none
    (is_job or before.is_in_team(user_id, team)) and (new_row is none or new_row?.owner == team)
  })
}

// A log from before there was a limit has to lose its extra runs before it can be deleted.
fn runs_go_with_their_logs(before: State, after: State) -> Bool {
  have_logs = after.runs.all_changes(before.runs, ((team, log, _), _, new_row) => {
    after.logs.has((team, log)) == (new_row is not none)
      or new_row is none and before.runs.count_under((team, log)) > max_runs_per_log
  })

  none_left_behind = after.logs.all_changes(before.logs, (key, _, _) => {
    after.logs.has(key) or after.runs.count_under(key) == 0
  })

  have_logs and none_left_behind
}

fn new_runs_are_within_limit(before: State, after: State) -> Bool {
  after.runs.all_changes(before.runs, ((team, log, _), old_row, _) => {
    old_row is not none or after.runs.count_under((team, log)) <= max_runs_per_log
  })
}

fn new_runs_are_queued(before: State, after: State, user_id: Str) -> Bool {
  after.runs.all_changes(before.runs, ((team, _, _), old_row, new_row) => {
    stored = new_row else return true
    run = stored.read(private_rows.read_as(stored.owner)) else return false
    old_row is not none
      or run.engineer == user_id
        and after.schemas.has((team, run.schema_version))
        and run.stage is :queued
        and run.delivery is :pending
        and run.first_mail_failure is none
  })
}

fn runs_only_advance(before: State, after: State) -> Bool {
  after.runs.all_changes(before.runs, (_, old_row, new_row) => {
    (some(old_stored), some(new_stored)) = (old_row, new_row) else return true
    reader = private_rows.read_as(old_stored.owner)
    old_stored.read(reader) is some(was)
      and new_stored.read(reader) is some(now)
      and was.may_become(now)
  })
}

// Only a run's stage changes until it finishes. After that, only its mail's first failure and its
// delivery are recorded, each just once.
fn Run.may_become(self, next: Run) -> Bool {
  if @is_finished() {
    first_mail_failure = @first_mail_failure else next.first_mail_failure
    return @delivery is :pending
      and next == Run { ..self, delivery: next.delivery, first_mail_failure }
  }

  is_next_stage = match next.stage {
    :queued => false
    :written(_) | :failed(_) => true
    :done(file, _) => @stage == :written(file)
  }

  is_next_stage and next == Run { ..self, stage: next.stage }
}
