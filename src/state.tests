// These tests break each rule in `State.rules` on purpose. The routes never do, so nothing else
// would notice if a rule were weakened or removed.

import ./schema { Sender }

fn schema_of(team: Str, name: Str) -> Private<Schema> {
  Private(team, Schema { senders: [Sender { name, length: 2, checksum_byte: 1, counter_byte: 0 }] })
}

fn log_of(team: Str, contents: Str) -> Private<BusLog> {
  Private(team, BusLog {
    name: "rig",
    file: attachments.fake_file(contents),
    uploaded_at: Moment.epoch(),
  })
}

fn run_of(team: Str, stage: Stage = :queued) -> Private<Run> {
  Private(team, Run { schema_version: 1, engineer: "ann", requested_at: Moment.epoch(), stage })
}

// Returns whether the rules let `user_id` make this edit, where Ann is the only one in team "red".
fn is_allowed(user_id: Str, make_edit: fn(edit State)) -> Bool {
  var before = State {}
  before.teams.put("red", Team { name: "Red", founder: "ann", engineers: ["ann"] })
  before.schemas.put(("red", 1), schema_of("red", "brake"))
  before.logs.put(("red", "a"), log_of("red", "old"))
  before.logs.put(("red", "checked"), log_of("red", "old"))
  before.runs.put(("red", "checked", "1"), run_of("red"))
  var after = copy before, tx = saved_state.fake_tx(user_id, Moment.epoch())
  make_edit(edit after)
  saved_state.run_rules(before, after, edit tx)
  tx.broken_rule is none
}

test "only a team's engineers change it" {
  with_bo = Team { name: "Red", founder: "ann", engineers: ["ann", "bo"] }
  expect is_allowed("ann", state => state.teams.put("red", with_bo))
  expect not is_allowed("bo", state => state.teams.put("red", with_bo))
  expect not is_allowed("", state => state.teams.remove("red"))
}

test "a team's engineers add its schemas, which never change" {
  expect is_allowed("ann", state => state.schemas.put(("red", 2), schema_of("red", "steer")))
  expect not is_allowed("bo", state => state.schemas.put(("red", 2), schema_of("red", "steer")))
  expect not is_allowed("ann", state => state.schemas.put(("red", 2), schema_of("blue", "steer")))
  expect not is_allowed("ann", state => state.schemas.put(("red", 1), schema_of("red", "steer")))
  expect not is_allowed("ann", state => state.schemas.remove(("red", 1)))
}

test "a team's engineers add and delete its logs, which never change" {
  user = each("ann", "bo", "")
  expect is_allowed(user, state => state.logs.put(("red", "b"), log_of("red", "new")))
    == (user == "ann")
  expect is_allowed(user, state => state.logs.remove(("red", "a"))) == (user == "ann")
  expect not is_allowed(user, state => state.logs.put(("red", "a"), log_of("red", "new")))
  expect not is_allowed(user, state => state.logs.put(("red", "b"), log_of("blue", "new")))
}

test "a team's engineers start its runs, and jobs carry them out" {
  user = each("ann", "bo", "")
  expect is_allowed(user, state => state.runs.put(("red", "a", "2"), run_of("red")))
    == (user == "ann")
  failed = run_of("red", :failed(:no_room))
  expect is_allowed(user, state => state.runs.put(("red", "checked", "1"), failed))
    == (user != "bo")
  expect not is_allowed(user, state => state.runs.put(("red", "checked", "1"), run_of("blue")))
}

test "a run is kept for just as long as its log" {
  expect not is_allowed("ann", state => state.runs.put(("red", "missing", "2"), run_of("red")))
  expect not is_allowed("ann", state => state.runs.remove(("red", "checked", "1")))
  expect not is_allowed("ann", state => state.logs.remove(("red", "checked")))
  expect is_allowed("ann", state => {
    state.runs.remove(("red", "checked", "1"))
    state.logs.remove(("red", "checked"))
  })
}
