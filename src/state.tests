// These tests break each rule in `State.rules` on purpose. The routes never do, so nothing else
// would notice if a rule were weakened or removed.

import ./schema { Sender }

fn schema_of(team: Str, name: Str) -> Private<Schema> {
  Private(team, Schema { senders: [Sender { name, length: 2, checksum_byte: 1, counter_byte: 0 }] })
}

fn log_of(team: Str, contents: Str) -> Private<BusLog> {
  Private(team, BusLog {
    name: "rig",
    file: attachments.fake_file(contents),
    uploaded_at: Moment.epoch(),
  })
}

// Returns whether the rules let `user_id` make this edit, where Ann is the only one in team "red".
fn is_allowed(user_id: Str, make_edit: fn(edit State)) -> Bool {
  var before = State {}
  before.teams.put("red", Team { name: "Red", founder: "ann", engineers: ["ann"] })
  before.schemas.put(("red", 1), schema_of("red", "brake"))
  before.logs.put(("red", "a"), log_of("red", "old"))
  var after = copy before, tx = saved_state.fake_tx(user_id, Moment.epoch())
  make_edit(edit after)
  saved_state.run_rules(before, after, edit tx)
  tx.broken_rule is none
}

test "only a team's engineers change it" {
  with_bo = Team { name: "Red", founder: "ann", engineers: ["ann", "bo"] }
  expect is_allowed("ann", state => state.teams.put("red", with_bo))
  expect not is_allowed("bo", state => state.teams.put("red", with_bo))
  expect not is_allowed("", state => state.teams.remove("red"))
}

test "a team's engineers add its schemas, which never change" {
  expect is_allowed("ann", state => state.schemas.put(("red", 2), schema_of("red", "steer")))
  expect not is_allowed("bo", state => state.schemas.put(("red", 2), schema_of("red", "steer")))
  expect not is_allowed("ann", state => state.schemas.put(("red", 2), schema_of("blue", "steer")))
  expect not is_allowed("ann", state => state.schemas.put(("red", 1), schema_of("red", "steer")))
  expect not is_allowed("ann", state => state.schemas.remove(("red", 1)))
}

test "a team's engineers add and delete its logs, which never change" {
  user = each("ann", "bo", "")
  expect is_allowed(user, state => state.logs.put(("red", "b"), log_of("red", "new")))
    == (user == "ann")
  expect is_allowed(user, state => state.logs.remove(("red", "a"))) == (user == "ann")
  expect not is_allowed(user, state => state.logs.put(("red", "a"), log_of("red", "new")))
  expect not is_allowed(user, state => state.logs.put(("red", "b"), log_of("blue", "new")))
}
