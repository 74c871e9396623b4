// These tests break each rule in `State.rules` on purpose. The routes never do, so nothing else
// would notice if a rule were weakened or removed.

import ./schema { Sender }
import ./tally { Tally }

fn schema_of(team: Str, name: Str) -> Private<Schema> {
  Private(team, Schema { senders: [Sender { name, length: 2, checksum_byte: 1, counter_byte: 0 }] })
}

fn log_of(team: Str, contents: Str) -> Private<BusLog> {
  Private(team, BusLog {
    name: "rig",
    file: attachments.fake_file(contents),
    uploaded_at: Moment.epoch(),
  })
}

fn anns_run(stage: Stage = :queued) -> Run {
  Run { schema_version: 1, engineer: "ann", requested_at: Moment.epoch(), stage }
}

fn run_of(team: Str, stage: Stage = :queued) -> Private<Run> { Private(team, anns_run(stage)) }

// Returns whether the rules let `user_id` make this edit, where Ann is the only one in team "red".
fn is_allowed(user_id: Str, make_edit: fn(edit State)) -> Bool {
  is_allowed_from([anns_run()], user_id, make_edit)
}

// The log "checked" starts with these runs, which are numbered from 1.
fn is_allowed_from(runs: [Run], user_id: Str, make_edit: fn(edit State)) -> Bool {
  var before = State {}
  before.teams.put("red", Team { name: "Red", founder: "ann", engineers: ["ann"] })
  before.schemas.put(("red", 1), schema_of("red", "brake"))
  before.logs.put(("red", "a"), log_of("red", "old"))
  before.logs.put(("red", "checked"), log_of("red", "old"))
  for i, run in runs {
    before.runs.put(("red", "checked", "{i + 1}"), Private("red", run))
  }

  var after = copy before, tx = saved_state.fake_tx(user_id, Moment.epoch())
  make_edit(edit after)
  saved_state.run_rules(before, after, edit tx)
  tx.broken_rule is none
}

test "only a team's engineers change it" {
  with_bo = Team { name: "Red", founder: "ann", engineers: ["ann", "bo"] }
  expect is_allowed("ann", state => state.teams.put("red", with_bo))
  expect not is_allowed("bo", state => state.teams.put("red", with_bo))
  expect not is_allowed("", state => state.teams.remove("red"))
}

test "a team's engineers add its schemas, which never change" {
  expect is_allowed("ann", state => state.schemas.put(("red", 2), schema_of("red", "steer")))
  expect not is_allowed("bo", state => state.schemas.put(("red", 2), schema_of("red", "steer")))
  expect not is_allowed("ann", state => state.schemas.put(("red", 2), schema_of("blue", "steer")))
  expect not is_allowed("ann", state => state.schemas.put(("red", 1), schema_of("red", "steer")))
  expect not is_allowed("ann", state => state.schemas.remove(("red", 1)))
}

test "a team's engineers add and delete its logs, which never change" {
  user = each("ann", "bo", "")
  expect is_allowed(user, state => state.logs.put(("red", "b"), log_of("red", "new")))
    == (user == "ann")
  expect is_allowed(user, state => state.logs.remove(("red", "a"))) == (user == "ann")
  expect not is_allowed(user, state => state.logs.put(("red", "a"), log_of("red", "new")))
  expect not is_allowed(user, state => state.logs.put(("red", "b"), log_of("blue", "new")))
}

test "a team's engineers start its runs, and jobs carry them out" {
  user = each("ann", "bo", "")
  expect is_allowed(user, state => state.runs.put(("red", "a", "2"), run_of("red")))
    == (user == "ann")
  failed = run_of("red", :failed(:no_room))
  expect is_allowed(user, state => state.runs.put(("red", "checked", "1"), failed))
    == (user != "bo")
  expect not is_allowed(user, state => state.runs.put(("red", "checked", "1"), run_of("blue")))
}

test "a run is deleted with its log, and no sooner" {
  expect not is_allowed("ann", state => state.runs.put(("red", "missing", "2"), run_of("red")))
  expect not is_allowed("ann", state => state.runs.remove(("red", "checked", "1")))
  expect not is_allowed("ann", state => state.logs.remove(("red", "checked")))
  expect is_allowed("ann", state => {
    state.runs.remove(("red", "checked", "1"))
    state.logs.remove(("red", "checked"))
  })
}

test "only a log that's over the limit can lose a run and be kept" {
  (count, user) = (each(100, 101), each("ann", "bo", ""))
  runs = List.filled(count, anns_run())
  expect is_allowed_from(runs, user, state => state.runs.remove(("red", "checked", "1")))
    == (count == 101 and user == "ann")
}

test "a log gets no more runs than can be deleted" {
  count = each(100, 101)
  was_allowed = is_allowed("ann", state => {
    for i in 0..count { state.runs.put(("red", "a", "{i}"), run_of("red")) }
  })

  expect was_allowed == (count == 100)
}

test "a run starts in the queue, for its engineer and a published schema" {
  run = each(
    anns_run(),
    anns_run(:failed(:no_room)),
    Run { ..anns_run(), engineer: "bo" },
    Run { ..anns_run(), schema_version: 2 },
    Run { ..anns_run(), delivery: :sent },
    Run { ..anns_run(), first_mail_failure: Moment.epoch() },
  )
  expect is_allowed("ann", state => state.runs.put(("red", "a", "2"), Private("red", run)))
    == (run == anns_run())
}

// Neither an engineer nor a job is let off these rules.
fn may_rewrite(run: Run, next: Run) -> Bool {
  is_allowed_from(
    [run],
    each("ann", ""),
    state => state.runs.put(("red", "checked", "1"), Private("red", next)),
  )
}

fn findings(ok: Int) -> Findings {
  Findings { summary: Summary { total: Tally { ok }, senders: [] }, text_bytes: 100 }
}

test "a run only moves forward, and is done with the report that was written for it" {
  (first, second) = (attachments.fake_file("first"), attachments.fake_file("second"))
  (queued, written) = (anns_run(), anns_run(:written(first)))
  expect may_rewrite(queued, written)
  expect may_rewrite(
    written,
    anns_run(each(:written(second), :done(first, findings(1)), :failed(:no_room))),
  )
  expect not may_rewrite(written, anns_run(each(:queued, :done(second, findings(1)))))
  expect not may_rewrite(queued, anns_run(:done(first, findings(1))))
}

test "a finished run's tally, report and failure are never rewritten" {
  (first, second) = (attachments.fake_file("first"), attachments.fake_file("second"))
  stages: List<Stage> = [
    :done(first, findings(1)),
    :done(first, findings(2)),
    :done(second, findings(1)),
    :failed(:no_room),
    :failed(:server_error),
    :written(first),
    :queued,
  ]
  (from, to) = (each(0..5), each(0..7))
  expect may_rewrite(anns_run(stages[from]), anns_run(stages[to])) == (from == to)
}

test "no step of a run changes its schema version, its engineer or its date" {
  file = attachments.fake_file("report")
  done = anns_run(:done(file, findings(1)))
  steps = [anns_run(), anns_run(:written(file)), done, Run { ..done, delivery: :sent }]
  at = each(0..3)
  next = steps[at + 1]
  expect may_rewrite(steps[at], next)
  expect not may_rewrite(
    steps[at],
    each(
      Run { ..next, schema_version: 2 },
      Run { ..next, engineer: "bo" },
      Run { ..next, requested_at: Moment.epoch() + 1s },
    ),
  )
}

test "what became of a run's mail is recorded once, after the run has finished" {
  failed = anns_run(:failed(:no_room))
  expect may_rewrite(failed, Run { ..failed, delivery: :not_sent })
  expect not may_rewrite(anns_run(), Run { ..each(anns_run(), failed), delivery: :sent })
  expect not may_rewrite(
    Run { ..failed, delivery: :sent },
    Run { ..failed, delivery: each(:pending, :not_sent) },
  )
}

test "a mail's first failure is recorded once, while the mail is awaited" {
  (failed, at) = (anns_run(:failed(:no_room)), Moment.epoch())
  failing = Run { ..failed, first_mail_failure: at }
  expect may_rewrite(failed, failing) and may_rewrite(failing, Run { ..failing, delivery: :sent })
  expect not may_rewrite(failing, Run { ..failing, first_mail_failure: each(none, at + 1s) })
  expect not may_rewrite(anns_run(), failing)
  expect not may_rewrite(Run { ..failed, delivery: :sent }, Run { ..failing, delivery: :sent })
}
