// Checking a log, and running it again.
import tasks
import server/scenarios { checkpoint, consistently, kill, last_as_reply, set_disk_fault, start }
import /src/main { with_server }
import ./steps {
  delivery_of, finished, log_path, publish, run_again, run_path, sender, sign_up, start_team,
  team_with_schema, unzip, upload, with_new_team, with_team,
}

test "an uploaded log is checked, and its report can be downloaded" with scenarios {
  with_team((ann, team) => {
    expect upload(ann, start_team(ann)).status() == 404  // That team has no schema.
    run = run_path(team, upload(ann, team))

    shown = finished(ann, run)
    expect shown.text_at("result") == "faults in 2 of 4 frames"
    expect shown.int_at("tally.senders.0.tally.dropped") == 1
    expect unzip(ann.get("{run}/report").bytes()).starts_with("""
      Bus log conformance report
      Log: ann.log
      Schema version: 1

      Faults
      frame 3, line 3, time 0.02, brake: replay
      frame 4, line 4, time 0.03, brake: 1 frame dropped after counter 0

      Tally
      """)
  })
}

test "an empty log doesn't conform" with scenarios {
  with_team((ann, team) => {
    expect finished(ann, run_path(team, upload(ann, team, ""))).text_at("result")
      == "the log has no frames"
  })
}

test "a kept log is run again against a newer schema, and both reports stay" with scenarios {
  with_team((ann, team) => {
    uploaded = upload(ann, team, "0 brake 000000ff")
    log = log_path(team, uploaded)
    expect run_again(ann, log, schema: 2).status() == 404

    kill()
    start([])
    expect publish(ann, team, [sender("brake", length: 4)]).int_at("version") == 2
    second = run_path(team, run_again(ann, log, schema: 2))
    expect finished(ann, second).text_at("result") == "conforms, with no faults in 1 frame"
    expect finished(ann, run_path(team, uploaded)).int_at("tally.total.wrong_length") == 1
    expect ann.get("{log}/runs").int_at("items.0.schema") == 2
      and ann.get("{log}/runs").int_at("items.1.schema") == 1
  })
}

test "a rerun that's sent twice with one key is done once, and listed without its tally"
    with scenarios {
  with_team((ann, team) => {
    uploaded = upload(ann, team, "abc")
    log = log_path(team, uploaded)
    expect delivery_of(ann, run_path(team, uploaded)) == "sent"

    since = checkpoint()
    repeater = ann.with_header("idempotency-key", "second run")
    (first, second) = (run_again(repeater, log), run_again(repeater, log))
    run = run_path(team, first)
    expect first.status() == 202 and second.status() == 202 and run_path(team, second) == run
    expect delivery_of(ann, run) == "sent"
    expect consistently(1m, () => since.outgoing_calls("MAIL").size == 1)

    listed = ann.get("{log}/runs")
    expect listed.int_at("items.size") == 2 and not listed.contains("tally")
    for i in 0..2 {
      expect listed.text_at("items.{i}.result") == "faults in 1 of 1 frame"
    }

    expect ann.get(run).int_at("tally.total.unreadable") == 1
  })
}

test "a silence is in the run, the report and the mail, under a schema with a period"
    with scenarios {
  with_new_team((ann, team) => {
    horn = sender("horn")
    expect publish(ann, team, [sender("brake", timing: `,"period_ms":10`), horn]).status() == 201
    expect publish(ann, team, [sender("brake"), horn]).status() == 201

    since = checkpoint()
    uploaded =
      upload(ann, team, "0 horn 0000ff\n0.50 brake 0232cb\n0.51 brake 0333c9\n3600 horn 0101fd\n")
    run = run_path(team, uploaded)
    expect delivery_of(ann, run) == "sent"
    shown = ann.get(run)
    expect shown.text_at("result") == "no faults in 4 frames, but 2 silences"
    expect ["ok", "early", "late", "silences"].map(name => shown.int_at("tally.total.{name}"))
      == [4, 0, 0, 2]
    expect shown.int_at("tally.senders.0.tally.silences") == 2

    received = last_as_reply(since.outgoing_calls("MAIL"))
    expect received.contains("brake: 2 frames (2 ok), and 2 silences")
    expect received.contains("frame 2, line 2, time 0.50, brake: silent for the first 0.500000 s")

    again = run_path(team, run_again(ann, log_path(team, uploaded), schema: 2))
    expect finished(ann, again).text_at("result") == "conforms, with no faults in 4 frames"
    expect not unzip(ann.get("{again}/report").bytes()).contains("silen")
  })
}

test "a kept log conforms once its schema ignores the tester" with scenarios {
  with_team((ann, team) => {
    expect publish(ann, team, ignore: "[]").int_at("version") == 2
    expect publish(ann, team, ignore: `["tester"]`).int_at("version") == 3
    lines =
      "0.00 brake 0000ff\n0.004 tester 02\n0.005 tester 02\n0.01 brake 0101fd\n0.02 brake 0202fb"
    uploaded = upload(ann, team, lines)
    log = log_path(team, uploaded)
    for run in [run_path(team, uploaded), run_path(team, run_again(ann, log, schema: 2))] {
      expect delivery_of(ann, run) == "sent"
      expect ann.get(run).text_at("result") == "faults in 2 of 5 frames"
      expect ann.get(run).int_at("tally.total.ignored") == 0
      expect not unzip(ann.get("{run}/report").bytes()).contains("ignored")
    }

    kill()
    start([])
    since = checkpoint()
    run = run_path(team, run_again(ann, log, schema: 3))
    expect delivery_of(ann, run) == "sent"
    shown = ann.get(run)
    expect shown.text_at("result") == "conforms, with no faults in 5 frames; 2 frames ignored"
    expect shown.int_at("tally.total.ok") == 3 and shown.int_at("tally.total.ignored") == 2

    received = last_as_reply(since.outgoing_calls("MAIL"))
    expect received.header("subject") == "ann.log, schema version 3: {shown.text_at("result")}"
    expect received.contains("(other): 2 frames (2 ignored)")
    expect received.contains("Faults\nnone\n") and received.contains("dropped  ignored\n")
  })
}

test "one team's backlog doesn't hold up another team" with scenarios {
  with_server(() => {
    (ann, bo) = (sign_up("ann"), sign_up("bo"))
    (busy, quiet) = (team_with_schema(ann), team_with_schema(bo))
    log = log_path(busy, upload(ann, busy))

    // Computing takes no time in a scene, but saving a report now does.
    set_disk_fault(:slow(500ms))
    _ = tasks.map_index(30, _ => run_again(ann, log))
    expect finished(bo, run_path(quiet, upload(bo, quiet))).text_at("status") == "done"
    expect ann.get("{log}/runs").body.count(`"queued"`) >= 20
  })
}
