// Mailing a run's summary and report, whatever the relay does.
import server/scenarios {
  TestClient, checkpoint, consistently, kill, last_as_reply, set_peer, start, wait,
}
import /src/main { with_server_and_fake_relay }
import ./fake_relay { FakeRelay, Relay, Trouble }
import ./steps {
  add_engineer, delivery_of, finished, run_path, sign_up, team_with_schema, unzip, upload,
  with_team,
}

// Plays a scene in which Ann has a team, and mail goes to the fake relay.
fn with_fake_relay(scene: fn(TestClient, Text)) {
  with_server_and_fake_relay(() => {
    ann = sign_up("ann")
    team = team_with_schema(ann)
    kill()
    start(["SMTP=127.0.0.1:{fake_relay.port}", "SMTP_TLS=false"])
    scene(ann, team)
  })
}

test "the summary and the report are mailed once, to the engineer who asked" with scenarios {
  with_team((ann, team) => {
    bo = sign_up("bo")
    _ = add_engineer(ann, team, "bo")
    since = checkpoint()
    run = run_path(team, upload(bo, team))
    expect delivery_of(bo, run) == "sent"

    received = last_as_reply(since.outgoing_calls("MAIL bo@example.com"))
    expect received.header("subject") == "bo.log, schema version 1: faults in 2 of 4 frames"
    expect received.contains("brake: 4 frames (2 ok, 1 replayed, 1 after a gap), and 1 dropped")
    expect received.contains(
      `filename="report.txt"` + "\n" + unzip(ann.get("{run}/report").bytes())
    )
    expect consistently(1m, () => since.outgoing_calls("MAIL").size == 1)
  })
}

test "a report of exactly 1 MiB is attached as text, and a longer one is compressed"
    with scenarios {
  (letters, bytes, file) = each((23, 1_048_576, "report.txt"), (24, 1_048_577, "report.txt.gz"))
  with_team((ann, team) => {
    since = checkpoint()
    run = run_path(team, upload(ann, team, "?\n".repeat(29_730), name: "x".repeat(letters)))
    expect delivery_of(ann, run) == "sent"
    expect unzip(ann.get("{run}/report").bytes()).size == bytes
    expect last_as_reply(since.outgoing_calls("MAIL")).contains("filename=\"{file}\"")
  })
}

test "a report that's too large to mail is replaced by where to download it" with scenarios {
  with_team((ann, team) => {
    kill()
    start(["MAX_ATTACHMENT_BYTES=1000"])
    since = checkpoint()
    expect delivery_of(ann, run_path(team, upload(ann, team, "?\n".repeat(50)))) == "sent"
    expect last_as_reply(since.outgoing_calls("MAIL")).contains("report.txt.gz")

    run = run_path(team, upload(ann, team, "?\n".repeat(1000)))
    expect delivery_of(ann, run) == "sent_without_report"
    received = last_as_reply(since.outgoing_calls("MAIL"))
    expect received.contains("{run}/report") and not received.contains("filename")
    expect unzip(ann.get("{run}/report").bytes()).count(": unreadable") == 1000
  })
}

test "a report waits out the relay's outage, and isn't mailed to someone who has left"
    with scenarios {
  with_team((ann, team) => {
    bo = sign_up("bo")
    bo_in_team = add_engineer(ann, team, "bo")
    set_peer("smtp", :down)
    (for_ann, for_bo) = (run_path(team, upload(ann, team)), run_path(team, upload(bo, team)))
    wait(1m)
    expect ann.delete(bo_in_team).status() == 204

    since = checkpoint()
    set_peer("smtp", :ok)
    expect delivery_of(ann, for_ann) == "sent" and delivery_of(ann, for_bo) == "not_sent"
    expect since.outgoing_calls("MAIL bo@example.com").is_empty()
  })
}

// A relay that's over its sending limit may answer 554, just as one that bans attachments does.
test "a report is still attached after the relay has refused all mail for a while" with scenarios {
  with_team((ann, team) => {
    set_peer("smtp", :status(each(451, 554)))
    run = run_path(team, upload(ann, team))
    wait(1h)
    set_peer("smtp", :ok)
    expect delivery_of(ann, run) == "sent"
  })
}

test "a mail is tried for 3 days, and then given up" with scenarios {
  with_team((ann, team) => {
    set_peer("smtp", each(:down, :stall, :status(451)))
    run = run_path(team, upload(ann, team))
    wait(20m)  // The days count from the first failure, which a longer wait's jumps would put off.
    wait(71h)
    expect ann.get(run).text_at("mail") == "pending"
    wait(2h)
    expect ann.get(run).text_at("mail") == "not_sent"

    since = checkpoint()
    set_peer("smtp", :ok, optional: true)
    wait(1h)
    expect since.outgoing_calls("MAIL").is_empty() and ann.get("{run}/report").status() == 200
  })
}

test "the summary comes within two hours if the relay hangs up on the report"
    with scenarios, Relay = FakeRelay { mood: :troubled(:hangs_up, 200_000) } {
  with_fake_relay((ann, team) => {
    run = run_path(team, upload(ann, team, "?\n".repeat(20_000)))
    wait(2h)
    expect ann.get(run).text_at("mail") == "sent_without_report" and Relay.mails.size == 1
    text = Relay.mails[0].text.replace("=\n", "")
    expect text.contains("faults in 20,000 of 20,000 frames") and text.contains("{run}/report")
    expect not text.contains("filename")
  })
}

test "the report comes once a relay that was down for 5 hours is back"
    with scenarios, Relay = FakeRelay { mood: :down } {
  with_fake_relay((ann, team) => {
    run = run_path(team, upload(ann, team, "?\n".repeat(20_000)))
    wait(5h)
    Relay.mood = :well
    expect delivery_of(ann, run) == "sent"
    wait(2h)
    expect Relay.mails.size == 1 and Relay.mails[0].text.contains(`filename="report.txt"`)
  })
}

test "however the relay fails on reports, each summary comes in the second hour"
    with scenarios, Relay = FakeRelay { mood: :well } {
  set_time_limit(5m)
  Relay.mood = :troubled(each(Trouble.all), 20_000)
  (run_count, restarts) = each((1, true), (12, false))
  with_fake_relay((ann, team) => {
    began = Clock.now()
    runs = List.filled_by(run_count, _ => run_path(team, upload(ann, team, "?\n".repeat(8000))))
    for _ in 0..4 {
      wait(30m, jumps: 30)
      if restarts {
        kill()
        start([])
      }
    }

    expect Relay.mails.all(it => it.at >= began + 1h and not it.text.contains("filename"))
    for run in runs {
      expect Relay.mails.count(it => it.text.replace("=\n", "").contains("{run}/report")) == 1
      expect delivery_of(ann, run) == "sent_without_report"
    }
  })
}

// A try can take minutes, so the relay may recover between tries or in the middle of one.
test "however the relay fails on all mail, and whenever it recovers, the report comes"
    with scenarios, Relay = FakeRelay { mood: :well } {
  set_time_limit(5m)
  Relay.mood = :troubled(each(Trouble.all), 0)
  minutes = each(90, 97, 104, 111)
  with_fake_relay((ann, team) => {
    run = run_path(team, upload(ann, team))
    wait(1m * minutes, jumps: minutes)
    Relay.mood = :well
    wait(30m, jumps: 30)
    expect ann.get(run).text_at("mail") == "sent"
    expect Relay.mails.count(it => it.text.contains("filename")) == 1
  })
}

test "a mail's hour of failing counts from its first failure, however late that is"
    with scenarios, Relay = FakeRelay { mood: :troubled(:never_answers, 0) } {
  with_fake_relay((ann, team) => {
    run = run_path(team, upload(ann, team, "?\n".repeat(1000)))
    _ = finished(ann, run)
    kill()
    wait(5h)
    Relay.mood = :troubled(:hangs_up, 20_000)
    start([])
    wait(55m)
    Relay.mood = :well
    expect delivery_of(ann, run) == "sent" and Relay.mails.size == 1
  })
}
