// These tests run the real server on a simulated network, disk and clock.
import gzip
import json
import streams
import tasks
import server/access_test { Customer }
import server/request_search
import server/scenarios {
  DiskFault, Reply, TestClient, anonymous, as_user, becomes_true, checkpoint, consistently,
  count_files_containing, kill, last_as_reply, mail_relay_address, main_host, power_loss,
  remove_file, served_routes, set_disk_fault, set_peer, start, stored_rows, wait, write_file,
}
import server/two_worlds
import ./fake_relay { FakeRelay, Relay, Trouble }
import ./schema { Schema, Sender }

fn with_server(scene: fn()) {
  scenarios.run(
    main,
    settings: ["SMTP={mail_relay_address("smtp")}", "MAIL_FROM=rig@example.com"],
    scene,
  )
}

fn mailed_code(name: Str) -> Text {
  since = checkpoint()
  expect anonymous()
      .post("/codes", json.object().put("email", "{name}@example.com").finish())
      .status()
    == 202
  expect becomes_true(20s, () => not since.outgoing_calls("MAIL {name}@example.com").is_empty())
  last_as_reply(since.outgoing_calls("MAIL {name}@example.com")).body.words().last() else ""
}

fn credentials(name: Str) -> json.Writer {
  json.object().put("email", "{name}@example.com").put("password", "{name} password")
}

fn join(name: Str, code: Str) -> Reply {
  anonymous().post("/join", credentials(name).put("code", code).finish())
}

fn sign_up(name: Str) -> TestClient { as_user(name).with_login(join(name, mailed_code(name))) }

fn log_in(name: Str) -> TestClient {
  as_user(name).with_login(anonymous().post("/login", credentials(name).finish()))
}

test "only someone who can read an address's mail can sign up with it" with scenarios {
  with_server(() => {
    (for_ann, for_bo) = (mailed_code("ann"), mailed_code("bo"))
    expect join("ann", for_bo).status() == 403
    expect join("ann", for_ann).status() == 201
    expect join("ann", for_bo).status() == 403
    expect log_in("ann").post("/logout", "").status() == 204
  })
}

test "an engineer starts up to 20 teams, each with a name of one line" with scenarios {
  with_server(() => {
    ann = sign_up("ann")
    expect ann.post("/teams", `{"name":"a\nb"}`).status() == 400
    for _ in 0..20 {
      expect ann.post("/teams", `{"name":"Chassis"}`).status() == 201
    }

    expect ann.post("/teams", `{"name":"Chassis"}`).text_at("error") == "too_many_teams"
  })
}

// Returns the new team's path.
fn start_team(founder: TestClient) -> Text {
  id = founder.post("/teams", json.object().put("name", "{founder.name}'s team").finish())
    .text_at("id")
  "/teams/{id}"
}

fn invite(by: TestClient, team: Str, name: Str) -> Reply {
  by.post("{team}/engineers", json.object().put("email", "{name}@example.com").finish())
}

// Returns the path that removes them again.
fn add_engineer(by: TestClient, team: Str, name: Str) -> Text {
  "{team}/engineers/{invite(by, team, name).text_at("id")}"
}

test "a colleague is in the team from when they're added until they're removed" with scenarios {
  with_server(() => {
    (ann, bo) = (sign_up("ann"), sign_up("bo"))
    team = start_team(ann)
    expect bo.post("{team}/engineers", `{"email":"bo@example.com"}`).status() == 404
    expect ann.post("{team}/engineers", `{"email":"nobody@example.com"}`).status() == 404

    bo_in_team = add_engineer(ann, team, "bo")
    expect add_engineer(ann, team, "Bo") == bo_in_team
    expect bo.get("/teams").text_at("items.0.name") == "ann's team"
    expect bo.get("{team}/engineers").int_at("items.size") == 2

    expect ann.delete(bo_in_team).status() == 204
    expect bo.get("{team}/engineers").status() == 404
    expect bo.get("/teams").int_at("items.size") == 0
  })
}

test "when a team's last two engineers leave at once, one has to stay" with scenarios {
  with_server(() => {
    people = [sign_up("ann"), sign_up("bo")]
    team = start_team(people[0])
    paths = people.map(person => add_engineer(people[0], team, person.name))
    statuses =
      simulate(only: [], () => tasks.map_index(2, i => people[i].delete(paths[i]).status()))
    expect statuses.sorted() == [204, 409]
  })
}

test "a team has up to 200 engineers, however many are added at once" with scenarios {
  set_time_limit(2m)
  with_server(() => {
    ann = sign_up("ann")
    team = start_team(ann)
    names = List.filled_by(202, i => sign_up("eng{i}").name)
    paths = names[..198].map(name => add_engineer(ann, team, name))

    replies = tasks.map(names[198..], name => invite(ann, team, name))
    expect replies.map(it => it.status()).sorted() == [201, 409, 409, 409]
    expect replies.count(it => it.contains("team_full")) == 3
    expect ann.get("{team}/engineers").int_at("items.size") == 200

    // Someone who's in the team already takes no more room, and someone who leaves makes room.
    expect invite(ann, team, "eng0").status() == 201 and ann.delete(paths[0]).status() == 204
    refused = replies.find_where(it => it.status() == 409) else panic("three were refused")
    expect invite(ann, team, names[198 + refused]).status() == 201
  })
}

// Its frames have the counter first and the checksum last.
fn publish(by: TestClient, team: Str, sender: Str = "brake", length: Int = 3) -> Reply {
  layout = Sender { name: sender, length, counter_byte: 0, checksum_byte: length - 1 }
  by.post("{team}/schemas", json.encode(Schema { senders: [layout] }))
}

test "schemas that are published together each get a version of their own" with scenarios {
  with_server(() => {
    ann = sign_up("ann")
    team = start_team(ann)
    expect ann.post("{team}/schemas", `{"senders":[]}`).status() == 400

    replies = simulate(only: [], () => tasks.map_index(3, i => publish(ann, team, length: 2 + i)))
    expect ann.get("{team}/schemas").json_at("versions") == "[1,2,3]"
    for i, reply in replies {
      expect ann.get("{team}/schemas/{reply.int_at("version")}").int_at("senders.0.length") == 2 + i
    }

    expect ann.get("{team}/schemas/4").status() == 404
  })
}

// `timing` is the JSON of any more fields, each after a comma.
fn brake_with(timing: Str) -> Text {
  `{"name":"brake","length":3,"checksum_byte":2,"counter_byte":0,"counter_nibble":"low"`
    + timing
    + "}"
}

fn publish_json(by: TestClient, team: Str, senders: [Text]) -> Reply {
  by.post("{team}/schemas", `{"senders":[` + senders.join(",") + "]}")
}

test "a sender may have a period, and with it a tolerance" with scenarios {
  with_server(() => {
    ann = sign_up("ann")
    team = start_team(ann)
    refused: List<Text> = [
      `,"period_ms":0`,
      `,"period_ms":2.5`,
      `,"period_ms":60001`,
      `,"period_ms":"10"`,
      `,"period_ms":null`,
      `,"period_ms":10,"tolerance_percent":101`,
      `,"period_ms":10,"tolerance_percent":-1`,
      `,"period_ms":10,"tolerance_percent":2.5`,
      `,"period_ms":10,"tolerance_percent":null`,
      `,"tolerance_percent":10`,
    ]
    for timing in refused {
      expect publish_json(ann, team, [brake_with(timing)]).status() == 400
    }

    expect ann.get("{team}/schemas").json_at("versions") == "[]"

    accepted: List<Text> = [
      `,"period_ms":60000,"tolerance_percent":0`,
      `,"period_ms":1,"tolerance_percent":100`,
      `,"period_ms":10`,
      "",
    ]
    for timing in accepted {
      version = publish_json(ann, team, [brake_with(timing)]).int_at("version")
      expect ann.get("{team}/schemas/{version}").json_at("senders.0") == brake_with(timing)
    }
  })
}

// `list` is the JSON of the schema's `ignore`.
fn publish_ignoring(by: TestClient, team: Str, list: Str, sender: Str = brake_with("")) -> Reply {
  by.post("{team}/schemas", `{"senders":[` + sender + `],"ignore":` + list + "}")
}

test "a schema may list senders to ignore, and is fetched as it was published" with scenarios {
  with_server(() => {
    ann = sign_up("ann")
    team = start_team(ann)
    refused: List<Text> = [
      `[""]`,
      `["a b"]`,
      `["*x"]`,
      `["x**"]`,
      `["x*y"]`,
      `["**"]`,
      `["é*"]`,
      `["tester",null]`,
      "[7]",
      json.encode(["x".repeat(65)]),
      json.encode(["x".repeat(64) + "*"]),
      json.encode(List.filled_by(257, i => "ecu{i}")),
      `"tester"`,
      "null",
    ]
    for list in refused { expect publish_ignoring(ann, team, list).status() == 400 }
    expect ann.get("{team}/schemas").json_at("versions") == "[]"

    accepted: List<Text> = [
      `["tester","0x7E*","tester"]`,
      "[]",
      `["*","brake","a_b-c.d*"]`,
      json.encode(["x".repeat(64), "x".repeat(63) + "*"]),
      json.encode(List.filled_by(256, i => "ecu{i}")),
    ]
    for list in accepted {
      published = publish_ignoring(ann, team, list)
      expect published.json_at("ignore") == list
      expect ann.get("{team}/schemas/{published.int_at("version")}").json_at("ignore") == list
    }

    expect ann.get("{team}/schemas/{publish(ann, team).int_at("version")}").body
      == `{"version":6,"senders":[` + brake_with("") + "]}"
  })
}

test "a team has up to 1,000 schema versions, however many are published at once" with scenarios {
  set_time_limit(2m)
  with_server(() => {
    ann = sign_up("ann")
    team = start_team(ann)
    for version in 1..1000 { expect publish(ann, team).int_at("version") == version }

    replies = tasks.map_index(3, _ => publish(ann, team))
    expect replies.map(it => it.status()).sorted() == [201, 409, 409]
    expect replies.count(it => it.contains("too_many_versions")) == 2
    expect ann.get("{team}/schemas").int_at("versions.size") == 1000
    expect publish(ann, start_team(ann)).int_at("version") == 1
  })
}

// The counter wraps, a frame is replayed, and then one is dropped.
const sample_log = """
  0.00 brake 0f11df
  0.01 brake 0011ee
  0.02 brake 0011ee
  0.03 brake 0211ec
  """

fn upload(by: TestClient, team: Str, log: Str = sample_log) -> Reply {
  by.post("{team}/logs?name={by.name}.log&schema=1", log, :text)
}

// Returns the path of a new team that has version 1 of its schema.
fn team_with_schema(founder: TestClient) -> Text {
  team = start_team(founder)
  expect publish(founder, team).status() == 201
  team
}

test "a log is kept through a power failure, until it's deleted" with scenarios {
  with_server(() => {
    ann = sign_up("ann")
    team = team_with_schema(ann)
    id = upload(ann, team).text_at("log")

    power_loss()
    start([])
    expect ann.get("{team}/logs").int_at("items.0.bytes") == sample_log.size
    expect count_files_containing(sample_log) == 1

    expect ann.delete("{team}/logs/{id}").status() == 204
    expect ann.get("{team}/logs").int_at("items.size") == 0
    expect becomes_true(1m, () => count_files_containing(sample_log) == 0)
  })
}

test "someone who is removed while they upload saves nothing" with scenarios {
  with_server(() => {
    (ann, bo) = (sign_up("ann"), sign_up("bo"))
    team = team_with_schema(ann)
    bo_in_team = add_engineer(ann, team, "bo")
    (uploaded, _) = tasks.all(
      () => upload(bo.with_slow_body(10s), team),
      () => {
        wait(5s)
        expect ann.delete(bo_in_team).status() == 204
      },
    )
    expect uploaded.status() == 404
    expect ann.get("{team}/logs").int_at("items.size") == 0
  })
}

fn run_path(team: Str, started: Reply) -> Text {
  "{team}/logs/{started.text_at("log")}/runs/{started.text_at("run")}"
}

fn finished(by: TestClient, run: Str) -> Reply {
  expect becomes_true(1m, () => by.get(run).text_at("status") != "queued")
  by.get(run)
}

fn unzip(packed: [u8]) -> Text {
  var unpacker = gzip.Decompressor.new(:gzip, system.no_limit), at: Size = 0, text = List<u8>()
  while unpacker.next(() => streams.next_from(packed, edit at)) is some(chunk) {
    text.extend(chunk)
  }

  text.utf8_lossy()
}

test "an uploaded log is checked, and its report can be downloaded" with scenarios {
  with_server(() => {
    ann = sign_up("ann")
    expect upload(ann, start_team(ann)).status() == 404  // That team has no schema.
    team = team_with_schema(ann)
    run = run_path(team, upload(ann, team))

    shown = finished(ann, run)
    expect shown.text_at("result") == "faults in 2 of 4 frames"
    expect shown.int_at("tally.senders.0.tally.dropped") == 1
    expect unzip(ann.get("{run}/report").bytes()).starts_with("""
      Bus log conformance report
      Log: ann.log
      Schema version: 1

      Faults
      frame 3, line 3, time 0.02, brake: replay
      frame 4, line 4, time 0.03, brake: 1 frame dropped after counter 0

      Tally
      """)
  })
}

test "an empty log doesn't conform" with scenarios {
  with_server(() => {
    ann = sign_up("ann")
    team = team_with_schema(ann)
    expect finished(ann, run_path(team, upload(ann, team, ""))).text_at("result")
      == "the log has no frames"
  })
}

test "a kept log is run again against a newer schema, and both reports stay" with scenarios {
  with_server(() => {
    ann = sign_up("ann")
    team = team_with_schema(ann)
    uploaded = upload(ann, team, "0 brake 000000ff")
    runs = "{team}/logs/{uploaded.text_at("log")}/runs"
    expect ann.post(runs, `{"schema":2}`).status() == 404

    kill()
    start([])
    expect publish(ann, team, length: 4).int_at("version") == 2
    second = run_path(team, ann.post(runs, `{"schema":2}`))
    expect finished(ann, second).text_at("result") == "conforms, with no faults in 1 frame"
    expect finished(ann, run_path(team, uploaded)).int_at("tally.total.wrong_length") == 1
    expect ann.get(runs).int_at("items.0.schema") == 2
      and ann.get(runs).int_at("items.1.schema") == 1
  })
}

test "a log that's deleted as it's run again leaves nothing behind" with scenarios {
  with_server(() => {
    ann = sign_up("ann")
    team = team_with_schema(ann)
    log = "{team}/logs/{upload(ann, team).text_at("log")}"
    (again, deleted) = simulate(only: [], () => {
      replies = tasks.all(() => ann.post("{log}/runs", `{"schema":1}`), () => ann.delete(log))
      wait(5s)
      replies
    })

    expect again.status() is 202 | 404 and deleted.status() == 204
    expect stored_rows("runs").is_empty() and count_files_containing(sample_log) == 0
  })
}

test "a log has up to 100 runs, and can be deleted with them on a full disk" with scenarios {
  with_server(() => {
    ann = sign_up("ann")
    team = team_with_schema(ann)
    log = "{team}/logs/{upload(ann, team).text_at("log")}"
    replies = tasks.map_index(102, _ => ann.post("{log}/runs", `{"schema":1}`))
    expect replies.count(it => it.status() == 202) == 99
    expect replies.count(it => it.status() == 409 and it.contains("too_many_runs")) == 3

    wait(each(0s, 1m))
    set_free_bytes(0)
    expect ann.delete(log).status() == 204 and stored_rows("runs").is_empty()
  })
}

test "one team's backlog doesn't hold up another team" with scenarios {
  with_server(() => {
    (ann, bo) = (sign_up("ann"), sign_up("bo"))
    (busy, quiet) = (team_with_schema(ann), team_with_schema(bo))
    runs = "{busy}/logs/{upload(ann, busy).text_at("log")}/runs"

    // Computing takes no time in a scene, but saving a report now does.
    set_disk_fault(:slow(500ms))
    _ = tasks.map_index(30, _ => ann.post(runs, `{"schema":1}`))
    expect finished(bo, run_path(quiet, upload(bo, quiet))).text_at("status") == "done"
    expect ann.get(runs).body.count(`"queued"`) >= 20
  })
}

fn delivery_of(by: TestClient, run: Str) -> Text {
  expect becomes_true(20m, () => by.get(run).text_at("mail") != "pending")
  by.get(run).text_at("mail")
}

test "the summary and the report are mailed once, to the engineer who asked" with scenarios {
  with_server(() => {
    (ann, bo) = (sign_up("ann"), sign_up("bo"))
    team = team_with_schema(ann)
    _ = add_engineer(ann, team, "bo")
    since = checkpoint()
    run = run_path(team, upload(bo, team))
    expect delivery_of(bo, run) == "sent"

    received = last_as_reply(since.outgoing_calls("MAIL bo@example.com"))
    expect received.header("subject") == "bo.log, schema version 1: faults in 2 of 4 frames"
    expect received.contains("brake: 4 frames (2 ok, 1 replayed, 1 after a gap), and 1 dropped")
    expect received.contains(
      `filename="report.txt"` + "\n" + unzip(ann.get("{run}/report").bytes())
    )
    expect consistently(1m, () => since.outgoing_calls("MAIL").size == 1)
  })
}

test "a silence is in the run, the report and the mail, under a schema with a period"
    with scenarios {
  with_server(() => {
    ann = sign_up("ann")
    team = start_team(ann)
    horn = brake_with("").replace("brake", "horn")
    expect publish_json(ann, team, [brake_with(`,"period_ms":10`), horn]).status() == 201
    expect publish_json(ann, team, [brake_with(""), horn]).status() == 201

    since = checkpoint()
    uploaded =
      upload(ann, team, "0 horn 0000ff\n0.50 brake 0232cb\n0.51 brake 0333c9\n3600 horn 0101fd\n")
    run = run_path(team, uploaded)
    expect delivery_of(ann, run) == "sent"
    shown = ann.get(run)
    expect shown.text_at("result") == "no faults in 4 frames, but 2 silences"
    expect ["ok", "early", "late", "silences"].map(name => shown.int_at("tally.total.{name}"))
      == [4, 0, 0, 2]
    expect shown.int_at("tally.senders.0.tally.silences") == 2

    received = last_as_reply(since.outgoing_calls("MAIL"))
    expect received.contains("brake: 2 frames (2 ok), and 2 silences")
    expect received.contains("frame 2, line 2, time 0.50, brake: silent for the first 0.500000 s")

    again = run_path(team, ann.post("{team}/logs/{uploaded.text_at("log")}/runs", `{"schema":2}`))
    expect finished(ann, again).text_at("result") == "conforms, with no faults in 4 frames"
    expect not unzip(ann.get("{again}/report").bytes()).contains("silen")
  })
}

test "a kept log conforms once its schema ignores the tester" with scenarios {
  with_server(() => {
    ann = sign_up("ann")
    team = team_with_schema(ann)
    expect publish_ignoring(ann, team, "[]").int_at("version") == 2
    expect publish_ignoring(ann, team, `["tester"]`).int_at("version") == 3
    log =
      "0.00 brake 0000ff\n0.004 tester 02\n0.005 tester 02\n0.01 brake 0101fd\n0.02 brake 0202fb"
    uploaded = upload(ann, team, log)
    runs = "{team}/logs/{uploaded.text_at("log")}/runs"
    for run in [run_path(team, uploaded), run_path(team, ann.post(runs, `{"schema":2}`))] {
      expect delivery_of(ann, run) == "sent"
      expect ann.get(run).text_at("result") == "faults in 2 of 5 frames"
      expect ann.get(run).int_at("tally.total.ignored") == 0
      expect not unzip(ann.get("{run}/report").bytes()).contains("ignored")
    }

    kill()
    start([])
    since = checkpoint()
    run = run_path(team, ann.post(runs, `{"schema":3}`))
    expect delivery_of(ann, run) == "sent"
    shown = ann.get(run)
    expect shown.text_at("result") == "conforms, with no faults in 5 frames; 2 frames ignored"
    expect shown.int_at("tally.total.ok") == 3 and shown.int_at("tally.total.ignored") == 2

    received = last_as_reply(since.outgoing_calls("MAIL"))
    expect received.header("subject") == "ann.log, schema version 3: {shown.text_at("result")}"
    expect received.contains("(other): 2 frames (2 ignored)")
    expect received.contains("Faults\nnone\n") and received.contains("dropped  ignored\n")
  })
}

test "a report that's too large to mail is replaced by where to download it" with scenarios {
  with_server(() => {
    kill()
    start(["MAX_ATTACHMENT_BYTES=1000"])
    ann = sign_up("ann")
    team = team_with_schema(ann)
    since = checkpoint()
    expect delivery_of(ann, run_path(team, upload(ann, team, "?\n".repeat(50)))) == "sent"
    expect last_as_reply(since.outgoing_calls("MAIL")).contains("report.txt.gz")

    run = run_path(team, upload(ann, team, "?\n".repeat(1000)))
    expect delivery_of(ann, run) == "sent_without_report"
    received = last_as_reply(since.outgoing_calls("MAIL"))
    expect received.contains("{run}/report") and not received.contains("filename")
    expect unzip(ann.get("{run}/report").bytes()).count(": unreadable") == 1000
  })
}

test "a report waits out the relay's outage, and isn't mailed to someone who has left"
    with scenarios {
  with_server(() => {
    (ann, bo) = (sign_up("ann"), sign_up("bo"))
    team = team_with_schema(ann)
    bo_in_team = add_engineer(ann, team, "bo")
    set_peer("smtp", :down)
    (for_ann, for_bo) = (run_path(team, upload(ann, team)), run_path(team, upload(bo, team)))
    wait(1m)
    expect ann.delete(bo_in_team).status() == 204

    since = checkpoint()
    set_peer("smtp", :ok)
    expect delivery_of(ann, for_ann) == "sent" and delivery_of(ann, for_bo) == "not_sent"
    expect since.outgoing_calls("MAIL bo@example.com").is_empty()
  })
}

// A relay that's over its sending limit may answer 554, just as one that bans attachments does.
test "a report is still attached after the relay has refused all mail for a while" with scenarios {
  with_server(() => {
    ann = sign_up("ann")
    team = team_with_schema(ann)
    set_peer("smtp", :status(each(451, 554)))
    run = run_path(team, upload(ann, team))
    wait(1h)
    set_peer("smtp", :ok)
    expect delivery_of(ann, run) == "sent"
  })
}

// Plays a scene in which Ann has a team, and mail goes to the fake relay.
fn with_fake_relay(scene: fn(TestClient, Text)) {
  settings: [Str] = ["SMTP={mail_relay_address("smtp")}", "MAIL_FROM=rig@example.com"]
  scenarios.run(main, settings: settings, beside: fake_relay.serve, () => {
    ann = sign_up("ann")
    team = team_with_schema(ann)
    kill()
    start(["SMTP=127.0.0.1:{fake_relay.port}", "SMTP_TLS=false"])
    scene(ann, team)
  })
}

test "the summary comes within two hours if the relay hangs up on the report"
    with scenarios, Relay = FakeRelay { mood: :troubled(:hangs_up, 200_000) } {
  with_fake_relay((ann, team) => {
    run = run_path(team, upload(ann, team, "?\n".repeat(20_000)))
    wait(2h)
    expect ann.get(run).text_at("mail") == "sent_without_report" and Relay.mails.size == 1
    text = Relay.mails[0].text.replace("=\n", "")
    expect text.contains("faults in 20,000 of 20,000 frames") and text.contains("{run}/report")
    expect not text.contains("filename")
  })
}

test "the report comes once a relay that was down for 5 hours is back"
    with scenarios, Relay = FakeRelay { mood: :down } {
  with_fake_relay((ann, team) => {
    run = run_path(team, upload(ann, team, "?\n".repeat(20_000)))
    wait(5h)
    Relay.mood = :well
    expect delivery_of(ann, run) == "sent"
    wait(2h)
    expect Relay.mails.size == 1 and Relay.mails[0].text.contains(`filename="report.txt"`)
  })
}

test "however the relay fails on reports, each summary comes in the second hour"
    with scenarios, Relay = FakeRelay { mood: :well } {
  set_time_limit(5m)
  Relay.mood = :troubled(each(Trouble.all), 20_000)
  (run_count, restarts) = each((1, true), (12, false))
  with_fake_relay((ann, team) => {
    began = Clock.now()
    runs = List.filled_by(run_count, _ => run_path(team, upload(ann, team, "?\n".repeat(8000))))
    for _ in 0..4 {
      wait(30m, jumps: 30)
      if restarts {
        kill()
        start([])
      }
    }

    expect Relay.mails.all(it => it.at >= began + 1h and not it.text.contains("filename"))
    for run in runs {
      expect Relay.mails.count(it => it.text.replace("=\n", "").contains("{run}/report")) == 1
      expect delivery_of(ann, run) == "sent_without_report"
    }
  })
}

// A try can take minutes, so the relay may recover between tries or in the middle of one.
test "however the relay fails on all mail, and whenever it recovers, the report comes"
    with scenarios, Relay = FakeRelay { mood: :well } {
  set_time_limit(5m)
  Relay.mood = :troubled(each(Trouble.all), 0)
  minutes = each(90, 97, 104, 111)
  with_fake_relay((ann, team) => {
    run = run_path(team, upload(ann, team))
    wait(1m * minutes, jumps: minutes)
    Relay.mood = :well
    wait(30m, jumps: 30)
    expect ann.get(run).text_at("mail") == "sent"
    expect Relay.mails.count(it => it.text.contains("filename")) == 1
  })
}

test "a mail's hour of failing counts from its first failure, however late that is"
    with scenarios, Relay = FakeRelay { mood: :troubled(:never_answers, 0) } {
  with_fake_relay((ann, team) => {
    run = run_path(team, upload(ann, team, "?\n".repeat(1000)))
    _ = finished(ann, run)
    kill()
    wait(5h)
    Relay.mood = :troubled(:hangs_up, 20_000)
    start([])
    wait(55m)
    Relay.mood = :well
    expect delivery_of(ann, run) == "sent" and Relay.mails.size == 1
  })
}

test "an engineer is told if there's no room for a log or for its report" with scenarios {
  with_server(() => {
    kill()
    start(["TEAM_QUOTA_BYTES=100"])
    ann = sign_up("ann")
    team = team_with_schema(ann)
    expect upload(ann, team, "?".repeat(101)).text_at("error") == "over_quota"

    since = checkpoint()
    run = run_path(team, upload(ann, team))
    expect delivery_of(ann, run) == "sent_without_report"
    expect last_as_reply(since.outgoing_calls("MAIL")).contains("reports fill their quota")
    expect ann.get(run).text_at("status") == "failed" and ann.get("{run}/report").status() == 409
  })
}

test "a mail is tried for 3 days, and then given up" with scenarios {
  with_server(() => {
    ann = sign_up("ann")
    team = team_with_schema(ann)
    set_peer("smtp", each(:down, :stall, :status(451)))
    run = run_path(team, upload(ann, team))
    wait(20m)  // The days count from the first failure, which a longer wait's jumps would put off.
    wait(71h)
    expect ann.get(run).text_at("mail") == "pending"
    wait(2h)
    expect ann.get(run).text_at("mail") == "not_sent"

    since = checkpoint()
    set_peer("smtp", :ok, optional: true)
    wait(1h)
    expect since.outgoing_calls("MAIL").is_empty() and ann.get("{run}/report").status() == 200
  })
}

type Damage = missing | cut_short | changed

// A change replaces `part` with other bytes of the same length.
fn damage_stored(contents: [u8], damage: Damage, part: [u8], changed_to: [u8]) {
  files = main_host().edit_disk(disk => disk.files.entry_list())
  file = files.first_where(it => it.value.starts_with(contents)) else panic("it was stored")
  match damage {
    :missing => remove_file(file.key)
    :cut_short => write_file(file.key, file.value[..36])
    :changed => write_file(file.key, file.value.replace(part, changed_to))
  }
}

test "a run of a damaged log is tried for 6 hours, and then its engineer is told" with scenarios {
  damage = each(Damage.all)
  with_server(() => {
    ann = sign_up("ann")
    team = team_with_schema(ann)
    uploaded = upload(ann, team)
    expect delivery_of(ann, run_path(team, uploaded)) == "sent"
    damage_stored(sample_log, damage, part: "0211ec", changed_to: "0111ed")
    run = run_path(team, ann.post("{team}/logs/{uploaded.text_at("log")}/runs", `{"schema":1}`))

    since = checkpoint()
    wait(5h + 50m)
    expect ann.get(run).text_at("status") == "queued" and since.outgoing_calls("MAIL").is_empty()
    wait(40m)
    expect ann.get(run).text_at("status") == "failed" and ann.get("{run}/report").status() == 409
    expect delivery_of(ann, run) == "sent_without_report"
    mails = since.outgoing_calls("MAIL ann@example.com")
    expect mails.size == 1 and mails[0].contains("because of an error on the server")
  })
}

test "the summary comes within two hours if the stored report is damaged" with scenarios {
  damage = each(Damage.all)
  with_server(() => {
    ann = sign_up("ann")
    team = team_with_schema(ann)
    set_peer("smtp", :down)
    run = run_path(team, upload(ann, team))
    _ = finished(ann, run)
    packed = ann.get("{run}/report").bytes()
    damage_stored(packed, damage, part: packed[20..26], changed_to: "damage")

    since = checkpoint()
    set_peer("smtp", :ok)
    wait(2h)
    expect ann.get(run).text_at("mail") == "sent_without_report"
    mails = since.outgoing_calls("MAIL ann@example.com")
    expect mails.size == 1 and mails[0].contains("Result: faults in 2 of 4 frames")
    expect not mails[0].contains("filename")
  })
}

test "a run outlasts a disk that fails for longer than 6 hours" with scenarios {
  fault = each(DiskFault.full, :error)
  with_server(() => {
    ann = sign_up("ann")
    team = team_with_schema(ann)
    set_disk_fault(:slow(500ms))
    run = run_path(team, upload(ann, team))
    set_disk_fault(fault)
    wait(8h)
    expect ann.get(run).text_at("status") == "queued"
    set_disk_fault(:ok)
    expect delivery_of(ann, run) == "sent"
  })
}

// Uploads a log, and leaves this much of the disk free before it can be checked.
fn upload_and_fill_disk(by: TestClient, team: Str, log: Str, free_bytes: Int) -> Text {
  set_disk_fault(:slow(500ms))
  run = run_path(team, upload(by, team, log))
  set_free_bytes(free_bytes)
  set_disk_fault(:ok)
  run
}

fn set_free_bytes(bytes: Int) {
  main_host().edit_disk(disk => { disk.free_bytes = bytes })
}

test "a run waits for days on a nearly full disk, and is mailed once there's room" with scenarios {
  with_server(() => {
    ann = sign_up("ann")
    team = team_with_schema(ann)
    since = checkpoint()
    run = upload_and_fill_disk(ann, team, sample_log, free_bytes: 900_000)
    for time in [8h, 96h] {
      wait(time)
      expect ann.get(run).text_at("status") == "queued" and since.outgoing_calls("MAIL").is_empty()
    }

    set_free_bytes(1 << 30)
    expect delivery_of(ann, run) == "sent" and ann.get(run).text_at("status") == "done"
    mails = since.outgoing_calls("MAIL ann@example.com")
    expect mails.size == 1 and mails[0].contains(unzip(ann.get("{run}/report").bytes()))
  })
}

// These leave room for nothing, for a row or two, for many rows, and for all but a file.
const shortages = [0, 630, 20_000, 1 << 20]

test "however the disk's room comes and goes, no run is given up" with scenarios {
  set_time_limit(5m)
  (first, second, restarts) = (each(shortages), each(shortages), each(false, true))
  with_server(() => {
    ann = sign_up("ann")
    team = team_with_schema(ann)
    run = upload_and_fill_disk(ann, team, sample_log, first)
    wait(7h, jumps: 10)
    set_free_bytes(second)
    wait(7h, jumps: 10)
    if restarts { kill() }
    set_free_bytes(1 << 30)
    if restarts { start([]) }
    expect delivery_of(ann, run) == "sent"
  })
}

// The report takes 1,360,000 bytes, and 1 MiB is kept for rows. So the room runs out partway.
test "a run waits while the disk has room for only part of its report" with scenarios {
  set_time_limit(5m)
  free_bytes = each(1_300_000, 1_900_000)
  with_server(() => {
    ann = sign_up("ann")
    team = team_with_schema(ann)
    run = upload_and_fill_disk(ann, team, "?\n".repeat(400_000), free_bytes)
    wait(8h, jumps: 4)
    expect ann.get(run).text_at("status") == "queued"
    set_free_bytes(1 << 30)
    expect delivery_of(ann, run) == "sent"
  })
}

// This runs many times, each with a different fault inside `simulate`: a crash, a power loss, a
// full disk, a failed sync, or trouble with the relay.
test "whatever fails, an upload is kept once and its whole report is mailed" with scenarios {
  set_time_limit(5m)
  with_server(() => {
    ann = sign_up("ann")
    team = team_with_schema(ann)
    uploader = ann.with_header("idempotency-key", "first upload")
    since = checkpoint()
    first = simulate(() => {
      reply = upload(uploader, team)
      wait(2s)
      reply
    })

    if first.end is :status(202) { expect ann.get("{team}/logs").contains(first.text_at("log")) }

    // A client that got no reply can't tell if its log was saved, so it tries again.
    run = run_path(team, upload(uploader, team))
    expect ann.get("{team}/logs").int_at("items.size") == 1
    expect delivery_of(ann, run) == "sent"

    // The mail may come twice, but with the same id.
    mails = since.outgoing_calls("MAIL ann@example.com")
    text = unzip(ann.get("{run}/report").bytes())
    expect text.ends_with("Result: faults in 2 of 4 frames\n") and not mails.is_empty()
    expect mails.all(
      it => it.contains(text) and it.header("message-id") == mails[0].header("message-id")
    )
  })
}

// Creates one team, for the tests below. They find each route by themselves.
fn set_up_customer(name: Str) -> Customer {
  (owner, colleague, leaver) = (sign_up(name), sign_up("{name}.stays"), sign_up("{name}.leaves"))
  team = start_team(owner)
  timed = brake_with(`,"period_ms":10,"tolerance_percent":5`).replace("brake", name)
  expect publish_ignoring(owner, team, json.encode(["{name}.tester"]), timed).status() == 201
  _ = finished(owner, run_path(team, upload(owner, team)))

  // The test has the owner repeat the first request to each route, so those mustn't be about the
  // leaver, who would rightly be let back in, or removed too soon.
  expect owner.delete(add_engineer(owner, team, colleague.name)).status() == 204
  _ = add_engineer(owner, team, colleague.name)
  removal = owner.new_request("DELETE", add_engineer(owner, team, leaver.name), "")
  Customer { people: [owner, colleague], leavers: [(leaver, removal)] }
}

test "each route keeps teams apart" with scenarios {
  set_time_limit(5m)
  access_test.run(with_server, set_up_customer)
}

test "each route under /teams refuses a caller who isn't signed in" with scenarios {
  with_server(() => {
    ann = sign_up("ann")
    team = team_with_schema(ann)
    uploaded = upload(ann, team)
    routes = served_routes().filter(((_, pattern)) => pattern.starts_with("/teams"))
    expect routes.size >= 15
    for (method, pattern) in routes {
      path = pattern
        .replace("/teams/:team", team)
        .replace(":log", uploaded.text_at("log"))
        .replace(":run", uploaded.text_at("run"))
        .replace(":version", "1")
      expect anonymous().call(method, path, "").status() == 401
    }
  })
}

// The scene is played with and without Ann's secret, and Bo has to be sent the same bytes.
// He has rows of his own, so that his lists, counts and version numbers are compared too.
test "an outsider can't tell that a team has a schema, a log or a report" with scenarios {
  set_time_limit(10m)
  two_worlds.run(with_server, worlds => {
    (ann, bo) = (sign_up("ann"), sign_up("bo"))
    (anns, bos) = (team_with_schema(ann), team_with_schema(bo))
    _ = finished(bo, run_path(bos, upload(bo, bos)))
    secret = worlds.secretly(owner: ann, outsiders: [bo], () => {
      expect publish(ann, anns, sender: "prototype").int_at("version") == 2
      uploaded = upload(ann, anns)
      expect delivery_of(ann, run_path(anns, uploaded)) == "sent"
      uploaded
    })

    expect bo.delete(add_engineer(ann, anns, "ann")).status() == 404
    for team in [anns, bos] {
      run = run_path(team, secret)
      worlds.also_get(["{team}/schemas/2", run, "{run}/report"])
    }
  })
}

// This sends thousands of generated requests, and fails if one breaks a rule in state.stet, causes
// a panic or gets a 500.
test "no sequence of requests breaks a rule" (seed: request_search.Seed) with scenarios {
  set_time_limit(5m)
  request_search.run(with_server, seed, set_up_customer)
}
