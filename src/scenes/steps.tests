// The steps that scenes in several files take.
import gzip
import json
import streams
import system
import server/scenarios {
  Reply, TestClient, anonymous, as_user, becomes_true, checkpoint, last_as_reply, main_host,
}
import /src/main { with_server }

// Plays a scene in which Ann has a team with no schema. The scene gets her, and the team's path.
pub fn with_new_team(scene: fn(TestClient, Text)) {
  with_server(() => {
    ann = sign_up("ann")
    scene(ann, start_team(ann))
  })
}

// The same, but the team has version 1 of its schema.
pub fn with_team(scene: fn(TestClient, Text)) {
  with_server(() => {
    ann = sign_up("ann")
    scene(ann, team_with_schema(ann))
  })
}

pub fn mailed_code(name: Str) -> Text {
  since = checkpoint()
  expect anonymous()
      .post("/codes", json.object().put("email", "{name}@example.com").finish())
      .status()
    == 202
  expect becomes_true(20s, () => not since.outgoing_calls("MAIL {name}@example.com").is_empty())
  last_as_reply(since.outgoing_calls("MAIL {name}@example.com")).body.words().last() else ""
}

pub fn credentials(name: Str) -> json.Writer {
  json.object().put("email", "{name}@example.com").put("password", "{name} password")
}

pub fn join(name: Str, code: Str) -> Reply {
  anonymous().post("/join", credentials(name).put("code", code).finish())
}

pub fn sign_up(name: Str) -> TestClient { as_user(name).with_login(join(name, mailed_code(name))) }

// Returns the new team's path.
pub fn start_team(founder: TestClient) -> Text {
  id = founder.post("/teams", json.object().put("name", "{founder.name}'s team").finish())
    .text_at("id")
  "/teams/{id}"
}

pub fn invite(by: TestClient, team: Str, name: Str) -> Reply {
  by.post("{team}/engineers", json.object().put("email", "{name}@example.com").finish())
}

// Returns the path that removes them again.
pub fn add_engineer(by: TestClient, team: Str, name: Str) -> Text {
  "{team}/engineers/{invite(by, team, name).text_at("id")}"
}

// The JSON of a sender whose frames have the counter first and the checksum last. `timing` is the
// JSON of any more fields, each after a comma.
pub fn sender(name: Str, length: Int = 3, timing: Str = "") -> Text {
  layout = "\"length\":{length},\"checksum_byte\":{length - 1},\"counter_byte\":0"
  "\{\"name\":\"{name}\",{layout},\"counter_nibble\":\"low\"{timing}}"
}

// The senders and the ignore list are JSON, so that a test can send what no Schema could hold.
pub fn publish(
  by: TestClient,
  team: Str,
  senders: List<Text> = [sender("brake")],
  ignore: Str? = none,
) -> Reply {
  also = if ignore is some(list) { `,"ignore":` + list } else { "" }
  by.post("{team}/schemas", `{"senders":[` + senders.join(",") + "]" + also + "}")
}

// Returns the path of a new team that has version 1 of its schema.
pub fn team_with_schema(founder: TestClient) -> Text {
  team = start_team(founder)
  expect publish(founder, team).status() == 201
  team
}

// The counter wraps, a frame is replayed, and then one is dropped.
pub const sample_log = """
  0.00 brake 0f11df
  0.01 brake 0011ee
  0.02 brake 0011ee
  0.03 brake 0211ec
  """

pub fn upload(by: TestClient, team: Str, log: Str = sample_log, name: Text? = none) -> Reply {
  log_name = name else "{by.name}.log"
  by.post("{team}/logs?name={log_name}&schema=1", log, :text)
}

pub fn run_again(by: TestClient, log: Str, schema: Int = 1) -> Reply {
  by.post("{log}/runs", json.object().put("schema", schema).finish())
}

// `started` is the reply to `upload` or `run_again`.
pub fn log_path(team: Str, started: Reply) -> Text { "{team}/logs/{started.text_at("log")}" }

pub fn run_path(team: Str, started: Reply) -> Text {
  "{log_path(team, started)}/runs/{started.text_at("run")}"
}

pub fn finished(by: TestClient, run: Str) -> Reply {
  expect becomes_true(1m, () => by.get(run).text_at("status") != "queued")
  by.get(run)
}

pub fn delivery_of(by: TestClient, run: Str) -> Text {
  expect becomes_true(20m, () => by.get(run).text_at("mail") != "pending")
  by.get(run).text_at("mail")
}

pub fn unzip(packed: [u8]) -> Text {
  var unpacker = gzip.Decompressor.new(:gzip, system.no_limit), at: Size = 0, text = List<u8>()
  while unpacker.next(() => streams.next_from(packed, edit at)) is some(chunk) {
    text.extend(chunk)
  }

  text.utf8_lossy()
}

pub fn set_free_bytes(bytes: Int) {
  main_host().edit_disk(disk => { disk.free_bytes = bytes })
}
