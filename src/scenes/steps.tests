// The steps that scenes in several files take.
import gzip
import json
import streams
import system
import server/scenarios {
  Reply, TestClient, anonymous, as_user, becomes_true, checkpoint, last_as_reply, main_host,
}
import /src/schema { Schema, Sender }

pub fn mailed_code(name: Str) -> Text {
  since = checkpoint()
  expect anonymous()
      .post("/codes", json.object().put("email", "{name}@example.com").finish())
      .status()
    == 202
  expect becomes_true(20s, () => not since.outgoing_calls("MAIL {name}@example.com").is_empty())
  last_as_reply(since.outgoing_calls("MAIL {name}@example.com")).body.words().last() else ""
}

pub fn credentials(name: Str) -> json.Writer {
  json.object().put("email", "{name}@example.com").put("password", "{name} password")
}

pub fn join(name: Str, code: Str) -> Reply {
  anonymous().post("/join", credentials(name).put("code", code).finish())
}

pub fn sign_up(name: Str) -> TestClient { as_user(name).with_login(join(name, mailed_code(name))) }

// Returns the new team's path.
pub fn start_team(founder: TestClient) -> Text {
  id = founder.post("/teams", json.object().put("name", "{founder.name}'s team").finish())
    .text_at("id")
  "/teams/{id}"
}

pub fn invite(by: TestClient, team: Str, name: Str) -> Reply {
  by.post("{team}/engineers", json.object().put("email", "{name}@example.com").finish())
}

// Returns the path that removes them again.
pub fn add_engineer(by: TestClient, team: Str, name: Str) -> Text {
  "{team}/engineers/{invite(by, team, name).text_at("id")}"
}

// `timing` is the JSON of any more fields, each after a comma.
pub fn brake_with(timing: Str) -> Text {
  `{"name":"brake","length":3,"checksum_byte":2,"counter_byte":0,"counter_nibble":"low"`
    + timing
    + "}"
}

// Its frames have the counter first and the checksum last.
pub fn publish(by: TestClient, team: Str, sender: Str = "brake", length: Int = 3) -> Reply {
  layout = Sender { name: sender, length, counter_byte: 0, checksum_byte: length - 1 }
  by.post("{team}/schemas", json.encode(Schema { senders: [layout] }))
}

pub fn publish_json(by: TestClient, team: Str, senders: [Text]) -> Reply {
  by.post("{team}/schemas", `{"senders":[` + senders.join(",") + "]}")
}

// `list` is the JSON of the schema's `ignore`.
pub fn publish_ignoring(
  by: TestClient,
  team: Str,
  list: Str,
  sender: Str = brake_with(""),
) -> Reply {
  by.post("{team}/schemas", `{"senders":[` + sender + `],"ignore":` + list + "}")
}

// Returns the path of a new team that has version 1 of its schema.
pub fn team_with_schema(founder: TestClient) -> Text {
  team = start_team(founder)
  expect publish(founder, team).status() == 201
  team
}

// The counter wraps, a frame is replayed, and then one is dropped.
pub const sample_log = """
  0.00 brake 0f11df
  0.01 brake 0011ee
  0.02 brake 0011ee
  0.03 brake 0211ec
  """

pub fn upload(by: TestClient, team: Str, log: Str = sample_log) -> Reply {
  by.post("{team}/logs?name={by.name}.log&schema=1", log, :text)
}

pub fn run_path(team: Str, started: Reply) -> Text {
  "{team}/logs/{started.text_at("log")}/runs/{started.text_at("run")}"
}

pub fn finished(by: TestClient, run: Str) -> Reply {
  expect becomes_true(1m, () => by.get(run).text_at("status") != "queued")
  by.get(run)
}

pub fn delivery_of(by: TestClient, run: Str) -> Text {
  expect becomes_true(20m, () => by.get(run).text_at("mail") != "pending")
  by.get(run).text_at("mail")
}

pub fn unzip(packed: [u8]) -> Text {
  var unpacker = gzip.Decompressor.new(:gzip, system.no_limit), at: Size = 0, text = List<u8>()
  while unpacker.next(() => streams.next_from(packed, edit at)) is some(chunk) {
    text.extend(chunk)
  }

  text.utf8_lossy()
}

pub fn set_free_bytes(bytes: Int) {
  main_host().edit_disk(disk => { disk.free_bytes = bytes })
}
