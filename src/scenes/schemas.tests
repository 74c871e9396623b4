// Publishing and fetching the versions of a team's schema.
import json
import tasks
import server/scenarios
import ./steps { publish, sender, start_team, with_new_team }

test "schemas that are published together each get a version of their own" with scenarios {
  with_new_team((ann, team) => {
    expect publish(ann, team, []).status() == 400

    brakes = List.filled_by(3, i => sender("brake", length: 2 + i))
    replies = simulate(only: [], () => tasks.map(brakes, brake => publish(ann, team, [brake])))
    expect ann.get("{team}/schemas").json_at("versions") == "[1,2,3]"
    for i, reply in replies {
      expect ann.get("{team}/schemas/{reply.int_at("version")}").int_at("senders.0.length") == 2 + i
    }

    expect ann.get("{team}/schemas/4").status() == 404
  })
}

test "a sender may have a period, and with it a tolerance" with scenarios {
  with_new_team((ann, team) => {
    refused: List<Text> = [
      `,"period_ms":0`,
      `,"period_ms":2.5`,
      `,"period_ms":60001`,
      `,"period_ms":"10"`,
      `,"period_ms":null`,
      `,"period_ms":10,"tolerance_percent":101`,
      `,"period_ms":10,"tolerance_percent":-1`,
      `,"period_ms":10,"tolerance_percent":2.5`,
      `,"period_ms":10,"tolerance_percent":null`,
      `,"tolerance_percent":10`,
    ]
    for timing in refused {
      expect publish(ann, team, [sender("brake", timing: timing)]).status() == 400
    }

    expect ann.get("{team}/schemas").json_at("versions") == "[]"

    accepted: List<Text> = [
      `,"period_ms":60000,"tolerance_percent":0`,
      `,"period_ms":1,"tolerance_percent":100`,
      `,"period_ms":10`,
      "",
    ]
    for timing in accepted {
      brake = sender("brake", timing: timing)
      version = publish(ann, team, [brake]).int_at("version")
      expect ann.get("{team}/schemas/{version}").json_at("senders.0") == brake
    }
  })
}

test "a schema may list senders to ignore, and is fetched as it was published" with scenarios {
  with_new_team((ann, team) => {
    refused: List<Text> = [
      `[""]`,
      `["a b"]`,
      `["*x"]`,
      `["x**"]`,
      `["x*y"]`,
      `["**"]`,
      `["é*"]`,
      `["tester",null]`,
      "[7]",
      json.encode(["x".repeat(65)]),
      json.encode(["x".repeat(64) + "*"]),
      json.encode(List.filled_by(257, i => "ecu{i}")),
      `"tester"`,
      "null",
    ]
    for list in refused { expect publish(ann, team, ignore: list).status() == 400 }
    expect ann.get("{team}/schemas").json_at("versions") == "[]"

    accepted: List<Text> = [
      `["tester","0x7E*","tester"]`,
      "[]",
      `["*","brake","a_b-c.d*"]`,
      json.encode(["x".repeat(64), "x".repeat(63) + "*"]),
      json.encode(List.filled_by(256, i => "ecu{i}")),
    ]
    for list in accepted {
      published = publish(ann, team, ignore: list)
      expect published.json_at("ignore") == list
      expect ann.get("{team}/schemas/{published.int_at("version")}").json_at("ignore") == list
    }

    expect ann.get("{team}/schemas/{publish(ann, team).int_at("version")}").body
      == `{"version":6,"senders":[` + sender("brake") + "]}"
  })
}

test "a team has up to 1,000 schema versions, however many are published at once" with scenarios {
  set_time_limit(2m)
  with_new_team((ann, team) => {
    for version in 1..1000 { expect publish(ann, team).int_at("version") == version }

    replies = tasks.map_index(3, _ => publish(ann, team))
    expect replies.map(it => it.status()).sorted() == [201, 409, 409]
    expect replies.count(it => it.contains("too_many_versions")) == 2
    expect ann.get("{team}/schemas").int_at("versions.size") == 1000
    expect publish(ann, start_team(ann)).int_at("version") == 1
  })
}
