// These tests run the real server on a simulated network, disk and clock.
import json
import server/access_test { Customer }
import server/request_search
import server/scenarios {
  Reply, TestClient, anonymous, as_user, becomes_true, checkpoint, last_as_reply,
  mail_relay_address,
}

fn with_server(scene: fn()) {
  scenarios.run(
    main,
    settings: ["SMTP={mail_relay_address("smtp")}", "MAIL_FROM=rig@example.com"],
    scene,
  )
}

fn mailed_code(name: Str) -> Text {
  since = checkpoint()
  expect anonymous()
      .post("/codes", json.object().put("email", "{name}@example.com").finish())
      .status()
    == 202
  expect becomes_true(20s, () => not since.outgoing_calls("MAIL {name}@example.com").is_empty())
  last_as_reply(since.outgoing_calls("MAIL {name}@example.com")).body.words().last() else ""
}

fn credentials(name: Str) -> json.Writer {
  json.object().put("email", "{name}@example.com").put("password", "{name} password")
}

fn join(name: Str, code: Str) -> Reply {
  anonymous().post("/join", credentials(name).put("code", code).finish())
}

fn sign_up(name: Str) -> TestClient { as_user(name).with_login(join(name, mailed_code(name))) }

fn log_in(name: Str) -> TestClient {
  as_user(name).with_login(anonymous().post("/login", credentials(name).finish()))
}

test "only someone who can read an address's mail can sign up with it" with scenarios {
  with_server(() => {
    (for_ann, for_bo) = (mailed_code("ann"), mailed_code("bo"))
    expect join("ann", for_bo).status() == 403
    expect join("ann", for_ann).status() == 201
    expect join("ann", for_bo).status() == 403
    expect log_in("ann").post("/logout", "").status() == 204
  })
}

test "an engineer starts up to 20 teams, each with a name of one line" with scenarios {
  with_server(() => {
    ann = sign_up("ann")
    expect ann.post("/teams", `{"name":"a\nb"}`).status() == 400
    for _ in 0..20 {
      expect ann.post("/teams", `{"name":"Chassis"}`).status() == 201
    }

    expect ann.post("/teams", `{"name":"Chassis"}`).text_at("error") == "too_many_teams"
  })
}

// Creates one team, for the tests below. They find each route by themselves.
fn set_up_customer(name: Str) -> Customer {
  (owner, spare) = (sign_up(name), log_in(name))
  Customer { people: [owner], leavers: [(spare, spare.new_request("POST", "/logout", ""))] }
}

test "each route keeps teams apart" with scenarios {
  set_time_limit(5m)
  access_test.run(with_server, set_up_customer)
}

// This sends thousands of generated requests, and fails if one breaks a rule in state.stet, causes
// a panic or gets a 500.
test "no sequence of requests breaks a rule" (seed: request_search.Seed) with scenarios {
  request_search.run(with_server, seed, set_up_customer)
}
