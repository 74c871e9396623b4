// Keeping each team's rows from everyone else.
import json
import server/access_test { Customer }
import server/request_search
import server/scenarios { anonymous, served_routes }
import server/two_worlds
import /src/main { with_server }
import ./steps {
  add_engineer, delivery_of, finished, publish, run_path, sender, sign_up, start_team,
  team_with_schema, upload, with_team,
}

// Creates one team, for the tests below. They find each route by themselves.
fn set_up_customer(name: Str) -> Customer {
  (owner, colleague, leaver) = (sign_up(name), sign_up("{name}.stays"), sign_up("{name}.leaves"))
  team = start_team(owner)
  timed = sender(name, timing: `,"period_ms":10,"tolerance_percent":5`)
  expect publish(owner, team, [timed], ignore: json.encode(["{name}.tester"])).status() == 201
  _ = finished(owner, run_path(team, upload(owner, team)))

  // The test has the owner repeat the first request to each route, so those mustn't be about the
  // leaver, who would rightly be let back in, or removed too soon.
  expect owner.delete(add_engineer(owner, team, colleague.name)).status() == 204
  _ = add_engineer(owner, team, colleague.name)
  removal = owner.new_request("DELETE", add_engineer(owner, team, leaver.name), "")
  Customer { people: [owner, colleague], leavers: [(leaver, removal)] }
}

test "each route keeps teams apart" with scenarios {
  set_time_limit(5m)
  access_test.run(with_server, set_up_customer)
}

test "each route under /teams refuses a caller who isn't signed in" with scenarios {
  with_team((ann, team) => {
    uploaded = upload(ann, team)
    routes = served_routes().filter(((_, pattern)) => pattern.starts_with("/teams"))
    expect routes.size >= 15
    for (method, pattern) in routes {
      path = pattern
        .replace("/teams/:team", team)
        .replace(":log", uploaded.text_at("log"))
        .replace(":run", uploaded.text_at("run"))
        .replace(":version", "1")
      expect anonymous().call(method, path, "").status() == 401
    }
  })
}

// The scene is played with and without Ann's secret, and Bo has to be sent the same bytes.
// He has rows of his own, so that his lists, counts and version numbers are compared too.
test "an outsider can't tell that a team has a schema, a log or a report" with scenarios {
  set_time_limit(10m)
  two_worlds.run(with_server, worlds => {
    (ann, bo) = (sign_up("ann"), sign_up("bo"))
    (anns, bos) = (team_with_schema(ann), team_with_schema(bo))
    _ = finished(bo, run_path(bos, upload(bo, bos)))
    secret = worlds.secretly(owner: ann, outsiders: [bo], () => {
      expect publish(ann, anns, [sender("prototype")]).int_at("version") == 2
      uploaded = upload(ann, anns)
      expect delivery_of(ann, run_path(anns, uploaded)) == "sent"
      uploaded
    })

    expect bo.delete(add_engineer(ann, anns, "ann")).status() == 404
    for team in [anns, bos] {
      run = run_path(team, secret)
      worlds.also_get(["{team}/schemas/2", run, "{run}/report"])
    }
  })
}

// This sends thousands of generated requests, and fails if one breaks a rule in state.stet, causes
// a panic or gets a 500.
test "no sequence of requests breaks a rule" (seed: request_search.Seed) with scenarios {
  set_time_limit(5m)
  request_search.run(with_server, seed, set_up_customer)
}
