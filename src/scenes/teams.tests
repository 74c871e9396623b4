// Starting a team, and adding and removing its engineers.
import tasks
import server/scenarios
import /src/main { with_server }
import ./steps { add_engineer, invite, sign_up, start_team, with_new_team }

test "an engineer starts up to 20 teams, each with a name of one line" with scenarios {
  with_server(() => {
    ann = sign_up("ann")
    expect ann.post("/teams", `{"name":"a\nb"}`).status() == 400
    for _ in 0..20 {
      expect ann.post("/teams", `{"name":"Chassis"}`).status() == 201
    }

    expect ann.post("/teams", `{"name":"Chassis"}`).text_at("error") == "too_many_teams"
  })
}

test "a colleague is in the team from when they're added until they're removed" with scenarios {
  with_new_team((ann, team) => {
    bo = sign_up("bo")
    expect bo.post("{team}/engineers", `{"email":"bo@example.com"}`).status() == 404
    expect ann.post("{team}/engineers", `{"email":"nobody@example.com"}`).status() == 404

    bo_in_team = add_engineer(ann, team, "bo")
    expect add_engineer(ann, team, "Bo") == bo_in_team
    expect bo.get("/teams").text_at("items.0.name") == "ann's team"
    expect bo.get("{team}/engineers").int_at("items.size") == 2

    expect ann.delete(bo_in_team).status() == 204
    expect bo.get("{team}/engineers").status() == 404
    expect bo.get("/teams").int_at("items.size") == 0
  })
}

test "when a team's last two engineers leave at once, one has to stay" with scenarios {
  with_server(() => {
    people = [sign_up("ann"), sign_up("bo")]
    team = start_team(people[0])
    paths = people.map(person => add_engineer(people[0], team, person.name))
    statuses =
      simulate(only: [], () => tasks.map_index(2, i => people[i].delete(paths[i]).status()))
    expect statuses.sorted() == [204, 409]
  })
}

test "a team has up to 200 engineers, however many are added at once" with scenarios {
  set_time_limit(2m)
  with_new_team((ann, team) => {
    names = List.filled_by(202, i => sign_up("eng{i}").name)
    paths = names[..198].map(name => add_engineer(ann, team, name))

    replies = tasks.map(names[198..], name => invite(ann, team, name))
    expect replies.map(it => it.status()).sorted() == [201, 409, 409, 409]
    expect replies.count(it => it.contains("team_full")) == 3
    expect ann.get("{team}/engineers").int_at("items.size") == 200

    // Someone who's in the team already takes no more room, and someone who leaves makes room.
    expect invite(ann, team, "eng0").status() == 201 and ann.delete(paths[0]).status() == 204
    refused = replies.find_where(it => it.status() == 409) else panic("three were refused")
    expect invite(ann, team, names[198 + refused]).status() == 201
  })
}
