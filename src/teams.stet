// Teams, which own the schemas, logs and reports.
import error
import json { Json }
import server/http { Created, Reply, Request, Response, SignedIn }
import server/verbs { Verbs }
import ./state { database, Name, Team }

const max_teams_to_start = 20

pub fn add_routes(edit router: http.Router<Text>) { router.write("POST /teams", create) }

data NewTeam is Json { name: Name }
data TeamView is Json { id: Text, name: Text }

fn create(caller: SignedIn<Text>, request: Request, new: NewTeam) -> Response {
  database.write(request, caller, (state, tx) => {
    if state.teams.count_by(it => it.engineer, tx.user_id) >= max_teams_to_start {
      fail error.conflict("you're in too many teams to start another", code: "too_many_teams")
    }

    id = tx.new_id()
    state.teams.insert(id, Team { name: new.name, engineers: [tx.user_id] })
    Created(TeamView { id, name: new.name }).respond()
  })
}
