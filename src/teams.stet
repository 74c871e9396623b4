// Teams, which own the schemas, logs and reports.
import error
import json { Json }
import server/http { Created, Reply, Request, Response, SignedIn }
import server/verbs { Verbs }
import ./access { Viewer }
import ./paging { Page }
import ./state { database, Name, State, Team }

const max_teams_per_founder = 20
const max_engineers = 200

pub fn add_routes(edit router: http.Router<Text>) {
  router.write("POST /teams", create)
  router.read("GET /teams", list)
  router.write("POST /teams/:team/engineers", add_engineer)
  router.read("GET /teams/:team/engineers", list_engineers)
  router.write("DELETE /teams/:team/engineers/:id", remove_engineer)
}

data NewTeam is Json { name: Name }
data TeamView is Json { id: Text, name: Text }

fn create(caller: SignedIn<Text>, request: Request, new: NewTeam) -> Response {
  database.write(request, caller, (state, tx) => {
    if state.teams.count_by(it => it.founder, tx.user_id) >= max_teams_per_founder {
      fail error.conflict("you've started too many teams", code: "too_many_teams")
    }

    id = tx.new_id()
    state.teams.insert(id, Team { name: new.name, founder: tx.user_id, engineers: [tx.user_id] })
    Created(TeamView { id, name: new.name }).respond()
  })
}

fn list(caller: SignedIn<Text>, request: Request, wanted: paging.Wanted) -> Page<TeamView> {
  database.read(request, state => {
    page = state.teams
      .all_with_key(it => it.engineer, caller.id)
      .page(wanted.from, wanted.limit, (id, team) => TeamView { id, name: team.name })
    Page { items: page.items, next: page.next }
  })
}

fn team_of(state: State, viewer: Viewer) -> Team {
  state.teams.get(viewer.team()) else panic("a viewer's team exists")
}

data NewEngineer is Json { email: Text }
data EngineerView is Json { id: Text, email: Text }
data Engineers is Json { items: List<EngineerView> }

fn add_engineer(caller: SignedIn<Text>, request: Request, team: Str, new: NewEngineer) -> Response {
  database.write(request, caller, (state, tx) => {
    var found = team_of(state, access.writer_for(state, tx, caller, team))
    member = tx.members.by_name(new.email)
      else fail error.not_found("nobody has signed up with that address")
    _ = found.engineers.push_unique(member.id)
    if found.engineers.size > max_engineers {
      fail error.conflict("the team is full", code: "team_full")
    }

    state.teams.put(team, found)
    Created(EngineerView { id: member.id, email: member.name }).respond()
  })
}

fn list_engineers(caller: SignedIn<Text>, request: Request, team: Str) -> Engineers {
  ids = database.read(
    request,
    state => team_of(state, access.viewer_for(state, caller, team)).engineers,
  )
  members = database.members()
  items = ids.map(id => {
    member = members.get(id) else panic("accounts are never removed")
    EngineerView { id, email: member.name }
  })

  Engineers { items }
}

fn remove_engineer(caller: SignedIn<Text>, request: Request, team: Str, id: Str) -> Response {
  database.write(request, caller, (state, tx) => {
    found = team_of(state, access.writer_for(state, tx, caller, team))
    if not found.engineers.has(id) { fail error.not_found() }
    engineers = found.engineers.filter(other => other != id)
    if engineers.is_empty() {
      fail error.conflict("a team needs an engineer", code: "last_engineer")
    }

    state.teams.put(team, Team { ..found, engineers })
    tx.withhold_stored_responses(id)
    tx.allow_when_full()
    http.empty(204)
  })
}
