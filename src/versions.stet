// The versions of a team's schema. They're numbered from 1 and never change, so a report always
// means what it meant when it was made.
import error
import json { Json }
import server/http { Created, Reply, Request, Response, SignedIn }
import server/private_rows { Private }
import server/verbs { Verbs }
import ./access
import ./schema { IgnoreList, Schema, Sender }
import ./state { database, State }

const max_versions = 1000

pub fn add_routes(edit router: http.Router<Text>) {
  router.with(http.Options { max_body: 256 << 10 }, group => {
    // allow(mass-assignment): a schema has nothing in it but what its author sets.
    group.write("POST /teams/:team/schemas", publish)
  })

  router.read("GET /teams/:team/schemas", list)
  router.read("GET /teams/:team/schemas/:version", show)
}

pub data VersionView is Json { version: Int, senders: List<Sender>, ignore: IgnoreList? }
pub data Versions is Json { versions: List<Int> }

fn view(version: Int, schema: Schema) -> VersionView {
  VersionView { version, senders: schema.senders, ignore: schema.ignore }
}

fn publish(caller: SignedIn<Text>, request: Request, team: Str, schema: Schema) -> Response {
  database.write(request, caller, (state, tx) => {
    viewer = access.writer_for(state, tx, caller, team)
    version = state.schemas.count_under(viewer.team()) + 1
    if version > max_versions {
      fail error.conflict("the team has too many schema versions", code: "too_many_versions")
    }

    state.schemas.insert((team, version), Private(team, schema))
    Created(view(version, schema)).respond()
  })
}

fn list(caller: SignedIn<Text>, request: Request, team: Str) -> Versions {
  database.read(request, state => list_in(state, caller, team))
}

pub fn list_in(state: State, caller: SignedIn<Text>, team: Str) -> Versions {
  viewer = access.viewer_for(state, caller, team)
  Versions { versions: state.schemas.all().under(viewer.team()).keys().map(key => key.1) }
}

fn show(caller: SignedIn<Text>, request: Request, team: Str, version: Int) -> VersionView {
  database.read(request, state => find_in(state, caller, team, version))
}

pub fn find_in(state: State, caller: SignedIn<Text>, team: Str, version: Int) -> VersionView {
  schema = access.viewer_for(state, caller, team).open(state.schemas.get((team, version)))
  view(version, schema)
}
