// Who may do what. A team's engineers may do anything with its rows, and nobody else may tell that
// the team exists.
import error
import server/http { SignedIn }
import server/private_rows { Private, Reader }
import ./state { State }

// An engineer who is working with one of their teams.
pub check Viewer { reader: Reader }

pub fn viewer_for(state: State, caller: SignedIn<Text>, team: Str) -> Viewer {
  claim succeeds == state.is_in_team(caller.id, team)
  claim if succeeds { result.reader.owner == team }

  if not state.is_in_team(caller.id, team) { fail error.not_found() }
  Viewer { reader: private_rows.read_as(team) }
}

pub fn Viewer.team(self) -> Str { @reader.owner }

// A row that's missing, or that's another team's, gets 404.
pub fn Viewer.open<T: Copy + Owned>(self, stored: Private<T>?) -> T {
  claim succeeds == (stored is some(row) and row.owner == @reader.owner)

  row = stored else fail error.not_found()
  row.read(@reader) else fail error.not_found()
}
