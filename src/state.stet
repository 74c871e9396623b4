// The stored data, and the rules that it follows.
import server/saved_state { Tx }
import server/store

pub type Name = Text
  where 1 <= it.size <= 200 and not it.chars.any(c => c.is_unsafe_to_print()),
    "must be one line of 1 to 200 bytes"

// `engineers` holds member ids. A team always has someone, or its data could never be reached.
pub data Team { name: Name, engineers: List<Text> } where not engineers.is_empty()

pub data TeamIndexes { engineer: store.Index<Text> }

pub TeamIndexes is store.Indexes<Text, Team> {
  fn add_keys(edit self, _id: Text, team: Team) {
    for engineer in team.engineers { @engineer.add(engineer) }
  }
}

pub type State { pub teams: store.Table<Text, Team, store.InMemory, TeamIndexes> = store.Table() }
pub State is store.Tables

pub const database = saved_state.Database<State>.new()

pub State is saved_state.Stored {
  keeps_members = true
  keeps_jobs = true

  // This runs after every change, whichever route or job made it. If a rule is broken, nothing is
  // saved.
  fn rules(before: State, after: State, edit tx: Tx) {
    State { teams } = after  // A new table won't compile until it's listed here.

    by_own_engineer = teams.all_old_rows(before.teams, team => team.engineers.has(tx.user_id))
    tx.guard_rule("only a team's engineers change it", by_own_engineer)
  }
}
