// The stored data, and the rules that it follows. Rows are kept in memory, and each change is
// synced to a log on disk before its response is sent.
import server/private_rows { Private }
import server/saved_state { Tx }
import server/store
import ./amounts { Ms }

pub type Name = Text where 1 <= it.size <= 200

pub data Project { name: Name, allowance: Ms }

// The owner of each `Private` row is its project's id.
pub type State { pub projects: store.Table<Text, Private<Project>> = store.Table() }
pub State is store.Tables

pub const database = saved_state.Database<State>.new()

pub State is saved_state.Stored {
  keeps_members = true

  // This runs after every change. If a rule is broken, nothing is saved.
  fn rules(before: State, after: State, edit tx: Tx) {
    State { projects } = after  // A new table won't compile until it's listed here.

    is_filed = projects.all_changes(before.projects, (id, _, row) => row?.owner == id)
    tx.guard_rule("a row stays under its own project", is_filed)
  }
}
