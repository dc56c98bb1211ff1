// The stored data, and the rules that it follows. Rows are kept in memory, and each change is
// synced to a log on disk before its response is sent.
part access_rules, charge_rules, ledger_rules, limit_rules, shot_rules
part change_lemmas, change_terms, order_proof, validity, validity_lemmas

import json { Json }
import server/private_rows { Private }
import server/saved_state { Tx }
import server/store
import ./amounts { Ms }
import ./estimate { Quality, Render }
import ./ledger { Ledger }
import ./names { Name }
import ./shot { Method, Shot, are_in_step, same_own_paces }

pub data Project { name: Name, creator: Text, ledger: Ledger }
pub data ProjectIndexes { creator: store.Index<Text> }

pub ProjectIndexes is store.Indexes<Text, Private<Project>> {
  fn add_keys(edit self, _id: Text, stored: Private<Project>) {
    @creator.add(stored.read_for_index(@creator).creator)
  }
}

// `farm` is for the account that the render farm reports with.
pub type Role = lead | artist | farm
pub Role is Json

pub data RoleIndexes { member: store.Index<Text>, lead_of: store.Index<Text> }

pub RoleIndexes is store.Indexes<(Text, Text), Role> {
  fn add_keys(edit self, key: (Text, Text), role: Role) {
    (project, member) = key
    @member.add(member)
    if role is :lead { @lead_of.add(project) }
  }
}

// `frames`, `frames_done` and `spent` are the totals of its shots.
pub data Job {
  name: Name,
  artist: Text,
  frames: Size,
  frames_done: Size = 0,
  spent: Ms = 0,
  is_canceled: Bool = false,
  method: Method = :neighbors,
}

pub fn Job.is_done(self) -> Bool { @frames_done == @frames }

// An open job is running or paused.
pub fn Job.is_open(self) -> Bool {
  claim result == (@frames_done != @frames and not @is_canceled)

  not @is_done() and not @is_canceled
}

pub type ShotTable = store.Table<(Text, Text, Int), Private<Shot>>

// Every key begins with a project's id, and that's also the owner of each `Private` row.
pub type State {
  pub projects: store.Table<Text, Private<Project>, store.InMemory, ProjectIndexes> = store.Table(),
  // By project and member.
  pub roles: store.Table<(Text, Text), Role, store.InMemory, RoleIndexes> = store.Table(),
  // By project and job.
  pub jobs: store.Table<(Text, Text), Private<Job>> = store.Table(),
  // By project, job and the shot's number, which counts from 1.
  pub shots: store.Table<(Text, Text, Int), Private<Shot>> = store.Table(),
  // The finished frames, by their shot's key and their number.
  pub frames: store.Table<(Text, Text, Int, Int), Private<Render>> = store.Table(),
}

pub State is store.Tables

pub const database = saved_state.Database<State>.new()

pub State is saved_state.Stored {
  keeps_members = true

  // This runs after every change. If a rule is broken, nothing is saved. Each subject's rules are
  // in the file of that name, such as access_rules.stet. Every rule is checked as the server runs,
  // and one that a `proved require` names is also proved of every route.
  fn rules(before: State, after: State, edit tx: Tx) {
    if not tx.skips_proof {
      proof after.shots_stay_valid(before)
      proof after.jobs_stay_valid(before)
      proved require if before.is_valid() { after.is_valid() }
    }

    guard_access(before, after, edit tx)
    guard_shots(before, after, edit tx)
    guard_ledgers(before, after, edit tx)
    guard_charges(before, after, edit tx)
    guard_limits(before, after, edit tx)
  }
}

// Only the rules may call this, since it reads any project's rows. main.stet has that claim.
fn peek<T>(stored: Private<T>) -> read T {
  stored.read(private_rows.read_as(stored.owner)) else panic("its owner can read a row")
}
