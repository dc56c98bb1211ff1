// The stored data, and the rules that it follows. Rows are kept in memory, and each change is
// synced to a log on disk before its response is sent.
part ledger_rules, order_proof, validity, validity_lemmas

import json { Json }
import server/private_rows { Private }
import server/saved_state { Tx }
import server/store
import ./amounts { Ms }
import ./estimate { Quality, Render }
import ./ledger { Ledger }
import ./names { Name }
import ./shot { Method, Shot, are_in_step, same_own_paces }

pub data Project { name: Name, creator: Text, ledger: Ledger }
pub data ProjectIndexes { creator: store.Index<Text> }

pub ProjectIndexes is store.Indexes<Text, Private<Project>> {
  fn add_keys(edit self, _id: Text, stored: Private<Project>) {
    @creator.add(stored.read_for_index(@creator).creator)
  }
}

// `farm` is for the account that the render farm reports with.
pub type Role = lead | artist | farm
pub Role is Json

pub data RoleIndexes { member: store.Index<Text>, lead_of: store.Index<Text> }

pub RoleIndexes is store.Indexes<(Text, Text), Role> {
  fn add_keys(edit self, key: (Text, Text), role: Role) {
    (project, member) = key
    @member.add(member)
    if role is :lead { @lead_of.add(project) }
  }
}

// `frames`, `frames_done` and `spent` are the totals of its shots.
pub data Job {
  name: Name,
  artist: Text,
  frames: Size,
  frames_done: Size = 0,
  spent: Ms = 0,
  is_canceled: Bool = false,
  method: Method = :neighbors,
}

pub fn Job.is_done(self) -> Bool { @frames_done == @frames }

// An open job is running or paused.
pub fn Job.is_open(self) -> Bool {
  claim result == (@frames_done != @frames and not @is_canceled)

  not @is_done() and not @is_canceled
}

// Every key begins with a project's id, and that's also the owner of each `Private` row.
pub type State {
  pub projects: store.Table<Text, Private<Project>, store.InMemory, ProjectIndexes> = store.Table(),
  // By project and member.
  pub roles: store.Table<(Text, Text), Role, store.InMemory, RoleIndexes> = store.Table(),
  // By project and job.
  pub jobs: store.Table<(Text, Text), Private<Job>> = store.Table(),
  // By project, job and the shot's number, which counts from 1.
  pub shots: store.Table<(Text, Text, Int), Private<Shot>> = store.Table(),
  // The finished frames, by their shot's key and their number.
  pub frames: store.Table<(Text, Text, Int, Int), Private<Render>> = store.Table(),
}

pub State is store.Tables

pub const database = saved_state.Database<State>.new()

// Whoever creates a project acts as its lead in that change.
fn acting_role(before: State, user_id: Str, project: Str) -> Role? {
  if before.projects.has(project) { before.roles.get((project, user_id)) } else { :lead }
}

fn is_on_team(before: State, user_id: Str, project: Str) -> Bool {
  acting_role(before, user_id, project) is not none
}

// Only the rules may call this, since it reads any project's rows. main.stet has that claim.
fn peek<T>(stored: Private<T>) -> read T {
  stored.read(private_rows.read_as(stored.owner)) else panic("its owner can read a row")
}

fn allowance_of(project: Private<Project>?) -> Ms? { peek(try project).ledger.allowance }

fn is_switched(was: Private<Job>?, now: Private<Job>?) -> Bool {
  was is some(earlier) and now is some(later) and peek(earlier).method != peek(later).method
}

fn has_new_length(was: Private<Shot>?, now: Private<Shot>?) -> Bool {
  was is some(earlier)
    and now is some(later)
    and peek(earlier).plan.frames != peek(later).plan.frames
}

fn quality_of(shot: Private<Shot>?) -> Quality? { peek(try shot).quality }

// The amounts that the rules add up. A proof can't follow those through `peek`, so each reads its
// row itself, as its owner. That always works.
fn frame_ms(row: Private<Render>) -> Int { row.read(private_rows.read_as(row.owner))?.ms else 0 }

fn job_spent(row: Private<Job>) -> Int { row.read(private_rows.read_as(row.owner))?.spent else 0 }

fn project_spent(row: Private<Project>) -> Int {
  row.read(private_rows.read_as(row.owner))?.ledger.spent else 0
}

// The rules that keep a frame from being counted twice, or not at all.
fn guard_charges(before: State, after: State, edit tx: Tx) {
  State { projects, jobs, shots, frames, .. } = after
  frames_add_up = frames.totals_match(
    before.frames,
    key: row => row.owner,
    amount: frame_ms,
    totals: projects,
    totals_before: before.projects,
    total: project_spent,
  )

  jobs_add_up = jobs.totals_match(
    before.jobs,
    key: row => row.owner,
    amount: job_spent,
    totals: projects,
    totals_before: before.projects,
    total: project_spent,
  )

  tx.guard_rule("a finished frame is charged once", frames_add_up and jobs_add_up)
  if not tx.skips_proof {
    proved require frames_add_up
    proved require if before.is_valid() { jobs_add_up }
  }

  shots_revised = frames.all_changes(before.frames, ((project, job, number, _), _, _) => {
    key = (project, job, number)
    row = shots.get(key) else return false
    last = (project, job, number, Int(peek(row).plan.frames))
    peek(row).frames_done == frames.all().under(key).through(last).count()
  })

  is_revised = shots_revised and keeps_estimates_current(before, after)
  tx.guard_rule("a finished frame isn't estimated any more", is_revised)
}

pub State is saved_state.Stored {
  keeps_members = true

  // This runs after every change. If a rule is broken, nothing is saved.
  fn rules(before: State, after: State, edit tx: Tx) {
    // A new table won't compile until it's listed here.
    State { projects, roles, jobs, shots, frames } = after
    user_id = copy tx.user_id

    is_filed = projects.all_changes(before.projects, (id, _, row) => row?.owner == id)
      and jobs.all_changes(before.jobs, ((id, _), _, row) => row?.owner == id)
      and shots.all_changes(before.shots, ((id, _, _), _, row) => row?.owner == id)
      and frames.all_changes(before.frames, ((id, _, _, _), _, row) => row?.owner == id)

    kept_filed = tx.keeps_rule("a row stays under its own project", is_filed)
    proved require kept_filed

    by_team = projects.all_changes(before.projects, (id, _, _) => is_on_team(before, user_id, id))
      and jobs.all_changes(before.jobs, ((id, _), _, _) => is_on_team(before, user_id, id))
      and shots.all_changes(before.shots, ((id, _, _), _, _) => is_on_team(before, user_id, id))
      and frames.all_changes(
        before.frames,
        ((id, _, _, _), _, _) => is_on_team(before, user_id, id),
      )

    kept_by_team = tx.keeps_rule("only its team changes a project", by_team)
    proved require kept_by_team

    by_lead = roles.all_changes(before.roles, ((project, member), _, role) => {
      acting_role(before, user_id, project) == :lead or (member == user_id and role is none)
    })

    kept_by_lead =
      tx.keeps_rule("only a lead changes the team, though anyone may leave it", by_lead)
    proved require kept_by_lead

    hours_by_lead = projects.all_changes(before.projects, (id, was, now) => {
      acting_role(before, user_id, id) == :lead or allowance_of(was) == allowance_of(now)
    })

    kept_hours_by_lead = tx.keeps_rule("only a lead changes the allowance", hours_by_lead)
    proved require kept_hours_by_lead

    by_farm_or_lead = frames.all_changes(before.frames, ((id, _, _, _), _, _) => {
      acting_role(before, user_id, id) is some(:farm | :lead)
    })

    kept_reporter = tx.keeps_rule("only the farm or a lead finishes a frame", by_farm_or_lead)
    proved require kept_reporter

    corrected_by_lead = frames.all_changes(before.frames, ((id, _, _, _), was, _) => {
      was is none or acting_role(before, user_id, id) == :lead
    })

    kept_times = tx.keeps_rule("only a lead changes a finished frame", corrected_by_lead)
    proved require kept_times

    // A shot's own claim keeps it at or above the minimum in its plan.
    plan_is_fixed = shots.all_changes(before.shots, (_, was, now) => match (was, now) {
      (some(earlier), some(later)) =>
        peek(earlier).plan == peek(later).plan or peek(later).plan.is_resized(peek(earlier).plan)
      else => true
    })

    kept_plan = tx.keeps_rule("a shot's plan changes only in its length", plan_is_fixed)
    proved require kept_plan

    is_never_raised = shots.all_changes(before.shots, (_, was, now) => match (was, now) {
      (some(earlier), some(later)) => peek(later).quality.weight <= peek(earlier).quality.weight
      else => true
    })

    kept_quality = tx.keeps_rule("a shot's quality is never raised", is_never_raised)
    proved require kept_quality

    resized_by_owner = shots.all_changes(before.shots, ((id, job, _), was, now) => {
      if not has_new_length(was, now) { return true }
      role = acting_role(before, user_id, id)
      is_own = before.jobs.get((id, job)) is some(row) and peek(row).artist == user_id
      role == :lead or (role == :artist and is_own)
    })

    kept_length =
      tx.keeps_rule("only a lead or the job's artist changes a length", resized_by_owner)
    proved require kept_length

    resized_alone = shots.all_changes(before.shots, (resized, was, now) => {
      not has_new_length(was, now) or shots.all_changes(before.shots, (key, earlier, later) => {
        quality_of(earlier) == quality_of(later)
          and (key == resized or not has_new_length(earlier, later))
      })
    })

    kept_others =
      tx.keeps_rule("a new length changes no quality and no other length", resized_alone)
    proved require kept_others

    is_listed = lists_open_jobs(before, after)
    tx.guard_rule("a job has a hold in its ledger exactly while it's open", is_listed)
    guard_charges(before, after, edit tx)

    stays_canceled = jobs.all_changes(before.jobs, (_, was, now) => match (was, now) {
      (some(earlier), some(later)) => peek(later).is_canceled or not peek(earlier).is_canceled
      else => true
    })

    kept_canceled = tx.keeps_rule("a canceled job stays canceled", stays_canceled)
    proved require kept_canceled

    switched_by_lead = jobs.all_changes(before.jobs, ((id, _), was, now) => {
      not is_switched(was, now) or acting_role(before, user_id, id) == :lead
    })

    kept_method = tx.keeps_rule("only a lead switches a job's method", switched_by_lead)
    proved require kept_method

    may_restart = restarts_are_allowed(before, after, user_id)
    tx.guard_rule("only a lead restarts a job, or its artist by making it cheaper", may_restart)

    is_deliberate = restarts_stand_alone(before, after)
    tx.guard_rule("a paused job never restarts by itself", is_deliberate)

    is_spared = spares_other_jobs(before, after)
    tx.guard_rule("an estimate never takes another job's hours", is_spared)

    is_harmless = switches_stand_alone(before, after)
    tx.guard_rule(
      "a switch charges nothing, restarts nothing and changes no other job",
      is_harmless,
    )

    if not tx.skips_proof {
      proof after.shots_stay_valid(before)
      proof after.jobs_stay_valid(before)
      proved require after.restarts_fairly(before, user_id)
      proved require if before.is_valid() { after.spares_others(before) }
      proved require if before.is_valid() {
        after.is_valid()
          and is_listed
          and may_restart
          and is_deliberate
          and is_spared
          and is_harmless
      }
    }

    // A request may break the rest, so they have messages, which are sent with a 409.
    has_lead = roles.all_changes(
      before.roles,
      ((project, _), _, _) => roles.count_by(it => it.lead_of, project) > 0,
    )

    tx.guard_rule("a project has a lead", has_lead, message: "A project needs a lead.")

    is_small =
      roles.all_changes(before.roles, ((project, _), _, _) => roles.count_under(project) <= 1_000)

    tx.guard_rule("a team's size", is_small, message: "A team can have 1,000 members.")

    has_few = projects.count_by(it => it.creator, user_id) <= 1_000
    tx.guard_rule("a member's projects", has_few, message: "You can create 1,000 projects.")

    has_room = jobs.all_changes(before.jobs, ((id, _), _, _) => jobs.count_under(id) <= 10_000)
    tx.guard_rule("a project's jobs", has_room, message: "A project can have 10,000 jobs.")
  }
}
