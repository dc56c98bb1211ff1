// The rules about who may change what. The one about who may restart a job is in ledger_rules.stet.
part of state

fn guard_access(before: State, after: State, edit tx: Tx) {
  user_id = copy tx.user_id

  var kept = tx.keeps_rule("a row stays under its own project", rows_stay_filed(before, after))
  proved require kept

  kept = tx.keeps_rule("only its team changes a project", may_edit_rows(before, after, user_id))
  proved require kept

  kept = tx.keeps_rule(
    "only a lead changes the team, though anyone may leave it",
    may_change_team(before, after, user_id),
  )
  proved require kept

  kept = tx.keeps_rule("only a lead changes the allowance", may_give_hours(before, after, user_id))
  proved require kept

  kept =
    tx.keeps_rule("only the farm or a lead finishes a frame", may_finish(before, after, user_id))
  proved require kept

  kept = tx.keeps_rule("only a lead changes a finished frame", may_correct(before, after, user_id))
  proved require kept

  kept = tx.keeps_rule(
    "only a lead or the job's artist changes a length",
    may_resize(before, after, user_id),
  )
  proved require kept

  kept = tx.keeps_rule("only a lead switches a job's method", may_switch(before, after, user_id))
  proved require kept
}

// A row that's removed has no owner, so this also rules that out.
fn rows_stay_filed(before: State, after: State) -> Bool {
  // A new table won't compile until it's listed here and in `may_edit_rows`.
  State { projects, roles: _, jobs, shots, frames } = after
  projects.all_changes(before.projects, (project, _, row) => row?.owner == project)
    and jobs.all_changes(before.jobs, (key, _, row) => row?.owner == key.0)
    and shots.all_changes(before.shots, (key, _, row) => row?.owner == key.0)
    and frames.all_changes(before.frames, (key, _, row) => row?.owner == key.0)
}

fn may_edit_rows(before: State, after: State, user_id: Str) -> Bool {
  State { projects, roles: _, jobs, shots, frames } = after
  projects.all_changes(before.projects, (project, _, _) => is_on_team(before, user_id, project))
    and jobs.all_changes(before.jobs, (key, _, _) => is_on_team(before, user_id, key.0))
    and shots.all_changes(before.shots, (key, _, _) => is_on_team(before, user_id, key.0))
    and frames.all_changes(before.frames, (key, _, _) => is_on_team(before, user_id, key.0))
}

fn may_change_team(before: State, after: State, user_id: Str) -> Bool {
  after.roles.all_changes(before.roles, ((project, member), _, role) => {
    acting_role(before, user_id, project) == :lead or (member == user_id and role is none)
  })
}

fn may_give_hours(before: State, after: State, user_id: Str) -> Bool {
  after.projects.all_changes(before.projects, (project, was, now) => {
    acting_role(before, user_id, project) == :lead or allowance_of(was) == allowance_of(now)
  })
}

fn may_finish(before: State, after: State, user_id: Str) -> Bool {
  after.frames.all_changes(before.frames, ((project, _, _, _), _, _) => {
    acting_role(before, user_id, project) is some(:farm | :lead)
  })
}

fn may_correct(before: State, after: State, user_id: Str) -> Bool {
  after.frames.all_changes(before.frames, ((project, _, _, _), was, _) => {
    was is none or acting_role(before, user_id, project) == :lead
  })
}

fn may_resize(before: State, after: State, user_id: Str) -> Bool {
  after.shots.all_changes(before.shots, ((project, job, _), was, now) => {
    if not has_new_length(was, now) { return true }
    role = acting_role(before, user_id, project)
    is_own = before.jobs.get((project, job)) is some(row) and peek(row).artist == user_id
    role == :lead or (role == :artist and is_own)
  })
}

fn may_switch(before: State, after: State, user_id: Str) -> Bool {
  after.jobs.all_changes(before.jobs, ((project, _), was, now) => {
    not is_switched(was, now) or acting_role(before, user_id, project) == :lead
  })
}

// Whoever creates a project acts as its lead in that change.
fn acting_role(before: State, user_id: Str, project: Str) -> Role? {
  if before.projects.has(project) { before.roles.get((project, user_id)) } else { :lead }
}

fn is_on_team(before: State, user_id: Str, project: Str) -> Bool {
  acting_role(before, user_id, project) is not none
}

fn allowance_of(project: Private<Project>?) -> Ms? { peek(try project).ledger.allowance }
