// The limits that an honest request may run into. So these rules aren't proved, and each has a
// message, which is sent with a 409.
part of state

fn guard_limits(before: State, after: State, edit tx: Tx) {
  State { projects, roles, jobs, .. } = after
  has_lead = roles.all_changes(before.roles, ((project, _), _, _) => {
    roles.count_by(it => it.lead_of, project) > 0
  })

  tx.guard_rule("a project has a lead", has_lead, message: "A project needs a lead.")

  team_fits =
    roles.all_changes(before.roles, ((project, _), _, _) => roles.count_under(project) <= 1_000)
  tx.guard_rule("a team's size", team_fits, message: "A team can have 1,000 members.")

  projects_fit = projects.count_by(it => it.creator, tx.user_id) <= 1_000
  tx.guard_rule("a member's projects", projects_fit, message: "You can create 1,000 projects.")

  jobs_fit =
    jobs.all_changes(before.jobs, ((project, _), _, _) => jobs.count_under(project) <= 10_000)
  tx.guard_rule("a project's jobs", jobs_fit, message: "A project can have 10,000 jobs.")
}
