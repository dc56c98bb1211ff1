// The rules that keep a frame from being counted twice, or not at all.
part of state

fn guard_charges(before: State, after: State, edit tx: Tx) {
  State { projects, jobs, frames, .. } = after
  frames_add_up = frames.totals_match(
    before.frames,
    key: row => row.owner,
    amount: frame_ms,
    totals: projects,
    totals_before: before.projects,
    total: project_spent,
  )

  kept = tx.keeps_rule("a finished frame is charged once to its project", frames_add_up)
  proved require kept

  jobs_add_up = jobs.totals_match(
    before.jobs,
    key: row => row.owner,
    amount: job_spent,
    totals: projects,
    totals_before: before.projects,
    total: project_spent,
  )

  tx.guard_rule("a project has spent what its jobs have", jobs_add_up)
  if not tx.skips_proof {
    proved require if before.is_valid() { jobs_add_up }
  }

  // These two check again, as far as is cheap, what `State.is_valid` proves in full.
  tx.guard_rule("a finished frame isn't estimated any more", counts_finished_frames(before, after))
  tx.guard_rule(
    "a job's estimate is the total of its shots'",
    keeps_estimates_current(before, after),
  )
}

// The amounts that the rules add up. A proof can't follow those through `peek`, so each reads its
// row itself, as its owner. That always works.
fn frame_ms(row: Private<Render>) -> Int { row.read(private_rows.read_as(row.owner))?.ms else 0 }

fn job_spent(row: Private<Job>) -> Int { row.read(private_rows.read_as(row.owner))?.spent else 0 }

fn project_spent(row: Private<Project>) -> Int {
  row.read(private_rows.read_as(row.owner))?.ledger.spent else 0
}

// Whether each shot with a new or corrected frame counts all that are finished within its length.
fn counts_finished_frames(before: State, after: State) -> Bool {
  after.frames.all_changes(before.frames, ((project, job, number, _), _, _) => {
    key = (project, job, number)
    row = after.shots.get(key) else return false
    last = (project, job, number, Int(peek(row).plan.frames))
    peek(row).frames_done == after.frames.all().under(key).through(last).count()
  })
}

// A job's estimate goes stale if either its shots or its hold change alone.
fn keeps_estimates_current(before: State, after: State) -> Bool {
  // One change may revise all of a job's shots, so a job that has passed isn't added up again. One
  // that fails isn't listed, since `all_changes` asks about that row twice.
  var passed = List<(Text, Text)>()
  jobs_revised = after.shots.all_changes(before.shots, ((project, job, _), _, _) => {
    if passed.has((project, job)) { return true }
    is_current = after.is_estimate_current(project, job)
    if is_current { passed.push((project, job)) }
    is_current
  })

  jobs_revised and all_hold_changes(before, after, (project, job, was, now) => {
    was.hold_of(job)?.estimate == now.hold_of(job)?.estimate
      or after.is_estimate_current(project, job)
  })
}

// Whether an open job has a hold in the ledger, whose estimate is the total of its shots'.
fn State.is_estimate_current(self, project: Str, job: Str) -> Bool {
  row = @jobs.get((project, job)) else return false
  if not peek(row).is_open() { return true }
  var total = 0
  for each in @shots.all().under((project, job)) { total += peek(each.value()).estimate() }
  ledger_of(@projects.get(project)).hold_of(job)?.estimate == total
}
