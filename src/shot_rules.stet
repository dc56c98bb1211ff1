// The rules about how a shot may change.
part of state

fn guard_shots(before: State, after: State, edit tx: Tx) {
  var kept = tx.keeps_rule("a shot's plan changes only in its length", keeps_plans(before, after))
  proved require kept

  kept = tx.keeps_rule("a shot's quality is never raised", raises_no_quality(before, after))
  proved require kept

  kept = tx.keeps_rule(
    "a new length changes no quality and no other length",
    lengths_stand_alone(before, after),
  )
  proved require kept

  // This checks again a part of what `State.is_valid` proves.
  tx.guard_rule("a shot belongs to a job", shots_have_jobs(before, after))
}

// A shot's own claim keeps it at or above the minimum in its plan.
fn keeps_plans(before: State, after: State) -> Bool {
  after.shots.all_changes(before.shots, (_, was, now) => match (was, now) {
    (some(earlier), some(later)) =>
      peek(earlier).plan == peek(later).plan or peek(later).plan.is_resized(peek(earlier).plan)
    else => true
  })
}

fn raises_no_quality(before: State, after: State) -> Bool {
  after.shots.all_changes(before.shots, (_, was, now) => match (was, now) {
    (some(earlier), some(later)) => peek(later).quality.weight <= peek(earlier).quality.weight
    else => true
  })
}

fn lengths_stand_alone(before: State, after: State) -> Bool {
  after.shots.all_changes(before.shots, (resized, was, now) => {
    not has_new_length(was, now) or after.shots.all_changes(before.shots, (key, earlier, later) => {
      quality_of(earlier) == quality_of(later)
        and (key == resized or not has_new_length(earlier, later))
    })
  })
}

// No row is ever removed, so only a new shot could lack a job. Most changes add none, and skip the
// walk, which takes a while when all of a job's shots have been revised.
fn shots_have_jobs(before: State, after: State) -> Bool {
  if after.shots.size() == before.shots.size() { return true }
  after.shots.all_changes(before.shots, ((project, job, _), _, _) => after.jobs.has((project, job)))
}

fn has_new_length(was: Private<Shot>?, now: Private<Shot>?) -> Bool {
  was is some(earlier)
    and now is some(later)
    and peek(earlier).plan.frames != peek(later).plan.frames
}

fn quality_of(shot: Private<Shot>?) -> Quality? { peek(try shot).quality }
