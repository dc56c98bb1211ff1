// These tests break each rule in `State.rules` on purpose. The routes never do, so nothing else
// would notice if a rule were weakened or removed.

fn put_project(edit state: State, id: Str, name: Name = "Tower") {
  state.projects.put(id, Private(id, Project { name, creator: "lea", ledger: Ledger(0) }))
}

// Returns the rule that `user_id` breaks by making this edit, or its message if it has one. At the
// start, project "p" has Lea as its lead and Art as an artist.
fn broken_by(user_id: Str, make_edit: fn(edit State)) -> Text? {
  var before = State {}
  put_project(edit before, "p")
  before.roles.put(("p", "lea"), :lead)
  before.roles.put(("p", "art"), :artist)
  var after = copy before, tx = saved_state.fake_tx(user_id, Moment.epoch())
  make_edit(edit after)
  saved_state.run_rules(before, after, edit tx)
  tx.broken_rule.map(rule => "{rule.text()}")
}

test "a row stays under its own project" {
  project = Project { name: "Tower", creator: "lea", ledger: Ledger(0) }
  expect broken_by("lea", state => state.projects.put("p", Private("q", project)))
    == "a row stays under its own project"
}

test "only its team changes a project" {
  expect broken_by("art", state => put_project(edit state, "p", "Hall")) is none
  expect broken_by("bo", state => put_project(edit state, "p", "Hall"))
    == "only its team changes a project"
}

fn put_job(edit state: State, id: Str, owner: Str = "p") {
  state.jobs.put(("p", id), Private(owner, Job { name: "Lobby", artist: "art", frames: 1 }))
}

test "a job is kept under its project, by its team" {
  expect broken_by("art", state => put_job(edit state, "k")) is none
  expect broken_by("art", state => put_job(edit state, "k", owner: "q"))
    == "a row stays under its own project"
  expect broken_by("bo", state => put_job(edit state, "k")) == "only its team changes a project"
}

test "a project has at most 10,000 jobs" {
  expect broken_by("art", state => for i in 0..10_000 { put_job(edit state, "{i}") }) is none
  expect broken_by("art", state => for i in 0..10_001 { put_job(edit state, "{i}") })
    == "A project can have 10,000 jobs."
}

test "only a lead changes the team, though anyone may leave it" {
  expect broken_by("lea", state => state.roles.put(("p", "art"), :lead)) is none
  expect broken_by("art", state => state.roles.remove(("p", "art"))) is none
  expect broken_by("art", state => state.roles.put(("p", "art"), :lead)) is not none
  expect broken_by("bo", state => state.roles.put(("p", "bo"), :farm)) is not none
  expect broken_by("bo", state => state.roles.remove(("p", "art"))) is not none
}

test "a team has at most 1,000 members" {
  expect broken_by("lea", state => for i in 2..1_000 { state.roles.put(("p", "{i}"), :farm) })
    is none
  expect broken_by("lea", state => for i in 2..1_001 { state.roles.put(("p", "{i}"), :farm) })
    == "A team can have 1,000 members."
}

test "a member creates at most 1,000 projects" {
  expect broken_by("lea", state => for i in 1..1_000 { put_project(edit state, "{i}") }) is none
  expect broken_by("lea", state => for i in 1..1_001 { put_project(edit state, "{i}") })
    == "You can create 1,000 projects."
}
