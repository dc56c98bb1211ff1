// Who may do what, and how a route finds what its path names. Handlers look inside rows only
// through these functions, and don't test the caller themselves.
import error
import server/http
import server/private_rows { Private, Reader }
import server/saved_state { Tx }
import ./estimate { Render }
import ./ledger { Ledger }
import ./shot { Shot }
import ./state { Job, Project, Role, State, unsealed }

// A member of one project's team. The fields are private, so that handlers can't test a role or
// read a row themselves.
pub check Viewer { reader: Reader, id: Text, role: Role }

// To someone outside its team, a project doesn't exist.
fn team_member(state: State, id: Str, project: Str) -> Viewer {
  claim succeeds == (state.roles.row((project, id)) is not none)
  claim if succeeds { result.reader.owner == project and result.id == id }
  claim if succeeds { state.roles.row((project, id)) == result.role }

  role = error.found(state.roles.get((project, id)))
  Viewer { reader: private_rows.read_as(project), id, role }
}

// Someone outside a team gets the very same refusal whatever is saved, even if that's nothing. That
// each route asks this before it looks at the project is only tested.
pub fn refusal_hides_project(state: State, other: State, id: Str, project: Str) -> ProofOnly<Bool>
    fails nothing {
  claim result

  if state.roles.has((project, id)) or other.roles.has((project, id)) { return proof_only(true) }
  (first, second) = (refusal(state, id, project), refusal(other, id, project))
  proof_only(first is not none and identical(first, second))
}

fn refusal(state: State, id: Str, project: Str) -> error.Error? {
  _ = team_member(state, id, project) catch failure { return failure }
  none
}

pub fn viewer_for(state: State, caller: http.SignedIn<Text>, project: Str) -> Viewer {
  claim if succeeds {
    state.roles.row((result.reader.owner, caller.id)) == result.role
  }

  team_member(state, caller.id, project)
}

// Use this inside a change.
pub fn writer_for(state: State, tx: Tx, project: Str) -> Viewer {
  claim if succeeds {
    state.roles.row((result.reader.owner, tx.user_id)) == result.role
  }

  team_member(state, tx.user_id, project)
}

pub fn Viewer.project_id(self) -> Str { @reader.owner }

// The whole team may read everything in its project, so these are only the changes.
pub type Action =
  | manage_team
  | leave_team
  | give_hours
  | submit_job
  | change_job
  | report_frame
  | correct_frame
  | switch_method

// `is_own` says whether the viewer is the member, or the job's artist, that the action is about.
table may(role: Role, action: Action, is_own: Bool) -> Bool {
  :lead   | _             | _    => true
  _       | :leave_team   | true => true
  :farm   | :report_frame | _    => true
  :artist | :change_job   | true => true
  :artist | :submit_job   | _    => true
  _       | _             | _    => false
}

pub fn Viewer.permit(self, action: Action, about: Str? = none) {
  if not may(@role, action, about == @id) { fail error.forbidden(code: "not_allowed") }
}

// ## Reading the viewer's project

fn open<T: Copy>(viewer: Viewer, stored: Private<T>) -> T {
  stored.read(viewer.reader) else panic("a row stays under its own project")
}

pub fn project(state: State, viewer: Viewer) -> Project {
  open(viewer, state.projects.get(viewer.project_id()) else panic("a team has a project"))
}

pub fn job(state: State, viewer: Viewer, id: Str) -> Job {
  open(viewer, error.found(state.jobs.get((viewer.project_id(), id))))
}

// Returns the position of a job's hold, and fails if the job is done or canceled.
pub fn find_open(ledger: Ledger, job: Str) -> Size {
  ledger.find(job) else fail error.conflict("That job has ended.", code: "job_ended")
}

// Returns a job's shots in the order of their numbers.
pub fn shots(state: State, viewer: Viewer, job_id: Str) -> List<Shot> {
  claim state.has_shots(viewer.project_id(), job_id, result)

  var found = List<Shot>()
  project_id = viewer.project_id()
  for row in state.shots.all().under((project_id, job_id)) {
    // The rows that are left are the job's other shots.
    invariant every key: (Text, Text, Int) {
      is_left = key.0 == project_id and key.1 == job_id and not (1 <= key.2 <= found.size)
      identical(_rest.rows_left().get(key), if is_left { state.shots.row(key) } else { none })
    }

    invariant every at in 0..found.size {
      identical(unsealed(state.shots.row((project_id, job_id, at + 1))), some(found[at]))
    }

    if row.key().2 != found.size + 1 { panic("a job's shots are numbered from 1, with no gaps") }
    found.push(open(viewer, row.value()))
  }

  found
}

pub fn shot(state: State, viewer: Viewer, job_id: Str, number: Int) -> Shot {
  open(viewer, error.found(state.shots.get((viewer.project_id(), job_id, number))))
}

// Returns none if the frame isn't finished, and fails if its shot has never had such a frame.
pub fn frame(state: State, viewer: Viewer, job_id: Str, shot_number: Int, number: Int) -> Render? {
  spec key = (viewer.project_id(), job_id, shot_number)
  claim succeeds
    == (state.shot_at(key) is some(saved) and 1 <= number <= saved.plan.greatest_length())

  if not (1 <= number <= shot(state, viewer, job_id, shot_number).plan.greatest_length()) {
    fail error.not_found()
  }

  open(viewer, try state.frames.get((viewer.project_id(), job_id, shot_number, number)))
}

// Returns a shot's finished frames by their numbers.
pub fn finished_frames(
  state: State,
  viewer: Viewer,
  job_id: Str,
  shot_number: Int,
) -> Map<Int, Render> {
  claim state.has_frames((viewer.project_id(), job_id, shot_number), result)

  var finished = Map<Int, Render>()
  project_id = viewer.project_id()
  for row in state.frames.all().under((project_id, job_id, shot_number)) {
    // The rows that are left are the shot's other frames.
    invariant every key: (Text, Text, Int, Int) {
      is_left =
        (key.0, key.1, key.2) == (project_id, job_id, shot_number) and not finished.has(key.3)
      identical(_rest.rows_left().get(key), if is_left { state.frames.row(key) } else { none })
    }

    invariant every number: Int {
      not finished.has(number)
        or unsealed(state.frames.row((project_id, job_id, shot_number, number)))
          == finished.get(number)
    }

    finished[row.key().3] = open(viewer, row.value())
  }

  finished
}

// ## Saving a row under the viewer's project

pub inline fn put_project(edit state: State, viewer: Viewer, take row: Project) {
  state.projects.put(viewer.project_id(), Private(viewer.project_id(), row))
}

pub inline fn put_job(edit state: State, viewer: Viewer, job_id: Str, take row: Job) {
  state.jobs.put((viewer.project_id(), job_id), Private(viewer.project_id(), row))
}

pub inline fn put_shot(
  edit state: State,
  viewer: Viewer,
  job_id: Str,
  number: Int,
  take row: Shot,
) {
  state.shots.put((viewer.project_id(), job_id, number), Private(viewer.project_id(), row))
}

pub inline fn put_frame(
  edit state: State,
  viewer: Viewer,
  job_id: Str,
  shot_number: Int,
  number: Int,
  render: Render,
) {
  key = (viewer.project_id(), job_id, shot_number, number)
  state.frames.put(key, Private(viewer.project_id(), render))
}
