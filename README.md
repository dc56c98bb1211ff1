# Render Hour Estimates

This is an HTTP service that estimates what an architectural animation will cost to render, from a few
timed test frames. It keeps each project within its allowance of render hours, so that one job can't burn
the whole budget overnight.

An artist submits a list of shots as a *job*. The service reserves the job's *cautious amount*, which is
its estimate and a *margin* of a quarter more. As the render farm reports real times, those frames are
*finished*, and the estimate and the reservation are revised. A job that would need another job's hours is
paused. Its artist is then offered a cheaper *mix* of qualities, and a lead can give it more hours or
cancel it. A job is *open* while it's running or paused, and has *ended* once it's done or canceled.

## Running it
Build the server and start it:

    stet build
    tmp/main

It listens on 127.0.0.1:8080 and keeps its data in data/. Set `HOST`, `PORT` and `DATA` to change
those. Anyone who can reach it can make an account, so keep it on the firm's network. Anyone can also
take any free name, even an email address, so a lead should ask someone for theirs before adding them.

In another shell, this takes a job through a pause and back. It needs curl and Python, and a server on
which the name `lea` is still free.

```sh
field() { python3 -c 'import json, sys; print(json.load(sys.stdin)[sys.argv[1]])' "$1"; }
api() { path=$1; shift; curl -s "127.0.0.1:8080$path" -H "Authorization: Bearer $token" "$@"; }

# Sign up, and create a project of 10 hours.
token=$(curl -s 127.0.0.1:8080/join --json '{"name": "lea", "password": "a long password"}' | field token)
project=/projects/$(api /projects --json '{"name": "Tower", "hours": 10}' | field id)

# A quarter-size preview took 15 seconds, so 120 final frames take 8 hours, and 10 are reserved.
job=$project/jobs/$(api $project/jobs --json '{"name": "Tour", "shots": [{
  "name": "Atrium", "frames": 120, "width": 1920, "height": 1080,
  "quality": "final", "minimum_quality": "standard",
  "test_frames": [{"frame": 1, "seconds": 15, "width": 960, "height": 540, "quality": "preview"}]
}]}' | field id)

# The first frame takes twice as long as that, and the job is paused.
api $job/shots/1/frames/1 -X PUT --json '{"seconds": 480, "quality": "final"}' | field status

# Standard quality would save 7.94 hours, but the job would still need 0.05 more.
api $job | field cheaper_mix
api $job/mix --json '{"shots": [{"shot": 1, "quality": "standard"}], "needs_hours": 0.05}' | field status
api $job/resume --json '{"extra_hours": 0.05}' | field status
```

It prints `paused`, the suggested mix, `paused` again and then `running`.

**Send a suggested mix with its `needs` as `needs_hours`,** as above, because a shot's quality can't be
raised again. The mix is then refused if the suggestion has changed since you fetched it, as when a lead
has granted the hours or another job has taken some.

## Choosing a method
A job is estimated by its `method`, which an artist may send with it and a lead may switch later.

**`neighbors`,** the default, puts each untimed frame on the line between the nearest timed ones in its
shot. Choose it when the shots have little in common, or when one slow frame really does mean that the
next will be slow. It believes every frame at once, so one stalled or crashed frame can swing its whole
shot, and it learns nothing about one shot from another.

**`pace`** compares finished frames with what the tests predicted. Choose it when the farm has odd
frames, or when the tests may all be off in the same way. It ignores one odd frame, and believes a trend
after three, even of shots that haven't started. So **it can wrongly pause a job whose first shot alone
is slow.** A lead can then switch the job to `neighbors`, and resume it. Paces are worked out like this:

- A frame's *baseline* is its estimate from the test frames alone. A finished frame's *pace* is its time
  as a whole percent of that, rounded up, with both taken as drafts. A *median* is the middle value, or
  the higher of the two middle ones.
- A shot with three or more finished frames has their median as its pace. Each of its other frames takes
  the median of the nine nearest, and of two equally near the earlier counts first.
- The job's pace is the median of its shots' paces. Frames in a shot that has none take the job's, or
  100 if that's lower or the job has none.
- An unfinished frame is estimated at that percent of its baseline, rounded up to a millisecond and at
  most 30 days, and then scaled for its shot's quality.
- `GET J` shows `pace` for the job and each shot that has one, and the list of frames for every frame.

## Routes
`P` stands for `/projects/:project`, and `J` for `P/jobs/:job`. Whoever creates a project is its first
`lead`. The other roles are `artist`, and `farm` for the account that the render farm logs in with.

| Route | Body | Who |
|-|-|-|
| `POST /join`, `POST /login` | `name`, `password` | Anyone |
| `POST /logout`, `GET /projects` | | Anyone who's logged in |
| `POST /projects` | `name`, `hours` | Anyone who's logged in |
| `GET P`, `P/team`, `P/jobs`, `J` and `J/shots/:shot/frames` | | The team |
| `PUT P/allowance` | `hours` | A lead |
| `POST P/team` | An account's `name`, and its `role` | A lead |
| `DELETE P/team/:member` | | A lead, or that member |
| `POST P/jobs` | `name` and `shots`, as above, and optionally `method` | A lead or an artist |
| `PUT J/shots/:shot/frames/:frame` | `seconds`, `quality` | The farm or a lead |
| `POST J/shots/:shot/frames/:frame/correction` | `seconds`, `quality` | A lead |
| `POST J/shots/:shot/length` | `frames`, and optionally `ends_job` | A lead, or the job's artist |
| `POST J/mix` | `shots`, as in `cheaper_mix`, and optionally `needs_hours` | A lead, or the job's artist |
| `POST J/resume` | `extra_hours`, which may be 0 | A lead |
| `POST J/method` | `method` | A lead |
| `POST J/cancel` | | A lead, or the job's artist |
| `GET /healthz` | | Anyone |

### Logging in
An account has up to 20 sessions, and each lasts 30 days from its login. One more login ends an earlier
session. So a farm should share one token among its machines, and log in again on a 401.

### Submitting and reading jobs
- Shots and frames are numbered from 1. Hours may have two decimal places, and seconds three.
- A frame's time is taken to grow with its pixels, and to double with each quality: `draft`, `preview`,
  `standard` and `final`.
- An amount in a reply has exact `seconds`, and `hours` rounded up. A job's `spent` is for its finished
  frames, `estimate` is for the others, and `total` is both.
- Projects are listed oldest first, and jobs newest first. Both lists take a `limit` of 1 to 200, and
  `from`, which is the last page's `next`.

### Reporting and correcting frames
- The service doesn't control the farm. Each report's reply has the job's `status`, and the farm should
  start new frames only while that's `running`. It also has `qualities`, the present quality of each shot
  in order, which is what those frames should be rendered at.
- A report of a finished frame gets 409 `already_finished` if its time or quality isn't the saved one.
- A lead can put a wrong report right by a correction, which has a report's limits and reply, even once the
  job has ended. The project is charged or given back the difference, and the job is revised as after a
  report, so one that's paused stays paused. Correcting an unreported frame gets 409 `not_finished`.

### Getting a paused job going
- A paused job has `needs`, which is what a lead would have to send as `extra_hours` to resume it.
- `GET J` has its `cheaper_mix` if it's short of hours and can save any.
- A mix with `needs_hours` is applied only if the job's present `cheaper_mix` shows those hours as its
  `needs`, and exactly those `shots`, in that order. Otherwise an open job gets 409 `stale_mix`, and
  nothing changes. A mix without it needn't have been suggested.

### Switching a job's method
A switch replies as `GET J` does, with the job estimated afresh. It may pause the job, and never restarts
it. A job that has ended gets 409 `job_ended`. Otherwise, a switch to the method that it has changes
nothing.

### Changing a shot's length
- A change of length grows or shrinks a shot at its end, to 1 to 20,000 frames. Like a switch, it replies
  with the job estimated afresh, may pause it and never restarts it. A job that has ended gets 409
  `job_ended`. Otherwise, asking for the length that the shot has changes nothing.
- A cut that would leave the job nothing to render gets 409 `would_end_job`, and changes nothing. With
  `"ends_job": true`, the job is done for good. That field has no effect on any other change of length.
- A *cut frame* is past its shot's present end, but within the greatest length that the shot has had. It's
  reported, corrected and charged like any other, even once the job has ended, and it's still finished if
  the shot grows back over it. A frame past the greatest length gets 404.
- `spent` includes finished cut frames, and the list of frames has them under `cut`. `frames`,
  `frames_done` and `estimate` go only by the present length.
- Tests and finished frames past the end go on guiding estimates, baselines and paces, just as if the shot
  had its greatest length.

### Retrying a request
It's safe to repeat a frame's report. The reply always shows the job as it is now, even under an
`idempotency-key` header. To repeat any other write safely, send that header. For a day, a repeat then gets
the first reply, whose `status` may be out of date. So a late retry can't undo a newer change.

## Limits
- **`pace` learns nothing from shots of one or two frames,** such as stills, since a shot needs three
  finished frames to have a pace. However slow they turn out, a job that has only such shots goes on being
  estimated from its tests.
- **`would_end_job` catches only a cut that ends the job at once.** Say that only frame 1 is finished, and
  an artist types 2 for 25. The cut is accepted, and the report of frame 2 then ends the job for good.
- **A switch in the largest job has been measured at 0.9 seconds,** and other writes wait for it. A report
  there takes about 1 ms, or 3 ms if it moves the job's pace. That rises to 75 ms if the new pace also takes
  frames in every shot past the limit of 30 days. A change of length takes about as long as a report.
- A job has up to 200 shots. Each has up to 20,000 frames of up to 32,768 pixels a side and 30 days,
  and 1 to 50 test frames. A project has up to 1,000 members and 10,000 jobs, of which 200 may be open. An
  account can create 1,000 projects.
- Versions from before cut frames were kept can't open the data once this one has cut a shot. For a shot
  that one of those saved, the greatest length starts as its present length, and any tests that were
  dropped stay dropped.

## What's proved, and what's only tested
The compiler proves, for every input, the three rules at the heart of the service:
- A finished frame is charged once, at its real time, and is never estimated as well.
- No shot goes below its minimum quality, and no suggested mix would take it there.
- A running job whose revised estimate would eat into another job's reservation is paused, and no hour is
  ever reserved twice.

It also proves the estimates' arithmetic, and that only the team changes a project. The edges of the
service are only tested: that a valid request is accepted and saved as it was sent, that most of a reply
shows what was worked out, that retries are safe, and some of who may do what. `stet prove` runs the
proofs, and `stet test --scripts` runs the tests.

The rest of this page gives the detail. In it, a project's *ledger* has a *hold* for each open job, which
is that job's status, estimate and reservation.

### Proved of the saved data
These hold for every route, including any that's added later.
- A shot counts each finished frame at its real time, cut or not, and estimates only the unfinished
  frames within its length. A job's totals are the sums of its shots'. A project is charged exactly its
  finished frames' present times. Only a lead changes a finished frame, and it stays finished.
- A job has one hold in its project's ledger exactly while it's open, and the estimate there is the
  total of its shots'. A canceled job stays canceled.
- Each shot is estimated by its job's method. By `pace`, a shot with no pace of its own takes the job's
  present one, and at least 100.
- A job's estimates depend only on its present method, shots, test frames and finished frames, and not
  on the order of what led there.
- Only a lead switches a job's method. That change charges nothing, restarts no job, and leaves the
  allowance and every other job's hold in the project's ledger alone.
- Reservations never add up to more than what's left of the allowance, and a running job's reservation
  always covers its estimate. That doesn't limit spending, since real frames can overdraw a project.
- A job loses hours or is paused on another's account only when that one's frame has really used up its
  own reservation and all the hours that were free. A new route that edited both jobs could break this.
- Only a lead restarts a paused job, or its own artist by making it cheaper. It takes a request to
  resume the job or to apply a mix, so a report, a correction, a cancellation or a new allowance never
  does it.
- A shot is never set below its minimum quality. Its minimum never changes, and its quality never rises.
  The farm can still report a frame at any quality, and that frame counts as finished.
- A shot always has at least one test frame. Its tests and its image size never change, and its greatest
  length never falls.
- Only a lead or the job's artist changes a shot's length. That never changes any shot's quality, or
  another shot's length.
- Only the team changes a project, and only a lead changes the allowance or anyone's role, though
  anyone may leave. Only the farm or a lead finishes a frame.

### Proved of the calculations
These hold for every input.
- A shot is estimated with the frames, size and qualities that were sent, and its test frames are scaled
  in proportion to pixels and quality. Its first estimate covers every frame, and takes none to be free.
- By `neighbors`, an untimed frame lies on the line between its nearest timed neighbors, or takes the
  nearest one's time if they're all on one side, and a report changes no other shot. By either method,
  an estimate doubles with each quality.
- By `pace`, baselines, paces and estimates are as "Choosing a method" defines them. In a shot with three
  or more finished frames, its own pace and each that its other frames take lie within the range of its
  finished frames' paces, whichever one is left out. Any other shot takes 100, or such a shot's pace.
- After a switch, or a change of length that leaves it more to render, a running job keeps running
  exactly if its new estimate fits without any other job's reservation. One that is or becomes paused
  keeps its reservation, up to its cautious amount.
- Saving a new length charges nothing, restarts no job, and leaves every finished frame, every other shot,
  the allowance and every other job's hold alone. It ends the job only if it's told that it may.
- A new length doesn't change its shot's pace, or the baseline, the pace or the time by `neighbors` of any
  frame that the shot has had.
- The look-up for a report or a correction finds a frame exactly if it's within its shot's greatest length.
- A new job starts exactly if its cautious amount is free. What a paused job needs is the least that,
  with the free hours and its own reservation, would cover its cautious amount.
- When a frame of a running job is reported or corrected, and it has more to render, it keeps running
  exactly if its new estimate fits without any other job's reservation. A paused job keeps its
  reservation less the new frame's time, or less any rise in a corrected one's, never below zero or
  above its cautious amount.
- Saving a correction changes no other frame, and moves the shot's, the job's and the project's `spent`
  by the difference. It restarts no job, leaves the allowance alone, and leaves a done job done.
- A report never saves over a finished frame, even if a lead sends it. A new route for leads could.
- When a frame overruns, other jobs lose just the hours that are missing. Margins and paused jobs'
  hours go first, newest job first. A running job is paused only if it can't finish on what it keeps.
- No suggested mix goes below a minimum or raises a shot.
- The mix that's worked out leaves finished shots alone. It fits in the hours that it's given, unless
  every unfinished shot is at its minimum, and no shot that it lowers could be any higher and still fit.
- A job is shown as `running` exactly when it is. Its `spent` and `estimate` are those of its saved
  shots, and `total` is their sum, but one that's shown as done or canceled has an `estimate` of 0.
  `qualities` has the saved quality of each of the job's shots, in order.
- A project's name, hours, jobs, shots and frames can be read only for a member of its team. The check
  of membership refuses an outsider in the same way whatever is saved, even if there's no such project.

### Where the proofs stop
They trust the library's sign-in and store. They're about changes that are
saved and calls that return, so they don't show that a request is accepted, or that it can't panic. The
facts that tie frames, shots, jobs and ledgers together (`State.is_valid` in src/validity.stet) are
proved of an empty store and kept by every change, and nothing checks them of the data at startup.
Many of the other proofs start from those facts.

### Checked on every change
A change is refused if it would leave a project without a lead, or pass a limit on members, projects or
jobs. Most of the proved rules about saved data are checked again there too. That a job's shots are
numbered with no gaps is checked whenever they're listed.

### Only tested
- Valid requests are accepted, and the shots, frame times, hours, mixes, methods and lengths in a request
  are the ones that get saved. A cut is refused just when it needs `ends_job`.
- A mix with `needs_hours` does just what the present suggestion says, or nothing.
- The rest of a reply shows what was worked out. That includes a project's hours, a job's `reserved`,
  `needs` and `method`, whether one that isn't running is paused, done or canceled, each `pace`, the
  figures for each shot and frame, which frames are listed under `cut`, and the order and pages of a list.
- `cheaper_mix` is offered when it should be, and lists the whole mix. Every report's reply has the present
  `status` and `qualities`.
- A suggested mix spares the right shots first, and is given the hours that the job could have.
- A write isn't done again when it's repeated under its `idempotency-key`.
- Asking for a job's present method or a shot's present length changes nothing, and neither can be changed
  once the job has ended. A refused length gets the right error.
- A correction to what's already saved changes nothing, and one of an unreported frame is refused.
- Only the team can list its members, and someone who has left isn't sent an earlier reply again when they
  repeat an `idempotency-key`.
- Only the roles under "Routes" may submit a job, repeat a report or a correction, apply a mix or cancel.
- A project has at most 200 open jobs.
- Every route checks membership before it looks at the project, so that an outsider learns nothing from
  its reply. How long a reply takes isn't tested.

The tests compare the server with plain models, race requests against each other, crash it and fail
its disk, break each checked rule on purpose, and run the largest job through the built program.
