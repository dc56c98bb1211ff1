# Notes

## Open questions about the spec
- **Does a test frame count as finished?** Here it doesn't. It's only a measurement: it isn't charged,
  and the frame is still to be rendered.
- **What if a frame is rendered twice?** The spec gives a frame one real time. Here the first report
  stands, and one with another time or quality is refused. A second render needs a job of its own.
- **What if a frame's real time alone eats into other jobs' reservations?** Those hours are gone, so
  the frame is charged, and the other reservations shrink to what's left. A job that can't finish on
  what it keeps is paused too. The alternative is to let it run past the allowance.
- **May an artist restart a paused job without a lead?** Here only by making it cheaper, and only
  within the hours that nobody else has reserved. Adding hours takes a lead. Any saving will do,
  however small, and so will canceling the job and submitting it again.
- **Should an artist report frames, and may a lead correct one?** Here an artist reports their own
  job's, even after canceling it, and no report can be undone. One of 30 days overdraws the project and
  pauses every job. One of a millisecond shuts out the farm's true time, which is never charged. The
  alternative is to take reports only from the farm and leads, or to let a lead replace one.
- **Does a frame below its shot's minimum count as finished?** Here it does, so a job can be done with
  draft frames in a shot that has to be final. The alternative is to charge it and still expect the frame.
- **Should slow frames discredit the test frames?** Here they don't. With 50 tests across 1,000 frames
  that each really take ten times as long, the total after 10 frames is 19 hours, and not 167. The job is
  still paused in time to spare other jobs, but `needs` is far too low. The alternative is to scale the
  remaining tests by how wrong the others were.
- **Should a report's reply tell the farm a shot's quality?** Here only `GET J` does. A farm that misses
  a new mix goes on at the old quality, and the estimate is too low until the job is paused again.
- **Does each of the farm's machines log in by itself?** Here an account has 20 sessions, of 30 days each.
  A 21st login ends the idlest, whose reports then get 401. A larger farm has to share a token or have
  several accounts. The alternative is a higher limit, or a key for the farm that doesn't expire.
- **May anyone on the network make an account?** Here they may, and nothing is ever deleted. So one
  account can fill the server's memory, and every project's reports then get 507. It can also make
  someone the only lead of a project that they never asked for, and can't leave without naming another.
  The alternative is accounts by invitation, and a way to delete a project.

## Rules that must always hold
1. A finished frame's real time replaces its estimate. The two are never counted together, and no
   frame is charged twice.
2. No suggested saving, and no mix that's applied, takes a shot below its minimum quality.
3. A job is paused when its revised estimate would eat into another job's reservation, or go past the
   allowance. An estimate never takes hours from another job.
4. The project never promises hours that it doesn't have, and every running job has enough reserved
   to finish as estimated.
5. Only a lead gives a project more hours, and a paused job never restarts by itself. A lead may
   restart it, and so may its own artist by making it cheaper.
6. Nobody outside a project sees or changes it.
7. A job has a line in its project's ledger exactly while it's neither done nor canceled, and the
   estimate there is the total of its shots'.

## Other rules that a user would notice
- Each shot needs a test frame of its own. One shot's times never change another shot's estimate.
- A test frame guides its neighbors until that same frame is finished, however slow others have been.
- A job whose estimate fits but whose margin doesn't still starts out paused. Only a running job gives
  up its margin, and it wins that back at a later frame if hours have come free.
- A paused job keeps what's left of its reservation, up to its cautious amount, until it's resumed,
  finished or canceled.
- Frames that finish after a job is paused or canceled are charged, and so are frames at a quality
  other than their shot's. A project can be overdrawn that way, and shows by how much.
- When real frames use up other jobs' hours, margins and paused jobs' reservations go first, newest
  job first. Running jobs are then paused in the same order.
- A paused job whose last frame comes in is done. A canceled job stays canceled.
- A suggested mix spares shots that are under way if it can, since a change partway through shows on
  screen. The other shots come down together, with the dearest first.
- A shot's quality can't be raised again, a finished shot keeps its quality, and a mix that saves
  nothing is refused.
- A grant that's too small to resume the job is refused, and adds nothing to the allowance.
- The allowance can't be cut below what's spent and reserved. Raising it restarts no job.
- Hours that a lead adds for a job join the project's allowance, and stay there if the job doesn't
  use them.
- A lead can add any account to the team without asking. Someone who leaves loses access at once, and
  their jobs stay. The last lead can't leave.
- Once someone leaves any team, repeating an earlier write under its key gets 409 `already_done`, even in
  their other projects. The write isn't done again.
- A shot is refused if a test frame would take over 30 days at the shot's size even as a draft. At a
  higher quality it may be estimated at more than that, but no longer time can be reported.
- The name of a project, a job or a shot has 1 to 200 bytes, and an account's up to 64.
