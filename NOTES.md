# Notes

## Open questions about the spec
None.

## Rules that must always hold
1. A finished frame's real time replaces its estimate. The two are never counted together. A project is
   charged exactly its finished frames' present times, each once, whether or not they've been cut.
2. No suggested saving, and no mix that's applied, takes a shot below its minimum quality.
3. A job is paused when its revised estimate would eat into another job's reservation, or go past the
   allowance. An estimate never takes hours from another job.
4. The project never promises hours that it doesn't have, and every running job has enough reserved
   to finish as estimated.
5. Only a lead gives a project more hours, and a paused job never restarts by itself. A lead may
   restart it, and so may its own artist by making it cheaper.
6. Nobody outside a project sees or changes it.
7. A job has a line in its project's ledger exactly while it's neither done nor canceled, and the
   estimate there is the total of its shots'.
8. Only the farm or a lead finishes a frame, and only a lead's correction changes a finished one.
9. A correction never restarts a paused job, and never changes the allowance.
10. However wild any one finished frame is, every pace that an unfinished frame takes lies within the
    range spanned by 100 and the job's other finished frames' paces.
11. An estimate depends only on the job's present method, shots and finished frames, never on the order
    of reports, corrections, switches or changes of length.
12. Only a lead switches a job's method. Switching never charges anything, restarts a job, or changes
    another job.
13. A shot has at least one test frame, and its tests never change.
14. A change of length never changes any shot's quality, minimum or image size, or another shot's length.
15. No change of length stops a frame from being reported or corrected.
16. A change of length never changes a finished frame, a pace, or the estimate of any frame that's in
    the job both before and after.
17. A mix sent with `needs_hours` does just what the present suggestion says, or nothing.

## Other rules that a user would notice
- Each shot needs a test frame of its own. A test frame is neither finished nor charged.
- In a `neighbors` job, one shot's times never change another shot's estimate, and a test frame guides
  its neighbors until that same frame is finished, however slow others have been.
- In a `pace` job, a report or a correction revises every shot that it affects at once, even if the job
  has ended. A frame's time is rounded up to a whole millisecond as a draft before its pace is taken.
- After a switch of method or a change of length, a running job keeps running exactly if its new
  estimate fits without other jobs' reservations, and reserves as after a report. A job that is or
  becomes paused keeps its reservation, up to its new cautious amount. So a shot that grows needs no
  margin, unlike a new job.
- A correction, a switch or a change of length heeds its `idempotency-key`, unlike a report, so a late
  retry can't undo a newer one.
- A shot is under way only if a frame within its present length is finished, since a cut one doesn't
  show on screen.
- A second report of a frame is refused if its time or quality isn't the one that's saved. After a
  correction, that's the corrected one.
- A frame below its shot's minimum quality counts as finished.
- A job whose estimate fits but whose margin doesn't still starts out paused. Only a running job gives
  up its margin, and it wins that back at a later frame if hours have come free.
- A paused job keeps what's left of its reservation, up to its cautious amount, until it's resumed,
  finished or canceled.
- Frames that finish after a job is paused or canceled are charged, and so are frames at a quality
  other than their shot's. A project can be overdrawn that way, and shows by how much.
- A real overrun is charged, whether it's reported or comes from a correction, and may shrink or pause
  other jobs. Margins and paused jobs' reservations go first, newest job first. Running jobs are then
  paused in the same order.
- A correction revises a running job as a report does. A job that is or becomes paused keeps its
  reservation less any rise in the frame's time, never below zero or above its cautious amount. A fall
  goes back to the project. A done or canceled job can be corrected, and stays done or canceled.
- An artist's cheaper mix restarts their job only within the hours that nobody else has reserved. Any
  saving will do, however small.
- A paused job whose last frame comes in is done. A canceled job stays canceled.
- A suggested mix spares shots that are under way if it can, since a change partway through shows on
  screen. If it can't spare them all, they come down together, with the dearest first, as the other
  shots do.
- A shot's quality can't be raised again, a finished shot keeps its quality, and a mix that saves
  nothing is refused.
- A `needs_hours` that's null, or has over two decimal places, gets 400.
- A grant that's too small to resume the job is refused, and adds nothing to the allowance.
- The allowance can't be cut below what's spent and reserved. Raising it restarts no job.
- Hours that a lead adds for a job join the project's allowance, and stay there if the job doesn't
  use them.
- Anyone on the network may make an account, and no account, project, job or frame is ever deleted.
- A lead can add any account to the team without asking. Someone who leaves loses access at once, and
  their jobs stay. The last lead can't leave.
- Once someone leaves any team, repeating an earlier write under its key gets 409 `already_done`, even in
  their other projects. The write isn't done again.
- A shot is refused if a test frame would take over 30 days at the shot's size even as a draft. At a
  higher quality it may be estimated at more than that, but no longer time can be reported.
- The name of a project, a job or a shot has 1 to 200 bytes, and an account's up to 64.
