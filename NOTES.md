# Notes

## Open questions about the spec
None.

## Rules that must always hold
1. **Charges.** A finished frame's real time replaces its estimate. The two are never counted together.
   A project is charged exactly its finished frames' present times, each once, whether or not they've
   been cut.
2. **Mixes.** No suggested saving, and no mix that's applied, takes a shot below its minimum quality. A
   mix sent with `needs_hours` does just what the present suggestion says, or nothing.
3. **Pauses.** A job is paused when its revised estimate would eat into another job's reservation, or go
   past the allowance. An estimate never takes hours from another job.
4. **Reservations.** The project never promises hours that it doesn't have, and every running job has
   enough reserved to finish as estimated. A job has a hold in its project's ledger exactly while it's
   neither done nor canceled, and the estimate there is the total of its shots'.
5. **Restarts.** A paused job restarts only when a lead resumes it, or when a lead or its own artist makes
   it cheaper. So no report, correction, switch of method or change of length ever restarts one.
6. **Access.** Nobody outside a project sees or changes it. Only a lead gives it more hours, switches a
   job's method or, by a correction, changes a finished frame. Only the farm or a lead finishes a frame.
7. **Side effects.** A correction never changes the allowance. A switch never charges anything or changes
   another job.
8. **Odd frames.** However wild any one finished frame is, every pace that an unfinished frame takes lies
   within the range spanned by 100 and the job's other finished frames' paces.
9. **Order.** An estimate depends only on the job's present method, shots and finished frames, never on
   the order of reports, corrections, switches or changes of length.
10. **Lengths.** A shot has at least one test frame, and its tests never change. A change of length only
    moves one shot's end. It changes no shot's quality, minimum or image size, no finished frame, no pace,
    and no estimate of a frame that's in the job both before and after. It stops no frame from being
    reported or corrected.

## Other rules that a user would notice
**Estimates**
- A test frame is neither finished nor charged. By `neighbors`, it guides the frames around it until that
  same frame is finished, however slow others have been.
- In a `pace` job, a report or a correction revises every shot that it affects at once, even if the job
  has ended. A frame's time is rounded up to a whole millisecond as a draft before its pace is taken.
- A shot is refused if a test frame would take over 30 days at the shot's size even as a draft. At a
  higher quality it may be estimated at more than that, but no longer time can be reported.

**Hours**
- After a report, a correction, a switch or a change of length, a running job reserves as much of its
  cautious amount as fits. So it gives up its margin before it's paused, and wins that back at the next of
  those if hours have come free. A shot that grows needs no margin, unlike a new job.
- Frames that finish after a job is paused or canceled are charged, and so are frames at a quality other
  than their shot's. A project can be overdrawn that way, and shows by how much.
- If an overrun has to pause other running jobs, it pauses the newest first.
- When a correction lowers a paused job's frame time, the difference goes back to the project, and not
  into that job's reservation.
- A paused job whose last frame comes in is done.
- A grant that's too small to resume the job is refused, and adds nothing to the allowance. Hours that are
  granted stay in the allowance if the job doesn't use them.
- The allowance can't be cut below what's spent and reserved.

**Mixes**
- A suggested mix spares shots that are under way if it can, since a change partway through shows on
  screen. If it can't spare them all, they come down together, with the dearest first, as the other shots
  do. A shot is under way only if a frame within its present length is finished.
- A mix restarts a job only within the hours that nobody else has reserved. Any saving will do, however
  small, but a mix that saves nothing is refused.
- A mix leaves a finished shot at its quality, even if it lists that shot.
- A mix's entries are taken in order. So a shot may be listed twice, unless the second would raise it.
- A `needs_hours` that's null, or has over two decimal places, gets 400.

**Accounts and teams**
- No account, project, job or frame is ever deleted.
- A lead can add any account to the team without asking. Someone who leaves loses access at once, and
  their jobs stay. The last lead can't leave.
- Once someone leaves any team, repeating an earlier write under its key gets 409 `already_done`, even in
  their other projects. The write isn't done again.
- The name of a project, a job or a shot has 1 to 200 bytes, and an account's up to 64.
