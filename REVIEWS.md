# Reviews

## 2027-01-07, of bd6119c
**No bug found.**

### For the owner to decide
Each of these is as the ticket, README.md or NOTES.md says, but could hurt a user. The worst is first.
Each starts with a project of 60 hours and an artist's job of one shot, which has 20 frames at final, a
minimum of standard, and frame 1 tested at an hour.

1. **Should a frame that's cut while it's rendering be charged?** The artist sets the length to 1, and
   the farm then reports frames 2 to 20 at an hour each. All 19 get 404, and the project shows 0 spent
   and 58.75 free. After a cancellation they'd be charged. If the artist sets the length back to 20,
   the job looks untouched, and the hours are charged only if the farm sends those reports again. So an
   artist can still shut out the farm's true time, which an earlier ticket set out to stop.
2. **Should a shot be cut short of a finished frame?** This is the open question in NOTES.md. Once the
   farm has reported frame 20, and no other, every cut gets 409 `already_finished`, even a lead's. So if
   a farm renders each shot's last frame early, no shot can be cut, and the artist is back to canceling.
3. **Should a cut that ends the job be final?** With frames 1 and 2 finished, the artist types 2 for 25.
   The job is done, a length of 25 gets 409 `job_ended`, and the report of frame 3 gets 404.
4. **Should an artist be able to drop a slow test from a paused job?** With frame 20 also tested, at 10
   hours, the job is estimated at 110.01 hours, and even its cheapest mix needs 8.76 from a lead. The
   artist sets the length to 19 and back to 20, and the same frames are estimated at 20. A mix at
   standard then restarts the job with no lead, on 12.5 hours, where the two tests had predicted 55.01.

### What was tried
All of it went through the built program.
- 48,000 random requests in 400 projects, with 44 kills, against a separate model. They mixed both
  methods, submissions, reports, corrections, lengths, switches, mixes, grants, allowances and
  cancellations. Every status, reservation, `needs`, pace and listed frame agreed.
- Every route of a project with no login, and as a stranger, another artist and the farm. Also another
  project's job id and page cursor, odd numbers, and names that differ in case or aren't ASCII.
- Repeats under a key: with the largest reply, after a write that changed nothing, after a kill, after
  leaving the team, and eight at once. Also 200 cuts that each raced a report of a frame that they drop.
- 20,000 reports from 300 callers at once, and a kill while 64 were reporting. No acknowledged frame was
  lost, and `spent` was exact. Also an overrun with 200 open jobs.
- The largest job, unstarted and with 3,998,000 frames finished, which a scratch build had saved. When
  it's that full, a switch takes up to 0.6 s, a report or a change of length 5 ms, and a restart 1.5 s.
- Data saved by the first version (1546f48), and data reached through a link, which both opened with
  the same figures. With a journal cut short, or one that's in use, the server refused to start.
- The example in README.md.
