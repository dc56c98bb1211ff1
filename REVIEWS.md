# Reviews

## 2027-01-07, of 07db5a2
**No bug found.** This review looked where the one below didn't, and that one's four questions still stand.

### For the owner to decide
Each of these is within what the tickets, README.md and NOTES.md say, but could hurt a user. The worst is
first. Unless it says otherwise, a job is an artist's and has one shot, which has 20 frames at final, a
minimum of standard, and frame 1 tested at an hour.

1. **Should an out-of-date suggestion still lower a shot for good?** In a project of 20 hours, the job is
   paused, and its artist fetches `cheaper_mix`. A lead grants 5 hours, so that it runs at final. The
   artist then sends the mix, and gets 200. The shot is now at standard, and even a lead gets 400 for
   raising it again. Or, in place of the grant, another job reserves 10 hours. The mix that was offered
   with `needs` 0 then lowers the shot for good, and the job stays paused and needs 2.5.
2. **Should `pace` learn from shots of one or two frames, such as stills?** In a project of 60 hours, a
   `pace` job has 20 shots of 2 frames, and every frame takes two hours. It never gets a pace, so it's
   paused only after 42 hours, and needs 5.75 when it's really 20 short. A lead who grants each `needs` is
   asked eight times. As 10 shots of 4 frames, the same work is paused after 6 hours, at its true total.
3. **Should growing a shot need a margin, as submitting it does?** In a project of 60 hours, a shot of 60
   frames starts out paused, and needs 15 from a lead. Submitted with 1 frame and then grown to 60, it
   runs on all 60 hours, with no margin and no lead.
4. **If not every shot that's under way can be spared, should some be?** In a project of 18 hours, a job
   has two shots of 11 frames with a minimum of draft, tested at half an hour. Frame 1 of each takes an
   hour. The suggestion lowers both to standard, though shot 1 could stay at final with shot 2 at draft.
   NOTES.md's "spares shots that are under way if it can" could be read either way.
5. **Should a stranger be able to spoil someone's retry?** An artist submits a job under an
   `idempotency-key`. A stranger adds the artist to the stranger's own project, and removes them. The
   artist's repeat then gets 409 `already_done`, without the job's id. The job isn't submitted twice.

### What was tried
All of it went through the built program.
- The suggestions for 1,141 random paused jobs, against every possible mix. One was offered exactly when it
  should be, and fitted whenever any mix could. Applying it gave the estimate, `needs` and status that it
  promised. A grant of `needs` then resumed the job, and 0.01 less didn't.
- Odd bodies, paths, mixes, names and keys: a field sent twice, numbers past 64 bits, half a surrogate pair,
  a shot listed twice, and one key used in two projects or by two people. Also a repeat under a key of a
  new project, an allowance, a role, a removal, a grant, a mix and a cancellation.
- The limits of 10,000 jobs and 1,000 projects, with both lists paged to their ends, and 230 submissions
  racing for the last 200 places.
- 150 races of two leads who remove each other or both step down, which always left one. Also 150 of two
  grants and a mix, which never added the hours twice.
- A disk that refused writes and then recovered, SIGTERM under load, and a copy of the data made under load.
  No acknowledged frame was lost, and no refused one was charged.
- Data and a key saved by the version before lengths (b9eb315), and going back to that version after a cut.
- The largest job with random times, both with every other frame finished and with all but 200, which a
  scratch build had saved. A switch took up to 0.9 s, where README.md says half a second. With 64 callers
  reporting, listing and switching, all 3,000 requests got 200, and none took over 1.3 s.
- The largest shot list as indented JSON (3.7 MB), 40 large ones at once, and a pace of 259,200,000,000.

## 2027-01-07, of bd6119c
**No bug found.**

### For the owner to decide
Each of these is as the ticket, README.md or NOTES.md says, but could hurt a user. The worst is first.
Each starts with a project of 60 hours and an artist's job of one shot, which has 20 frames at final, a
minimum of standard, and frame 1 tested at an hour.

1. **Should a frame that's cut while it's rendering be charged?** The artist sets the length to 1, and
   the farm then reports frames 2 to 20 at an hour each. All 19 get 404, and the project shows 0 spent
   and 58.75 free. After a cancellation they'd be charged. If the artist sets the length back to 20,
   the job looks untouched, and the hours are charged only if the farm sends those reports again. So an
   artist can still shut out the farm's true time, which an earlier ticket set out to stop.
2. **Should a shot be cut short of a finished frame?** This is the open question in NOTES.md. Once the
   farm has reported frame 20, and no other, every cut gets 409 `already_finished`, even a lead's. So if
   a farm renders each shot's last frame early, no shot can be cut, and the artist is back to canceling.
3. **Should a cut that ends the job be final?** With frames 1 and 2 finished, the artist types 2 for 25.
   The job is done, a length of 25 gets 409 `job_ended`, and the report of frame 3 gets 404.
4. **Should an artist be able to drop a slow test from a paused job?** With frame 20 also tested, at 10
   hours, the job is estimated at 110.01 hours, and even its cheapest mix needs 8.76 from a lead. The
   artist sets the length to 19 and back to 20, and the same frames are estimated at 20. A mix at
   standard then restarts the job with no lead, on 12.5 hours, where the two tests had predicted 55.01.

### What was tried
All of it went through the built program.
- 48,000 random requests in 400 projects, with 44 kills, against a separate model. They mixed both
  methods, submissions, reports, corrections, lengths, switches, mixes, grants, allowances and
  cancellations. Every status, reservation, `needs`, pace and listed frame agreed.
- Every route of a project with no login, and as a stranger, another artist and the farm. Also another
  project's job id and page cursor, odd numbers, and names that differ in case or aren't ASCII.
- Repeats under a key: with the largest reply, after a write that changed nothing, after a kill, after
  leaving the team, and eight at once. Also 200 cuts that each raced a report of a frame that they drop.
- 20,000 reports from 300 callers at once, and a kill while 64 were reporting. No acknowledged frame was
  lost, and `spent` was exact. Also an overrun with 200 open jobs.
- The largest job, unstarted and with 3,998,000 frames finished, which a scratch build had saved. When
  it's that full, a switch takes up to 0.6 s, a report or a change of length 5 ms, and a restart 1.5 s.
- Data saved by the first version (1546f48), and data reached through a link, which both opened with
  the same figures. With a journal cut short, or one that's in use, the server refused to start.
- The example in README.md.
