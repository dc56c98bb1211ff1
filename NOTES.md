# Notes

## Open questions about the spec
- **Does a test frame count as finished?** Here it doesn't. It's only a measurement: it isn't charged,
  and the frame is still to be rendered.
- **What if a frame is rendered twice?** The spec gives a frame one real time. Here the first report
  stands, and one with another time or quality is refused. A second render needs a job of its own.
- **What if a frame's real time alone eats into other jobs' reservations?** Those hours are gone, so
  the frame is charged, and the other reservations shrink to what's left. A job that can't finish on
  what it keeps is paused too. The alternative is to let it run past the allowance.
- **May an artist restart a paused job without a lead?** Here only by making it cheaper, and only
  within the hours that nobody else has reserved. Adding hours takes a lead.

## Rules that must always hold
1. A finished frame's real time replaces its estimate. The two are never counted together, and no
   frame is charged twice.
2. No suggested saving, and no mix that's applied, takes a shot below its minimum quality.
3. A job is paused when its revised estimate would eat into another job's reservation, or go past the
   allowance. An estimate never takes hours from another job.
4. The project never promises hours that it doesn't have, and every running job has enough reserved
   to finish as estimated.
5. Only a lead gives a project more hours, and a paused job never restarts by itself.
6. Nobody outside a project sees or changes it.
