# Notes

## Open questions about the spec
- May the package stop working in JavaScript builds, so that a loop in an action's cleanup or in
  `tasks.uncanceled` is cut off too? Only a limit on CPU time ends those, up to a timeout late, and Stet won't
  build one as JavaScript. Callers that build today were put first, so there's no such limit.

## Rules that must always hold
1. Every timestamp belongs to exactly one interval, found by floor division from the origin.
2. No vehicle is lost or counted twice: a closed interval's counts are those of the detections that
   were accepted for it, and add up to its total.
3. An interval in which a detector's silence was over the threshold is a dropout. So is one that
   started before the Roller did, and one that time down overlapped, as in rule 10. No other interval is.
   A retired detector's silence counts up to the resume that retired it, and no later.
4. An interval is complete only if the Roller was running from its start, and every detector sent a
   heartbeat in it, apart from any that was retired before its end.
5. Every interval closes once, in order, and never changes afterward.
6. Each upload action gets each closed interval, first in interval order, and never again once it has
   succeeded.
7. A failed upload is kept until it succeeds, and later intervals and other actions never wait for that.
   Once a new interval is due, it waits for at most one retry of each action.
8. An action that fails, is cut off or panics never loses a count or a waiting report, and the other
   actions still get theirs, unless it panics in an `atomic` block or in a method that edits a shared
   value. Stet ends the whole program there.
9. Every vehicle accepted before a save is counted just once after the resume, and every report that
   was waiting is still waiting, unchanged.
10. An interval is complete only if no time down overlapped it or its grace period while it was open.
    Time down runs from a save's time up to, but not including, the resume's time.
11. A Roller that's resumed at the save's time, with the same site and actions, behaves exactly as if it
    had never stopped.
12. Retiring a detector loses no vehicle that was accepted, and changes no waiting report.
13. A Roller's actions have timeouts that add up to less than fifteen minutes.
14. No retry is planned for later than when the oldest open interval is due to close, plus the delay that
    its action has now.

A resumed Roller forgets what was done after its save, so these rules don't cover that. An interval that
closed or was delivered after the save is closed or delivered again.

## Other rules
- First attempts are in interval order, and a retried interval may arrive after later ones.
- An upload runs "once" in that it stops at its first success.
- Silence is measured from the last heartbeat, even one in an earlier interval. If it's still within the
  threshold at a rollover, it flags only the later interval. Uploads don't wait for the next heartbeat.
- Attempts run one at a time. One that's waiting or computing at its timeout ends within a second, unless
  it can't be cut off: in a blocking call, such as a print to a stalled pipe, an `atomic` block, a shared
  value's edit, a cleanup or `tasks.uncanceled`, or computing in JavaScript. That one delays the others for
  as long as it takes.
- An attempt that returns after its timeout has failed, even if it sent the report.
- Only heartbeats show that a detector is alive. Detections don't, since a faulty loop can chatter.
- A gap of exactly the threshold isn't a dropout.
- One silent detector makes the whole interval a dropout, for all lanes.
- Until a detector's first heartbeat, its silence is measured from the start of the first interval,
  even if the Roller started later. A heartbeat from before that interval counts like any other, so an
  old one can make it a dropout.
- A heartbeat for a closed interval is accepted. It doesn't change that interval, but may shorten a
  silence in the next.
- A message from the future is kept for its own interval, and closes nothing.
- A `now` that goes back closes nothing and reopens nothing. Paused retries wait until it catches up.
- Detections have no ids, so one that's handed over twice is counted twice.
- Lanes are numbered across the whole site. Any number is a lane, and any text is a class.
- A lane and class with no vehicles has no entry in a report's counts.
- A site is refused if it has no detectors, two with one name, a threshold that isn't positive or a
  negative grace period, or if its first interval would start before the earliest Moment. Failing those,
  it's refused for a threshold of fifteen minutes or more.
- If several actions' names are repeated, the reason gives the first to be used a second time.
- An attempt that's cut off has the error of any timeout. One that Stet stops for another reason, as at the
  memory limit, has failed with an error that gives the reason.
- An action that times out, and panics before it's cut off, is reported as having panicked.
- Retries never give up. A report that fails again goes behind the others that are waiting.
- A failed first attempt starts a pause only if none of that action's reports was waiting. Otherwise
  the planned retry stands, so the new report may be retried sooner, even in the same roll.
- A saved text has to come back exactly. One with anything added, even a newline, is damaged.
- Resuming never refuses a site for starting too early, since the first interval is the saved one.
- A save's time is taken on trust, even if it's before an earlier roll, save or resume.
- After a resume, actions run in the order that they're now given, and that's the next save's order.
- A longer `retry_delay` doesn't put off a retry that was planned before the save.
- An action that's left out of a resume is forgotten. If it comes back in a later one, it's new.
- A dropout for silence names its detectors in the site's order, with a retired one where it used to be.
- A retired detector's silence is judged by the heartbeats that were handed over before the save. One
  that was still on its way is refused, even in a grace period.
- A retired detector's vehicles stay in their intervals even if they're stamped after the resume.
