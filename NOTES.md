# Notes

## Rules that must always hold
1. Every timestamp belongs to exactly one interval, found by floor division from the origin.
2. Every interval closes once, in order, and never changes afterward.
3. No vehicle is lost or counted twice, even through a restart, a retirement or an action's failure. A
   closed interval's counts are those of the detections that were accepted for it, and add up to its total.
4. An interval is a dropout exactly when it started before the Roller did, time down overlapped it or its
   grace period while it was open, or a detector's silence was over the threshold in it. So in a complete
   interval every detector sent a heartbeat, apart from any that was retired before its end. Time down runs
   from a save's time up to, but not including, the resume's. A retired detector's silence counts up to the
   resume that retired it, and no later.
5. Each upload action gets each closed interval, first in interval order. A report that fails waits,
   unchanged, until it succeeds, even through a restart or a retirement, and is never sent again after that.
6. An action that fails, is cut off or panics keeps no report from the other actions, and later intervals
   never wait for it to succeed. Once a new interval is due, it waits for at most one retry of each action.
7. A Roller's actions have timeouts that add up to less than fifteen minutes.
8. No retry is planned for later than when the oldest open interval is due to close, plus the delay that
   its action has now.
9. A Roller that's resumed at the save's time, with the same site and actions, behaves exactly as if it
   had never stopped.

These rules don't cover what a Roller did after its last save, since a resume forgets that. Nor do they
cover an action's panic in an `atomic` block or in a method that edits a shared value, which ends the program.

## Other rules
### Messages and silence
- Only heartbeats show that a detector is alive. Detections don't, since a faulty loop can chatter.
- A heartbeat from before the first interval counts like any other, so an old one can make that a dropout.
- A heartbeat for a closed interval doesn't change it, but may shorten a silence in the next.
- A message from the future is kept for its own interval, and closes nothing.
- Detections have no ids, so one that's handed over twice is counted twice.
- Lanes are numbered across the whole site. Any number is a lane, and any text is a class.

### Rolls and uploads
- A `now` that goes back closes nothing and reopens nothing. Paused retries wait until it catches up.
- If several actions' names are repeated, the reason gives the first to be used a second time.
- An attempt that's cut off has the error of any timeout, unless it panics first, when it's reported as
  having panicked. One that Stet stops for another reason, as at the memory limit, has failed with an error
  that gives the reason.
- A failed first attempt starts a pause only if none of that action's reports was waiting. Otherwise the
  new report may be retried sooner, even in the same roll.

### Restarts
- A saved text has to come back exactly. One with anything added, even a newline, is damaged.
- A save's time may be before that of an earlier roll, save or resume.
- After a resume, actions run in the order that they're now given, and that's the next save's order.
- An action that's left out of a resume is forgotten. If it comes back in a later one, it's new.
- A retired detector's silence is judged by the heartbeats that were handed over before the save. One
  that was still on its way is refused, even in a grace period.
- A retired detector's vehicles stay in their intervals even if they're stamped after the resume.
