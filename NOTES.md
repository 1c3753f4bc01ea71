# Notes

## Open questions about the spec
- **Uploads run "in interval order", but a failed one mustn't hold back later intervals.** Both can't
  hold of a retry. First attempts are in interval order, so a retried interval may arrive after later
  ones.
- **Uploads run "once", but are retried.** Once means until the first success. If the receiver stored
  a report and its reply was lost, it gets that report again, and should key on the interval's start.
- **Which interval has a gap that crosses a rollover?** Silence is measured from the last heartbeat,
  even if that was in an earlier interval, and flags each interval in which it has lasted longer than
  the threshold. So a silence that's still within the threshold at a rollover flags only the later
  interval. Flagging both would mean holding each upload until the next heartbeat.
- **Should a threshold of fifteen minutes or more be refused?** It's accepted, since the spec sets no
  limit. With one, a detector can be silent for a whole interval before it's flagged.

## Rules that must always hold
1. Every timestamp belongs to exactly one interval, found by floor division from the origin.
2. No vehicle is lost or counted twice: a closed interval's counts are those of the detections that
   were accepted for it, and add up to its total.
3. A dead loop never looks like an empty road: an interval with a heartbeat gap over the threshold is
   a dropout, and no other interval is.
4. Every interval closes once, in order, and never changes afterward.
5. Each upload action gets each closed interval, first in interval order, and never again once it has
   succeeded.
6. A failed upload is kept until it succeeds, and doesn't hold back later intervals or other actions.

## Other rules
- Only heartbeats show that a detector is alive. Detections don't, since a faulty loop can chatter.
- A gap of exactly the threshold isn't a dropout.
- One silent detector makes the whole interval a dropout, for all lanes.
- Until a detector's first heartbeat, its silence is measured from the start of the first interval. So
  an interval that was joined more than the threshold after its start is a dropout.
- A heartbeat for a closed interval is accepted. It doesn't change that interval, but may shorten a
  silence in the next.
- A message from the future is kept for its own interval, and closes nothing.
- A `now` that goes back closes nothing and reopens nothing.
- Detections have no ids, so one that's handed over twice is counted twice.
- Lanes are numbered across the whole site. Any number is a lane, and any text is a class.
- A lane and class with no vehicles has no entry in a report's counts.
- A site is refused if it has no detectors, two with one name, a threshold that isn't positive or a
  negative grace period, or if its first interval would start before the earliest Moment.
- Retries never give up. A report that fails again goes behind the others that are waiting.
- A failed first attempt starts a pause only if none of that action's reports was waiting. Otherwise
  the planned retry stands, so the new report may be retried sooner, even in the same roll.
- A panic in an upload action isn't a failed upload. It isn't caught, so what was waiting is lost.
- Two actions may have the same name. Both run, but their failures and pending reports look alike.
