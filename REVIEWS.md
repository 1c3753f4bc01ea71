# Reviews

## 2027-01-07, of 9d4d0a6

### What was tried
- Over 5,000 random runs against a separate model, through a built caller. They had odd names, extreme
  lanes and origins, ties to the microsecond, grace, late and future messages, failing actions, time down
  and retiring. All 38,786 reports matched, as did every attempt, refusal and waiting report.
- 1,317 of those runs again, with the first text saved by the release before retiring. All matched.
- Both of README.md's programs, added as a package. Receivers that hang, stall, reset, redirect or answer
  503, and actions that overflow the stack, run out of memory, ignore a cancel or never return.
- Texts with a good seal but a million nested lists or overflowing counts, and reports with repeated bins.
  All were refused.
- 400,000 bins, 400,000 tied heartbeats and draining 40,000 waiting reports each took under a second.
  One roll from 1970 to 2027 took five.

### Bugs
**1. An action that hangs in a print or a computation isn't timed out, and stops the whole Roller.**
- Input: two actions. The first is README.md's `Console.print(json.encode(report))` with a `timeout` of
  1s, and the second works. Start at the origin, and roll once, seven days later, with standard output
  piped to a reader that stalls, as in `program | (sleep 60; wc -l)`.
- Right answer: the stalled attempt fails after 1s, and the second action gets its report. README.md says
  that an action "that hangs delays the others by its timeouts", and so does NOTES.md. SPEC.md says that
  failing uploads don't hold back later intervals.
- What it did: the second action got nothing after interval 383 until the reader woke. `roll` took 60s,
  and returned no failure. README.md's restart program, resumed after a week with such a reader, was still
  stuck after 75s with the default 30s, and had saved nothing.
- An action that's caught in a loop does the same, as with `var x = 1` and then
  `while x != 0 { x = (x * 7) % 1000003 }`. With a `timeout` of 1s, `roll` hadn't returned after 90s.
  Meanwhile nothing can be counted or saved, and nothing is logged.

### For the owner to decide
All were seen, and all but the first follow from a rule in README.md or NOTES.md.
- **Should the restart example use an action that can't fail?** With standard output on a full disk
  (/dev/full), it took a day's 96 reports as delivered, saved that none was waiting and logged nothing
  while it ran. The package did as it was told, but a caller who copies the example loses those reports.
- **May a nearly dead interval be a complete zero?** With a threshold of 14m, heartbeats at only 8:01 and
  8:17 make 8:00 complete with no vehicles. Just 8:15 is flagged, even with a grace of 5m, when the whole
  gap is known before 8:00 closes.
- **Should a message from far in the future be accepted?** A detector whose clock is an hour fast sends
  heartbeats and 15 cars from 8:00 to 8:14, and then dies. 9:00 is reported as complete, with those cars.
- **Should there be a way back from one wrong time?** After a resume with the clock a year ahead, steady
  heartbeats at the right time give only dropouts, and the save records that for the whole year. A roll
  a day ahead closes and uploads that day for good.
- **Should retiring have to be asked for by name?** A working detector that's left out by mistake is
  retired with no warning, and the intervals are then complete without its lanes.
- **Should retiring in a grace period spoil that interval?** With a grace of 5m, ramp's heartbeats from
  8:13 are still on their way when it's retired at 8:16. They're refused, and 8:00 is a dropout of ramp.
  This goes with the open question in NOTES.md.
