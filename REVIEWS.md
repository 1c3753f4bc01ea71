# Reviews

## 2027-01-07, of 9d4d0a6

### What was tried
- Over 5,000 random runs against a separate model, through a built caller. They had odd names, extreme
  lanes and origins, ties to the microsecond, grace, late and future messages, failing actions, time down
  and retiring. All 38,786 reports matched, as did every attempt, refusal and waiting report.
- 1,317 of those runs again, with the first text saved by the release before retiring. All matched.
- Both of README.md's programs, added as a package. Receivers that hang, stall, reset, redirect or answer
  503, and actions that overflow the stack, run out of memory, ignore a cancel or never return.
- Texts with a good seal but a million nested lists or overflowing counts, and reports with repeated bins.
  All were refused.
- 400,000 bins, 400,000 tied heartbeats and draining 40,000 waiting reports each took under a second.
  One roll from 1970 to 2027 took five.

### Bugs
**1. An action that hangs in a print or a computation isn't timed out, and stops the whole Roller.**
- Input: two actions. The first is README.md's `Console.print(json.encode(report))` with a `timeout` of
  1s, and the second works. Start at the origin, and roll once, seven days later, with standard output
  piped to a reader that stalls, as in `program | (sleep 60; wc -l)`.
- Right answer: the stalled attempt fails after 1s, and the second action gets its report. README.md says
  that an action "that hangs delays the others by its timeouts", and so does NOTES.md. SPEC.md says that
  failing uploads don't hold back later intervals.
- What it did: the second action got nothing after interval 383 until the reader woke. `roll` took 60s,
  and returned no failure. README.md's restart program, resumed after a week with such a reader, was still
  stuck after 75s with the default 30s, and had saved nothing.
- An action that's caught in a loop does the same, as with `var x = 1` and then
  `while x != 0 { x = (x * 7) % 1000003 }`. With a `timeout` of 1s, `roll` hadn't returned after 90s.
  Meanwhile nothing can be counted or saved, and nothing is logged.

### For the owner to decide
All were seen, and all but the first follow from a rule in README.md or NOTES.md.
- **Should the restart example use an action that can't fail?** With standard output on a full disk
  (/dev/full), it took a day's 96 reports as delivered, saved that none was waiting and logged nothing
  while it ran. The package did as it was told, but a caller who copies the example loses those reports.
- **May a nearly dead interval be a complete zero?** With a threshold of 14m, heartbeats at only 8:01 and
  8:17 make 8:00 complete with no vehicles. Just 8:15 is flagged, even with a grace of 5m, when the whole
  gap is known before 8:00 closes.
- **Should a message from far in the future be accepted?** A detector whose clock is an hour fast sends
  heartbeats and 15 cars from 8:00 to 8:14, and then dies. 9:00 is reported as complete, with those cars.
- **Should there be a way back from one wrong time?** After a resume with the clock a year ahead, steady
  heartbeats at the right time give only dropouts, and the save records that for the whole year. A roll
  a day ahead closes and uploads that day for good.
- **Should retiring have to be asked for by name?** A working detector that's left out by mistake is
  retired with no warning, and the intervals are then complete without its lanes.
- **Should retiring in a grace period spoil that interval?** With a grace of 5m, ramp's heartbeats from
  8:13 are still on their way when it's retired at 8:16. They're refused, and 8:00 is a dropout of ramp.
  This goes with the open question in NOTES.md.

## 2027-01-07, second review, of 86212e5
The code is the same as at 9d4d0a6, so the bug and the questions above are still open.

### What was tried
- Shipping a caller: `stet release` of both of README.md's programs, with the package added as it says.
- A `roll` cut short by its caller's deadline, a race or SIGTERM, and one made in a cleanup. No report was lost.
- Actions that panic in a helper thread, a child task, a cleanup or a shared value's reader, that run a
  child which hangs, or that have a timeout or a race of their own. Each attempt was judged rightly.
- 200 Rollers in tasks at once, whose actions failed at random and themselves rolled another Roller.
  Each of the 19,200 reports was delivered just once.
- README.md's restart program, killed 360 times around a month's catch-up, half of them with the save behind
  a link. No interval was lost. A save that was empty, cut short, a folder or a dead link ended it with an error.
- A year of rolls, one each second, and 500,000 resumes, each in 13 MB. With a receiver that was down all
  year, it was 52 MB. Saving and resuming 400,000 bins, or 20,000 actions, took under a second.

### Bugs
**1. A program that calls `Roller.resume` can't be released, and that includes README.md's own.**
- Input: make a project with `stet new DIR tool`, and add this package and its grant as README.md says.
  Replace the starter's source and tests with the program under "Restarts", as src/main.stet. Run
  `stet needs src/main.stet --fix`, and then `stet release`.
- Right answer: it writes out/main. SPEC.md asks for a package that other programs import, and a release is
  how a Stet program is shipped. The same steps pass with the package at bb688c6, before retiring was added.
- What it did: it built nothing, and ended with
  `release: FAILED: the claim at deps/traffic.roller/roller.stet:128 isn't proved.` It says that the search
  reached its limit on `result.is_resumed_from(save, site, now, actions)`. The caller's `stet prove` fails too.
- It fails in the same way with `--fresh --thorough`, with this package's proofs/found/ copied in, with two
  actions, and for a ten-line caller that only saves and resumes. So a user who restarts can't ship an upgrade.
- `stet build` of the caller works, README.md's first program is released, and `stet release` passes in
  this folder. So nothing here shows it. I saw no sign that the claim is false.

### For the owner to decide
All were seen, and each follows from a rule in README.md or NOTES.md.
- **Should the defaults suit more than one action?** Two default timeouts add up to the default
  `retry_delay`, against README.md's advice. In a simulated day with two actions that hang on a wait, the
  restart example's loop spent 22 hours inside `roll`. It stamps heartbeats as it hands them over, so 93 of
  95 intervals were dropouts, though no detector had died. With one such action, none was.
- **Should a timeout of fifteen minutes or more be refused?** With 20m and a receiver that hangs, each roll
  takes longer than the time that it covers. In a simulated day, a working action fell eight hours behind.
- **Should there be a way to retry now?** After one failure with a `retry_delay` of `forever`, a resume with
  a working action and the default delay retried nothing in 1,000 hours, and 2,880 reports stayed waiting.
  And behind a week of reports that the receiver always rejects, one that it would take waited 11 hours.
- **Should one save with a wrong clock lock its text?** A text saved with the clock a year ahead is refused
  as `:before_save` at the right time. The only ways on are to give a false time, or to lose what it holds.
- **Should a late start spoil the next interval too?** A Roller starts at 8:14:50, and hears a heartbeat at
  8:15:20 and each minute after. With a threshold of 90s, 8:15 is a dropout, as silence is measured from 8:00.
