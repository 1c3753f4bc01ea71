# roller
This Stet package is for programs that collect traffic counts from road detectors. It bins vehicle
detections into fifteen-minute counts for each lane and class. As each interval closes, it runs your upload
actions, and retries those that fail. An interval in which a detector went silent is reported as a *dropout*,
so a dead loop isn't taken for an empty road. You can save its state, and resume it after a restart.

## A first count
Make a project, and add the package to it. Here DIR is this folder. `stet add` asks for a grant, which the
last line gives, since the package needs the clock and tasks to run and time uploads.

```sh
stet new counts tool empty
cd counts
stet add DIR traffic/roller
echo '  may use Clock, tasks' >> package.stet
```

Save this program as src/main.stet. It replays half an hour in which a car passes each minute, until the
detector dies at 8:20.

```stet
import io
import traffic/roller { Detection, Report, Roller, Site, Upload }

fn print(report: Report) {
  summary = match report.outcome {
    :complete(tally) => "{tally.total} vehicles"
    :dropout(dropout) => "dropout of {dropout.silent_detectors.join(", ")}"
  }

  io.write_stdout("{report.start}: {summary}\n") catch e { fail e.error() }
}

fn main() {
  site = Site { origin: Moment.epoch(), detectors: ["north"], gap_threshold: 90s }
  eight_am = Moment.from_seconds(1_799_308_800)
  roller.run(() => {
    var counts = Roller.new(site, eight_am, [Upload { name: "console", send: print }])
    for minute in 0..20 {
      stamped = eight_am + 1m * minute
      counts.heartbeat("north", stamped)
      counts.detect(Detection { detector: "north", lane: 1, class: "car", at: stamped })
    }

    for failure in counts.roll(eight_am + 30m).failures { Log.line("not sent: {failure.error}") }
  })
}
```

Run `stet needs src/main.stet --fix`, which adds what the program accesses to your own limits. Then
`stet run src/main.stet` prints this:

```text
2027-01-07T08:00:00.000Z: 15 vehicles
2027-01-07T08:15:00.000Z: dropout of north
```

The same steps work for the two programs below, and `stet release` ships any of them. In this folder,
`stet run demo/main.stet` replays an hour with a dropout and a retry.

## Calls
| Call | What it does |
|-|-|
| `roller.run(work)` | It runs the code that makes and uses a Roller. Upload actions can't be kept outside it. |
| `Roller.new(site, now, uploads)` | It starts with the interval that `now` belongs to. |
| `detect(detection)` | It counts a vehicle, and fails if the detector is unknown or the interval is no longer open. |
| `heartbeat(detector, at)` | It records that a detector was alive, and fails if the detector is unknown. |
| `roll(now)` | It closes and uploads the intervals that are due, and then retries. It returns the closed reports and the failed attempts. |
| `pending()` | It lists the uploads that are waiting for a retry. |
| `save(now)` | It returns a text to store, and changes nothing. |
| `Roller.resume(text, site, now, uploads)` | It makes a Roller from that text, or its bytes. It closes and sends nothing. |
| `roller.interval_of(origin, at)` | It returns the number of a timestamp's interval. |

### Which sites and actions are refused
`Roller.new` and `Roller.resume` fail with a SetupError for the first of these that applies:
1. The site has no detectors, two with one name, a `gap_threshold` that isn't positive or a negative
   `grace`. `Roller.new` also refuses it if its first interval would start before the earliest Moment.
2. The site's `gap_threshold` is fifteen minutes or more.
3. Two actions have exactly the same name.
4. The actions' timeouts add up to fifteen minutes or more, so at most 29 can have the default.

### Messages and time
- **A message has to carry the time that its detector stamped on it,** and never the time that it's handed
  over. Messages queue up while `roll` waits for an action, so late stamps would make a working detector look
  silent, and put its vehicles in the wrong interval.
- Messages may come in any order. An interval stays open for the site's `grace` (0s) after its end.
- The package never reads the date. Call `roll` every second or so with a clock that you trust, since
  it closes every interval up to that time, for good.
- To replay stored messages, give `Roller.new` the start of the period that they cover, and not the
  present time.

### Dropouts
A dropout covers all lanes, and its `partial` counts have the vehicles that were detected anyway.
- An interval is a dropout if a detector's silence was over `gap_threshold` at some time in it, and it names
  just those detectors. Silence is measured from the last heartbeat, even one in an earlier interval, or
  from the start of the first interval if there has been none.
- A silence that's still within the threshold at a rollover flags only the later interval, and uploads
  don't wait for the next heartbeat. So a complete interval may end in up to one threshold of silence.
- If a Roller starts after its first interval's start, by however little, that interval is a dropout that
  names every detector. Detections stamped anywhere in it are accepted, but no heartbeat clears it.
- *Time down* runs from a save's time up to, but not including, the resume's. If it overlaps an open
  interval or that interval's grace period, by however little, the interval is a dropout in the same way.

### Uploads and retries
- **An action has to fail unless its report was delivered,** since returning counts as success.
  `Console.print` can't fail, even on a full disk, so don't deliver with it.
- A report is attempted until its first success. If the receiver stored it and the attempt then failed,
  as when a reply is lost, it arrives twice. So the receiver should key on the interval's start.
- First attempts are in interval order, but a retried interval may arrive after later ones.
- A report that fails goes to the back of its action's queue. Retries then pause for the Upload's
  `retry_delay` (1m), counted from that roll's `now`, so keep it longer than all the actions' timeouts
  together. A new interval never puts off a retry that's already planned.
- Each roll makes at most `retries_per_roll` (10) retries for each action. It stops at a failure, and
  makes just one for each action once the next interval has come due.

### Timeouts and panics
- An attempt fails if it's still waiting or computing after its Upload's `timeout` (30s), and it's cut off
  within a second.
- `roll` waits for the actions, one at a time, so one that's cut off delays the others by its timeouts.
  After a day with no roll, that's about 48 minutes with the defaults. Keep the total of the timeouts far
  below fifteen minutes, or receivers that hang can still delay the other actions' reports by hours.
- **Some attempts can't be cut off,** and hold up `roll` for as long as they take, even for ever. One that
  ends late has still failed, even if it sent the report. So keep the following out of your action.
  - Some calls block, as `Console.print` and `Log.line` do on a stalled pipe, and most calls on files do on
    a stuck disk. Print with `io.write_stdout`, and put file calls in `cores.without_blocking`.
  - Long work isn't stopped in an `atomic` block, a method that edits a shared value, a cleanup or
    `tasks.uncanceled`.
  - A long computation isn't stopped in a JavaScript build, or in `stet test`, whose clock then stands still.
- A panic in an action is a failed attempt, whose error is "the upload action panicked". Stet logs where
  it happened. But a panic in an `atomic` block, or in a method that edits a shared value, ends any Stet
  program, so keep your action's work out of those.

## Posting to an agency
This program posts one interval to the address in AGENCY_URL, with the token in AGENCY_TOKEN.

```stet
import json
import traffic/roller { Detection, Roller, Site, Upload }
import web

fn main() {
  agency = web.from_env(url: "AGENCY_URL", bearer: "AGENCY_TOKEN")
  site = Site { origin: Moment.epoch(), detectors: ["north"], gap_threshold: 90s, grace: 5s }
  start = Moment.from_seconds(1_799_308_800)

  roller.run(() => {
    post = Upload {
      name: "agency",
      send: report => {
        // A retry has the same key, so the receiver can tell that it's a repeat.
        _ = agency.request("/counts", web.Request {
          method: "POST",
          headers: [("idempotency-key", "main-street-{report.number}")],
          body: :json(json.encode(report)),
        })
      },
    }

    var counts = Roller.new(site, start, [post])
    for minute in 0..=16 {
      now = start + 1m * minute

      // This stands in for the time that a detector stamped on its messages.
      stamped = now

      // Hand over all the messages that had arrived by `now`, and then roll.
      counts.heartbeat("north", stamped) catch e { Log.line("heartbeat refused: {e}") }
      car = Detection { detector: "north", lane: 1, class: "car", at: stamped }
      counts.detect(car) catch e { Log.line("detection refused: {e}") }

      for failure in counts.roll(now).failures { Log.line("will retry: {failure.error}") }
    }

    if not counts.pending().is_empty() { Log.line("some intervals weren't uploaded") }
  })
}
```

It sends the JSON below. A dropout's outcome is `{"dropout":{"silent_detectors":[…],"partial":{…}}}` instead.

```json
{"number":1999232,"start":"2027-01-07T08:00:00.000Z","end":"2027-01-07T08:15:00.000Z",
 "outcome":{"complete":{"counts":[[{"lane":1,"class":"car"},15]],"total":15}}}
```

## Restarts
The package touches no files, so you store the text. This program keeps it in roller.save. It prints each
report, and reads the detectors' messages from standard input, as lines like these:

```json
{"heartbeat":{"detector":"north","at":"2027-01-07T08:00:00Z"}}
{"detection":{"detector":"north","lane":1,"class":"car","at":"2027-01-07T08:00:02Z"}}
```

```stet
import io
import json { Json }
import streams { LineReader }
import tasks
import traffic/roller { Detection, Roller, Site, Upload }

// Each `at` is the time that the detector stamped on the message.
data Heartbeat { detector: Text, at: Moment }
type Message = heartbeat(Heartbeat) | detection(Detection)

Message is Json

fn hand_over(edit counts: Roller, line: [u8]) {
  match json.decode<Message>(line) {
    :heartbeat(beat) => counts.heartbeat(beat.detector, beat.at)
    :detection(detection) => counts.detect(detection)
  }
}

// Hands over the messages that have arrived, and any more that arrive within a second.
fn receive(edit counts: Roller, edit input: LineReader) {
  tasks.limit_waits(
    1s,
    () => while input.next(() => io.read_stdin_chunk()) {
      hand_over(edit counts, input.line()) catch e { Log.line("message refused: {e}") }
    },
  ) catch e {
    if e is not io.Error { reason: :busy | :canceled, .. } { Log.line("couldn't read: {e}") }
  }
}

fn main() {
  site = Site { origin: Moment.epoch(), detectors: ["north"], gap_threshold: 90s, grace: 5s }
  var input = LineReader.new(64 << 10)

  roller.run(() => {
    // Unlike Console.print, this fails if the report wasn't written, and a timeout can end it.
    // The first newline ends any line that a failed attempt left unfinished.
    print = Upload {
      name: "console",
      send: report => io.write_stdout("\n{json.encode(report)}\n") catch e { fail e.error() },
    }

    // A refusal ends the program. Starting afresh instead would overwrite the waiting reports.
    var counts = if io.exists("roller.save") {
      Roller.resume(io.read("roller.save"), site, Clock.now(), [print])
    } else {
      Roller.new(site, Clock.now(), [print])
    }

    loop {
      // Hand over all the messages that had arrived by `now`, and then roll and save.
      now = Clock.now()
      receive(edit counts, edit input)
      for failure in counts.roll(now).failures { Log.line("will retry: {failure.error}") }

      // After a power cut, io.save leaves the old text or the new one, and never a part.
      io.save("roller.save", counts.save(now)) catch e { Log.line("couldn't save: {e}") }
      if tasks.sleep(5s) is not :woke { break }
    }
  })
}
```

Whatever reads its output should skip lines that aren't reports, which are blank or from a failed write.

### When to save
Save after every roll that closes an interval or delivers a report, and just before a planned stop. In
between, save as often as your storage allows. Give `save` a time by which every message that had arrived has
been handed over. The text's size depends on what's open and waiting, and not on how long the Roller has run.

What a Roller did after its last save is forgotten. So a crash loses the vehicles counted since then, and an
interval may be sent again, perhaps as a dropout. A receiver should keep the first report that it gets for each.

If you can replay every message since the save, resume at the save's time, and replay them. There's then no
time down. Store that time with the text.

### What a resume keeps
- Open intervals keep their counts and heartbeats, and closed ones stay closed. Time down and a late start
  are remembered through further restarts.
- Actions are matched by name, and take the settings that they're now given. Each keeps its waiting
  reports and its planned retry. One with a new name begins with the oldest open interval, and one with
  nothing waiting may be left out.
- To correct a `retry_delay` that was too long, resume with a shorter one. A planned retry is brought
  forward, if need be, to when the oldest open interval is due to close, grace included, plus the new delay.

### Which resumes are refused
If there's no SetupError, `Roller.resume` fails with the first ResumeError that applies:

| Reason | When |
|-|-|
| `:damaged` | The text isn't a saved Roller, is cut short or has a character changed. |
| `:different_site` | The site differs from the saved one in any way but leaving detectors out, even in their order. |
| `:before_save` | The time is before the save's. If the clock is unset, try again once it's set. |
| `:missing_upload(name)` | A saved action has waiting reports, and was left out. It names the first in the saved order. |

### Retiring a detector
To take a detector off the site for good, leave it out of the site that you resume with. You can leave
out several, if at least one remains, the rest are in their saved order and nothing else differs.

**A retired detector can't come back.** Later saves are of the smaller site, so more can be retired, but
a site that lists it again is refused. Leaving one out by mistake retires it too.

- It isn't watched after the resume. The others keep their heartbeats, and are watched as before.
- Its heartbeats and detections are refused as from an unknown detector, whatever their timestamps.
- The vehicles that it had detected stay in their intervals. Waiting reports stay as they are, even
  those that name it.
- Its silence up to the resume still counts. If that was over the threshold in an interval that's still
  open, the interval is a dropout that names it. Those that start at or after the resume never name it.
- A dropout for time down or a late start that closes after the resume names just the detectors that
  remain.

## What's proved
These are proved of the calls above, for every call that returns or fails.

**Starting and counting**
- `Roller.new` refuses just the sites and actions that are listed above, and a faulty site comes first, then
  a repeated name and then the timeouts. Otherwise it keeps them as they were given, and starts with the
  interval that `now` belongs to. No Roller, even a resumed one, has timeouts that reach that limit.
- Every timestamp belongs to exactly one interval, found by floor division from the origin.
- A detection is accepted exactly when its detector is listed and its interval is open, and a heartbeat
  exactly when its detector is listed. Each is recorded as it was given. A refused one gets the right
  reason, and changes nothing.
- A closed interval's count for each lane and class is the number of those detections that were
  accepted for it, and no entry is zero. The counts add up to its total, which is the number of all of
  them.
- `roll` closes exactly the intervals that are due, once each and in order.

**Dropouts**
- An interval is a dropout in just the cases under "Dropouts". One for silence names each silent detector
  once, and a retired detector's silence stops counting at its retirement. One for a late start or time down
  names every detector that the site has when it closes, in the site's order.
- In a complete interval, every detector sent a heartbeat, apart from any that was retired before its end.

**Uploads**
- Each action gets a first attempt at each closed interval, in order, whatever has failed before. If that
  fails, the report waits in the action's queue, unchanged, until a retry succeeds. A report isn't
  attempted again after a success.
- If an action's retry is due, `roll` attempts the first report in its queue, even if other actions
  fail. That report is then delivered, or `roll` returns a failure for it.
- A round of retries goes through the queue in order, and stops at `retries_per_roll`, at a failure or at
  a deadline. A report that fails goes to the back, and retries pause for `retry_delay`. New intervals leave
  a planned retry as it is.
- `pending()` lists every waiting report of every action, under that action's name, and nothing else.

**Restarts**
- `Roller.resume` never panics, whatever the text, and its refusals come in the order above. A text from
  `save` is never found to be damaged, and is resumed unless one of the other reasons applies.
- The resumed Roller has the same open intervals with the same counts, every heartbeat that can still
  matter, and any late start or earlier time down. It has the actions as they were given. Each has the
  reports that were waiting under its name, unchanged and in order, and no others. All of that holds when
  detectors are retired too.
- No retry is ever planned for later than when the oldest open interval is due, plus its action's delay.
  A resume brings a later one forward to that time, and moves no other. So it moves none unless the action's
  delay is now shorter.
- The resumed Roller has the site that it was given, and the detectors that were left out are retired at
  the resume's time. Later restarts don't change when a detector's silence stopped counting.

The proofs have these limits:
- They take every time that you give on trust, including the stamps on messages.
- They don't cover what a Roller did after its last save.
- They stop at the call of your action, and assume that it doesn't itself roll another Roller. They say
  nothing about what the receiver stores, or how long anything takes, or whether `roll` returns at all.

## What's only tested
- An attempt gives the report to the action, is cut off at its `timeout`, and counts a failure, a timeout, a
  cancel or a panic as failed. So it's only tested that `roll` survives a panic or a loop.
- `roll` makes just one round of retries for each action, after the new intervals, and returns every failed
  attempt with its error. A round's deadline is when the next interval comes due.
- A refusal gives the right fault of a site, the right repeated name or the first action that was left out,
  in the right words.
- A text that's cut short or changed is found to be damaged. It carries its size and a CRC-32, which show an
  accident, but not a deliberate edit.
- A Roller that's resumed at the save's time goes on to give just what one that never stopped does.
- `Roller.resume` sends nothing, the text doesn't grow with time, and earlier versions' texts are resumed.
- A dropout for silence names its detectors in the site's order, with a retired one in its old place.
- The order of `pending()`, the defaults, `interval_length` and the JSON stay as they are.
- The first program prints what's shown. The restart program keeps the reports that it can't write, and
  hanging receivers don't give it dropouts.
- A program that copies a Roller doesn't compile.
- A program in another project can be released, which proves again the claims that it relies on.
  slow/release_callers.sh tries several. Run it after changing a claim, or the code under one.

The tests include comparisons of the counts and of three actions' uploads with plain models, through
restarts too, uploads under simulated network faults, a year of ten million detections, and retiring half
of 200,000 detectors.

## What's checked at run time
- An Upload whose timeout, delay or number of retries isn't positive panics where it's made.
- A report that's read from JSON is refused unless it has every field, and its counts are positive and
  add up to its total.
