import ./counters { Counter, Detection }
import ./sites { Site }

const noon = Moment.epoch() + 12h
const site = Site { origin: Moment.epoch(), detectors: ["nörth"], gap_threshold: 90s }

fn sample() -> Save {
  var counter = Counter.new(site, noon)
  counter.heartbeat("nörth", noon)
  counter.detect(Detection { detector: "nörth", lane: 1, class: "car", at: noon })
  uploaders: Map<Text, SavedUploader> =
    Map.of_pairs([("city", SavedUploader { waiting: [], retry_at: noon })])
  Save { at: noon, counter: counter.save(), uploaders }
}

test "any save reads back" (save: Save) { expect Save.read(save.text()) == save }

test "the longest and shortest durations read back to the microsecond" {
  grace = 1us * each(1, 999_999, 1_000_001, (1 << 53) + 1, (1 << 60) - 1, 1 << 60)
  var save = sample()
  save.counter.site.grace = grace
  expect Save.read(save.text()) == save
}

test "a text isn't read with any byte changed to any other" {
  var text = sample().text().into_bytes()
  for at in 0..text.size {
    original = text[at]
    for byte in 0..256 {
      text[at] = u8(byte)
      expect (Save.read(text) is not none) == (text[at] == original)
    }

    text[at] = original
  }
}

test "a text isn't read with anything added" {
  text = sample().text()
  extra = each("\n", " ", text[..])
  expect Save.read("{text}{extra}") is none and Save.read("{extra}{text}") is none
}

test "a good seal doesn't make something else a save" {
  body = each("", "\{}", "null", `{"at":"1970-01-01T00:00:00.000Z"}`)
  expect Save.read(seal_of(body) + body) is none
}
