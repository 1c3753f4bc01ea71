// The text that a Roller is saved as: a seal, which shows damage, and then JSON, all on one line.

import codec
import crc
import json { Json }
import ./counters { SavedCounter }
import ./intervals { interval_of }
import ./uploads { SavedUploader, is_backlog }

// `uploaders` is by the name of each one's action, in their order.
pub data Save { at: Moment, counter: SavedCounter, uploaders: Map<Text, SavedUploader> }

Save is Json { is_saved = true }

const seal_size = 24

pub fn Save.text(self) -> Text {
  claim json.is_copy(Save.read(result), self)

  body = json.encode(self)
  seal_of(body) + body
}

// Returns none if the text is damaged, or isn't a save.
pub fn Save.read(text: [u8]) -> Save? {
  claim never panics

  if text.size < seal_size { return none }
  body = text[seal_size..]
  if text[..seal_size] != seal_of(body).bytes { return none }
  json.try_decode<Save>(try body.utf8())
}

// A CRC-32 shows any change within four bytes, so the two together show any changed character.
fn seal_of(body: [u8]) -> Text {
  codec.hex(u64(body.size).be_bytes()) + codec.hex(crc.crc32(0, body).be_bytes())
}

// Whether a Roller could have saved this.
pub spec fn Save.fits(self) -> Bool {
  @counter.fits() and every _, saved in @uploaders {
    is_backlog(saved.waiting, interval_of(@counter.site.origin, @counter.start))
  }
}
