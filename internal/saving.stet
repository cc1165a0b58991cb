// Writes all that has been learned as bytes, and reads it back for a later run.

import bytes { Bytes }
import crc
import ./knowledge { Knowledge }
import ./ranges { Range }
import ./repeats { Repeats }

// Why what was saved is refused.
pub type BadSave = unreadable | other_ranges

pub BadSave is Shown {
  fn text(self) -> Text {
    match self {
      :unreadable => "what was saved is damaged, or isn't from a selector"
      :other_ranges =>
        "what was saved is for ranges that differ in number, scales, zeros or tolerances"
    }
  }
}

// The part of a range that learning counts from.
data Description { scale: F64, zero: F64, scale_tolerance: F64, zero_tolerance: F64 }

data Contents { ranges: List<Description>, knowledge: Knowledge }

Contents is Bytes {
  is_saved = true
  version = 2

  fn upgrade(take old: ContentsV1) -> Contents {
    LearnedV1 { knowledge, repeats } = take old.learned
    Contents { ranges: old.ranges, knowledge: Knowledge { ..knowledge, repeats } }
  }
}

// These are only for reading a file of the first format.
data ContentsV1 is Bytes { ranges: List<Description>, learned: LearnedV1 }
data LearnedV1 { knowledge: Knowledge, repeats: Repeats }

// Without the checksum, a damaged float would read back as a wrong calibration.
data Envelope is Bytes { contents: List<u8>, checksum: u32 }

pub fn encode(take knowledge: Knowledge, ranges: [Range]) -> List<u8> {
  contents = bytes.encode(Contents { ranges: describe(ranges), knowledge })
  bytes.encode(Envelope { checksum: crc.crc32(0, contents), contents })
}

pub fn decode(saved: [u8], ranges: [Range]) -> Knowledge fails BadSave {
  envelope = bytes.try_decode<Envelope>(saved) else fail :unreadable
  if crc.crc32(0, envelope.contents) != envelope.checksum { fail :unreadable }
  contents = bytes.try_decode<Contents>(envelope.contents) else fail :unreadable
  if contents.ranges != describe(ranges) { fail :other_ranges }
  contents.knowledge
}

pub proof fn reads_back(knowledge: Knowledge, ranges: [Range]) {
  claim if encode(knowledge, ranges) returns saved and decode(saved, ranges) returns decoded {
    identical(decoded, knowledge)
  }

  maps_go_by_entries()
}

fn describe(ranges: [Range]) -> List<Description> {
  ranges.map(range => {
    Range { scale, zero, scale_tolerance, zero_tolerance, .. } = range
    Description { scale, zero, scale_tolerance, zero_tolerance }
  })
}
