// Writes all that has been learned as bytes, and reads it back for a later run.

import bytes { Bytes }
import crc
import ./knowledge { Knowledge }
import ./ranges { Range }
import ./repeats { Repeats }

// Why what was saved is refused.
pub type BadSave = unreadable | other_ranges

pub BadSave is Shown {
  fn text(self) -> Text {
    match self {
      :unreadable => "what was saved is damaged, or isn't from a selector"
      :other_ranges =>
        "what was saved is for ranges that differ in number, scales, zeros or tolerances"
    }
  }
}

// The part of a range that learning counts from.
data Description { scale: F64, zero: F64, scale_tolerance: F64, zero_tolerance: F64 }

pub data Learned { knowledge: Knowledge, repeats: Repeats }

data Contents { ranges: List<Description>, learned: Learned }

Contents is Bytes { is_saved = true }

// Without the checksum, a damaged float would read back as a wrong calibration.
data Envelope is Bytes { contents: List<u8>, checksum: u32 }

pub fn Learned.encode(take self, ranges: [Range]) -> List<u8> {
  contents = bytes.encode(Contents { ranges: describe(ranges), learned: self })
  bytes.encode(Envelope { checksum: crc.crc32(0, contents), contents })
}

pub fn Learned.decode(saved: [u8], ranges: [Range]) -> Learned fails BadSave {
  envelope = bytes.try_decode<Envelope>(saved) else fail :unreadable
  if crc.crc32(0, envelope.contents) != envelope.checksum { fail :unreadable }
  contents = bytes.try_decode<Contents>(envelope.contents) else fail :unreadable
  if contents.ranges != describe(ranges) { fail :other_ranges }
  contents.learned
}

pub proof fn reads_back(learned: Learned, ranges: [Range]) {
  claim if learned.encode(ranges) returns saved and Learned.decode(saved, ranges) returns decoded {
    identical(decoded, learned)
  }

  maps_go_by_entries()
}

fn describe(ranges: [Range]) -> List<Description> {
  ranges.map(range => {
    Range { scale, zero, scale_tolerance, zero_tolerance, .. } = range
    Description { scale, zero, scale_tolerance, zero_tolerance }
  })
}
