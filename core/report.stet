// Turns a ledger's numbers into a report that a seller can act on.

import ./code { Location }
import ./ledger { Summary }
import ./program { Program }

// The bytes that one instruction had made or loaded, and that were still held at the peak.
pub data Blame { location: Location, bytes: Int }

// A script's highest bill, and the instruction that first took it there. The blame adds up to
// `bytes`, and has the largest part first.
pub data Peak { bytes: Int, reached_at: Location, blame: List<Blame> }

Peak is Shown {
  fn text(self) -> Text {
    var text = "peak of {@bytes.with_commas()} bytes, reached at {@reached_at}"
    for part in @blame {
      text.add("\n{part.bytes.with_commas().pad_start(14)}  {part.location}")
    }

    text
  }
}

pub fn describe(summary: Summary, program: Program) -> Peak {
  claim result.bytes == summary.peak
  claim result.blame.sum(part => part.bytes) == result.bytes

  parts = summary.parts.sorted_by(part => (-part.bytes, part.site))
  blame = parts.map(part => Blame { location: program.locate(part.site), bytes: part.bytes })
  Peak { bytes: summary.peak, reached_at: program.locate(summary.peak_site), blame }
}
