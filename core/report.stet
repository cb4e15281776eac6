// Turns a ledger's numbers into a report that a seller can act on.

import ./code { Code, Location }
import ./ledger { Ledger }

// The bytes that one instruction had made or loaded, and that were still held at the peak.
pub data Blame { location: Location, bytes: Int }

// A script's highest bill, and the instruction that first took it there. The blame adds up to
// `bytes`, and has the largest part first.
pub data Peak { bytes: Int, reached_at: Location, blame: List<Blame> }

Peak is Shown {
  fn text(self) -> Text {
    var text = "peak of {@bytes.with_commas()} bytes, reached at {@reached_at}"
    for part in @blame {
      text.add("\n{part.bytes.with_commas().pad_start(14)}  {part.location}")
    }

    text
  }
}

pub fn summarize(ledger: Ledger, code: Code) -> Peak {
  claim result.bytes == ledger.peak
  claim result.blame.sum(part => part.bytes) == result.bytes

  var blame = List<Blame>()
  for site, bytes in ledger.held_at_peak() {
    if bytes != 0 {
      blame.push(Blame { location: code.locate(u32(site)), bytes })
    }
  }

  blame.sort_by(part => -part.bytes)
  Peak { bytes: ledger.peak, reached_at: code.locate(ledger.peak_site), blame }
}
