// Turns a ledger's numbers into a report that a seller can act on.

import metering { Blame, Peak }
import /core/code { Code }
import ./ledger { Ledger }

pub fn summarize(ledger: Ledger, code: Code) -> Peak {
  var blame = List<Blame>()
  for site, bytes in ledger.held_at_peak() {
    if bytes != 0 {
      blame.push(Blame { location: code.locate(u32(site)), bytes })
    }
  }

  blame.sort_by(part => -part.bytes)
  Peak { bytes: ledger.peak, reached_at: code.locate(ledger.peak_site), blame }
}
