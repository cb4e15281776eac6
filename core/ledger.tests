// Expects each line to hold the sum of its charges.
pub fn audit_ledger(ledger: Ledger, charges: [(LineId, Int)]) {
  var held = List.filled(ledger.lines.size, 0)
  for (line, bytes) in charges { held[u32(line)] += bytes }
  expect held == ledger.lines.map(line => line.held)
}

// What each site held at the peak.
fn Ledger.held_at_peak(self) -> List<Int> {
  var summary = Summary(), held = List.filled(@line_of_site.size, 0)
  @summarize(edit summary)
  for part in summary.parts { held[part.site] += part.bytes }
  held
}

test "a charge may fill the quota, but not pass it" {
  var ledger = Ledger.new(100, 1)
  ledger.charge(0, 60)
  expect ledger.charge(0, 41) fails OverQuota { needed: 41, available: 40 }
  expect ledger.charge(0, Int.max_value()) fails OverQuota { .. }
  ledger.charge(0, 40)
  expect ledger.bill == 100
}

test "a quota can be lowered as far as the bill" {
  var ledger = Ledger.new(100, 1)
  ledger.charge(0, 60)
  expect ledger.set_quota(59) fails OverQuota { needed: 60, available: 59 }
  ledger.set_quota(60)
  expect ledger.available() == 0
}

test "when the bill ties with its peak, the first peak keeps the blame" {
  var ledger = Ledger.new(100, 2)
  line = ledger.charge(1, 50)
  ledger.refund(line, 50)
  ledger.charge(0, 50)
  expect ledger.peak_site == 1 and ledger.held_at_peak() == [0, 50]
}

type SmallSite = Site where it < 3
type Step = charge(SmallSite, u8) | refund(SmallSite, u8) | restart

test "the blame is what a copy made at each new peak would show" (steps: List<Step>) {
  var ledger = Ledger.new(600, 3), held = [0, 0, 0], at_peak = [0, 0, 0], peak_site: Site = 0
  for step in steps {
    match step {
      :charge(site, bytes) => {
        _ = ledger.charge(site, bytes) catch _ {}
        if held.sum() + bytes <= 600 { held[site] += bytes }
        if held.sum() > at_peak.sum() { (at_peak, peak_site) = (held, site) }
      }
      :refund(site, most) => {
        bytes = min(Int(most), held[site])
        line = ledger.charge(site, 0)
        ledger.refund(line, bytes)
        held[site] -= bytes
      }
      :restart => {
        ledger.restart(600, 3)
        (held, at_peak, peak_site) = ([0, 0, 0], [0, 0, 0], 0)
      }
    }

    expect ledger.bill == held.sum() and ledger.peak == at_peak.sum()
    expect ledger.held_at_peak() == at_peak and ledger.peak_site == peak_site
  }
}
