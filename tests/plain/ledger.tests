// The numbers on one account's bill: what it holds, the most that it has held, and who's to blame.
// Every charge goes through a Ledger, so this is the only place where a quota is enforced.

import metering { OverQuota }

// What a charge is blamed on. For a seller, that's the position of an instruction in its script.
pub type Site = u32

// One site's part of the bill. Copying every line at each new peak would be slow, so a line saves
// its own value the first time that it changes after a peak.
type Line { held: Int = 0, saved: Int = 0, saved_for_peak: Int = 0 }

pub type Ledger {
  pub readonly quota: Size,
  pub readonly bill: Int,
  pub readonly peak: Int,
  pub readonly peak_site: Site,
  lines: List<Line>,
}

pub fn Ledger.new(quota: Size, site_count: Size) -> Ledger {
  Ledger { quota, bill: 0, peak: 0, peak_site: 0, lines: List.filled(site_count, Line {}) }
}

pub fn Ledger.available(self) -> Int { @quota - @bill }

// Fails if a charge of this size would.
pub fn Ledger.check(self, bytes: Int) fails OverQuota {
  if bytes > @available() { fail OverQuota { needed: bytes, available: @available() } }
}

pub fn Ledger.charge(edit self, site: Site, bytes: Int) fails OverQuota {
  require bytes >= 0

  @check(bytes)
  @lines[site].add(bytes, @peak)
  @bill += bytes
  if @bill > @peak {
    @peak = @bill
    @peak_site = site
  }
}

pub fn Ledger.refund(edit self, site: Site, bytes: Int) {
  require 0 <= bytes <= @lines[site].held

  @lines[site].add(-bytes, @peak)
  @bill -= bytes
}

// Charges for `extra` more bytes of a value, and moves the blame for all of it to a new site.
pub fn Ledger.enlarge(edit self, from: Site, to: Site, held: Int, extra: Int) fails OverQuota {
  require extra >= 0

  @check(extra)
  @refund(from, held)
  @charge(to, held + extra)
}

// A quota can't go below what's already held, since nothing can be taken from a running script.
pub fn Ledger.set_quota(edit self, quota: Size) fails OverQuota {
  if quota < @bill { fail OverQuota { needed: @bill, available: quota } }
  @quota = quota
}

// What each site held when the bill first reached its peak.
pub fn Ledger.held_at_peak(self) -> List<Int> { @lines.map(line => line.at_peak(@peak)) }

// A peak only rises, so its size is enough to tell it from the earlier ones.
fn Line.at_peak(self, peak: Int) -> Int {
  if @saved_for_peak == peak { @saved } else { @held }
}

fn Line.add(edit self, bytes: Int, peak: Int) {
  @saved = @at_peak(peak)
  @saved_for_peak = peak
  @held += bytes
}
