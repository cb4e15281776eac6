// The numbers on one account's bill: what it holds, the most that it has held, and who's to blame.
// Every charge goes through a Ledger, so this is the only place where a quota is enforced.

// What a charge is blamed on. For a seller, that's the position of an instruction in its script.
pub type Site = u32

// `needed` is a lower bound, since a huge operation isn't measured to its end.
pub data OverQuota { needed: Int, available: Int }

OverQuota is Shown {
  fn text(self) -> Text {
    "needs at least {@needed} bytes, and the quota has {@available} left"
  }
}

// One site's part of the bill. Copying every line at each new peak would be slow, so a line saves
// its own value the first time that it changes after a peak.
type Line { held: Int = 0, saved: Int = 0, saved_for_peak: Int = 0 }

pub type Ledger {
  pub readonly quota: Size,
  pub readonly bill: Int,
  pub readonly peak: Int,
  pub readonly peak_site: Site,
  lines: List<Line>,
}
  claim @bill <= @quota and @bill <= @peak
  claim @bill == @lines.sum(line => line.held)
  claim @peak == @lines.sum(line => line.at_peak(@peak))
  claim every line in @lines { 0 <= line.held and line.saved_for_peak <= @peak }

pub fn Ledger.new(quota: Size, site_count: Size) -> Ledger {
  claim result.quota == quota and result.bill == 0 and result.peak == 0

  Ledger { quota, bill: 0, peak: 0, peak_site: 0, lines: List.filled(site_count, Line {}) }
}

pub fn Ledger.available(self) -> Int { @quota - @bill }

// Fails if a charge of this size would.
pub fn Ledger.check(self, bytes: Int) fails OverQuota {
  if bytes > @available() { fail OverQuota { needed: bytes, available: @available() } }
}

pub fn Ledger.charge(edit self, site: Site, bytes: Int) fails OverQuota {
  require bytes >= 0
  claim fails == (old @bill + bytes > old @quota)
  claim if fails { identical(self, old self) } else { @bill == old @bill + bytes }
  claim @peak == max(old @peak, @bill) and @quota == old @quota

  @check(bytes)
  @lines[site].add(bytes, @peak)
  @bill += bytes
  if @bill > @peak {
    @peak = @bill
    @peak_site = site
  }
}

pub fn Ledger.refund(edit self, site: Site, bytes: Int) {
  require 0 <= bytes <= @lines[site].held
  claim @bill == old @bill - bytes
  claim @peak == old @peak and @quota == old @quota

  @lines[site].add(-bytes, @peak)
  @bill -= bytes
}

// Charges for `extra` more bytes of a value, and moves the blame for all of it to a new site.
pub fn Ledger.enlarge(edit self, from: Site, to: Site, held: Int, extra: Int) fails OverQuota {
  require extra >= 0
  claim fails == (old @bill + extra > old @quota)
  claim if fails { identical(self, old self) } else { @bill == old @bill + extra }
  claim @peak == max(old @peak, @bill) and @quota == old @quota

  @check(extra)
  @refund(from, held)
  @charge(to, held + extra)
}

// A quota can't go below what's already held, since nothing can be taken from a running script.
pub fn Ledger.set_quota(edit self, quota: Size) fails OverQuota {
  claim fails == (quota < old @bill)
  claim @quota == if fails { old @quota } else { quota }
  claim @bill == old @bill and @peak == old @peak

  if quota < @bill { fail OverQuota { needed: @bill, available: quota } }
  @quota = quota
}

// What each site held when the bill first reached its peak.
pub fn Ledger.held_at_peak(self) -> List<Int> {
  claim result.sum() == @peak

  @lines.map(line => line.at_peak(@peak))
}

// A peak only rises, so its size is enough to tell it from the earlier ones.
fn Line.at_peak(self, peak: Int) -> Int {
  if @saved_for_peak == peak { @saved } else { @held }
}

fn Line.add(edit self, bytes: Int, peak: Int) {
  @saved = @at_peak(peak)
  @saved_for_peak = peak
  @held += bytes
}
