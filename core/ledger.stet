// The numbers on one script's bill: what it holds, the most that it has held, and who's to blame.
// Once a script has a Run, all its charges go through a Ledger, which enforces its quota. Until
// then its Job does that. The marketplace has no quota and no Ledger, and its bill is in the Store.

import ./room { Room, max_idle_report_parts }

// What a charge is blamed on, which is the position of an instruction in its script.
pub type Site = u32

// The position of a site's line in a ledger. A charge returns it, and a refund needs it.
pub type LineId = distinct u32

// `needed` is a lower bound, since a huge operation isn't measured to its end.
pub data OverQuota { needed: Int, available: Int }

OverQuota is Shown {
  fn text(self) -> Text {
    "needs at least {@needed} bytes, and the quota has {@available} left"
  }
}

// One site's part of the bill. Copying every line at each new peak would be slow, so a line saves
// its own value the first time that it changes after a peak.
type Line { site: Site, held: Int, saved: Int, saved_for_peak: Int }

// The bytes that one site held at the peak.
pub data Part { site: Site, bytes: Int }

// All that a report needs, and so all that's kept of a ledger when its script ends.
pub type Summary {
  pub readonly peak: Int = 0,
  pub readonly peak_site: Site = 0,
  pub readonly parts: List<Part> = [],
}
  claim @peak == @parts.sum(part => part.bytes)

pub type Ledger {
  pub readonly quota: Size,
  pub readonly bill: Int,
  pub readonly peak: Int,
  pub readonly peak_site: Site,

  // It's kept here because only the ledger sees every refund.
  pub room: Room = Room(),

  // A site gets a line when it's first charged, since a run skips most of a long script.
  lines: List<Line>,

  // An entry is right only if its line names that site. So a new run needn't clear them.
  line_of_site: List<u32>,
}
  claim @bill <= @quota and @bill <= @peak
  claim @bill == @lines.sum(line => line.held)
  claim @peak == @lines.sum(line => line.at_peak(@peak))
  claim every line in @lines { 0 <= line.held and line.saved_for_peak <= @peak }

pub fn Ledger.new(quota: Size, site_count: Size) -> Ledger {
  claim result.quota == quota and result.bill == 0 and result.peak == 0

  line_of_site = List.filled(site_count, u32(0))
  Ledger { quota, bill: 0, peak: 0, peak_site: 0, lines: [], line_of_site }
}

// Makes the ledger like a new one, and keeps its room.
pub fn Ledger.restart(edit self, quota: Size, site_count: Size) {
  claim @quota == quota and @bill == 0 and @peak == 0

  @lines.clear()
  @line_of_site.grow_to(site_count, 0)
  (@quota, @bill, @peak, @peak_site) = (quota, 0, 0, 0)
}

// Refunds the whole bill. The caller has to say what it is, from what's really held.
pub fn Ledger.close(edit self, held: Int) {
  claim old @bill == held and @bill == 0 and @quota == old @quota

  if @bill != held { panic("a script is billed for just what it holds") }
  @restart(@quota, 0)
}

// Gives up the room that a script with more sites needed.
pub fn Ledger.shrink_to_fit(edit self, site_count: Size) {
  @lines.shrink_to_fit()
  @line_of_site.truncate(site_count)
  @line_of_site.shrink_to_fit()
}

pub fn Ledger.available(self) -> Int { @quota - @bill }

pub inline fn Ledger.fits(self, bytes: Int) -> Bool { bytes <= @available() }

// Whether a refusal is for more than the quota has left, and says truly how much that is.
pub spec fn Ledger.is_refused_with(self, refusal: OverQuota) -> Bool {
  refusal.available == @quota - @bill and refusal.needed > refusal.available
}

// Fails if a charge of this size would.
pub inline fn Ledger.check(self, bytes: Int) fails OverQuota {
  if not @fits(bytes) { fail OverQuota { needed: bytes, available: @available() } }
}

pub inline fn Ledger.charge(edit self, site: Site, bytes: Int) -> ignorable LineId fails OverQuota {
  require bytes >= 0
  claim fails == (old @bill + bytes > old @quota)
  claim if fails { identical(self, old self) } else { @bill == old @bill + bytes }
  claim @peak == max(old @peak, @bill) and @quota == old @quota

  @check(bytes)
  @bill += bytes
  if @bill <= @peak {
    line = find_line(@lines, @line_of_site, site)
      else return open_line(edit @lines, edit @line_of_site, site, bytes, @peak)
    @lines[line].add(bytes, @peak)
    return LineId(line)
  }

  earlier_peak = @peak
  (@peak, @peak_site) = (@bill, site)
  add_at_peak(edit @lines, edit @line_of_site, site, bytes, earlier_peak)
}

pub inline fn Ledger.refund(edit self, line: LineId, bytes: Int) {
  require 0 <= bytes <= @lines[u32(line)].held
  claim @bill == old @bill - bytes
  claim @peak == old @peak and @quota == old @quota

  @lines[u32(line)].add(-bytes, @peak)
  @room.note_bill(@bill)
  @bill -= bytes
}

// Charges for `extra` more bytes of a value, and moves the blame for all of it to a new site.
pub inline fn Ledger.enlarge(edit self, from: LineId, to: Site, held: Int, extra: Int) -> LineId
    fails OverQuota {
  require extra >= 0, 0 <= held <= @lines[u32(from)].held
  claim fails == (old @bill + extra > old @quota)
  claim if fails { identical(self, old self) } else { @bill == old @bill + extra }
  claim @peak == max(old @peak, @bill) and @quota == old @quota

  @check(extra)
  bill = @bill + extra
  if bill <= @peak {
    @refund(from, held)
    return @charge(to, held + extra)
  }

  earlier_peak = @peak
  (@bill, @peak, @peak_site) = (bill, bill, to)
  @lines[u32(from)].held -= held
  add_at_peak(edit @lines, edit @line_of_site, to, held + extra, earlier_peak)
}

// Does what `enlarge` would and returns true, if the value's line is already the site's, and the
// charge fits. That's the usual case in a loop.
pub inline fn Ledger.enlarge_again(edit self, line: LineId, site: Site, extra: Size) -> Bool {
  claim if result { @bill == old @bill + extra } else { identical(self, old self) }
  claim @peak == max(old @peak, @bill) and @quota == old @quota

  bill = @bill + extra
  if bill > @quota or @lines[u32(line)].site != site { return false }
  if bill > @peak {
    @lines[u32(line)].held += extra
    (@peak, @peak_site) = (bill, site)
  } else {
    @lines[u32(line)].add(extra, @peak)
  }

  @bill = bill
  true
}

// A new peak makes every saved value stale, so there's no need to save this one.
inline fn add_at_peak(
  edit lines: List<Line>,
  edit line_of_site: [u32],
  site: Site,
  bytes: Int,
  earlier_peak: Int,
) -> LineId {
  line = find_line(lines, line_of_site, site)
    else return open_line(edit lines, edit line_of_site, site, bytes, earlier_peak)
  lines[line].held += bytes
  LineId(line)
}

inline fn find_line(lines: [Line], line_of_site: [u32], site: Site) -> u32? {
  line = line_of_site[site]
  if line < lines.size and lines[line].site == site { line } else { none }
}

// The site held nothing at `peak`.
inline fn open_line(
  edit lines: List<Line>,
  edit line_of_site: [u32],
  site: Site,
  bytes: Int,
  peak: Int,
) -> LineId {
  line = u32(lines.size)
  line_of_site[site] = line
  lines.push(Line { site, held: bytes, saved: 0, saved_for_peak: peak })
  LineId(line)
}

// A quota can't go below what's already held, since nothing can be taken from a running script.
pub fn Ledger.set_quota(edit self, quota: Size) fails OverQuota {
  claim fails == (quota < old @bill)
  claim @quota == if fails { old @quota } else { quota }
  claim @bill == old @bill and @peak == old @peak

  if quota < @bill { fail OverQuota { needed: @bill, available: quota } }
  @quota = quota
}

// Writes what each site held when the bill first reached its peak.
pub fn Ledger.summarize(self, edit summary: Summary) {
  claim summary.peak == @peak and summary.peak_site == @peak_site

  summary.parts.clear()
  for index, line in @lines {
    invariant summary.parts.sum(part => part.bytes)
      == @lines[..index].sum(each => each.at_peak(@peak))

    bytes = line.at_peak(@peak)
    if bytes != 0 { summary.parts.push(Part { site: line.site, bytes }) }
  }

  (summary.peak, summary.peak_site) = (@peak, @peak_site)
}

pub fn Summary.new() -> Summary { Summary {} }

// Makes it the summary of a ledger that has had just one charge.
pub fn Summary.restart(edit self, site: Site, bytes: Int) {
  claim @peak == bytes

  if @parts.size > max_idle_report_parts { @parts = [] } else { @parts.clear() }
  @parts.push(Part { site, bytes })
  (@peak, @peak_site) = (bytes, site)
}

// A peak only rises, so its size is enough to tell it from the earlier ones.
fn Line.at_peak(self, peak: Int) -> Int {
  if @saved_for_peak == peak { @saved } else { @held }
}

inline fn Line.add(edit self, bytes: Int, peak: Int) {
  if @saved_for_peak != peak { (@saved, @saved_for_peak) = (@held, peak) }
  @held += bytes
}
