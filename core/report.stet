// Turns a ledger's numbers into a report that a seller can act on.

part report_proofs

import ./code { Location }
import ./ledger { Part, Summary }
import ./program { Program }

// The bytes that one instruction had made or loaded, and that were still held at the peak.
pub data Blame { location: Location, bytes: Int }

// A script's highest bill, and the instruction that first took it there. The blame adds up to
// `bytes`, and has the largest part first.
pub data Peak { bytes: Int, reached_at: Location, blame: List<Blame> }

Peak is Shown {
  fn text(self) -> Text {
    var text = "peak of {@bytes.with_commas()} bytes, reached at {@reached_at}"
    for part in @blame {
      text.add("\n{part.bytes.with_commas().pad_start(14)}  {part.location}")
    }

    text
  }
}

pub fn describe(summary: Summary, program: Program) -> Peak {
  claim result.bytes == summary.peak
  claim result.blame.sum(part => part.bytes) == result.bytes

  parts = summary.parts[..]
  site_bits = u64(program.start_site()).bit_width()
  blame = if parts.size <= max_ranked and summary.peak >> max(31 - site_bits, 0) == 0 {
    var order = [u8(0); max_ranked]
    rank(parts, site_bits, edit order)
    ranked = List.filled_by(parts.size, index => blame_for(parts[order[index]], program))
    prove every at in 0..parts.size { ranked[at].bytes == bytes_at(parts, order, at, parts.size) }
    prove ranked.sum(part => part.bytes) == summary.peak
    ranked
  } else {
    parts.sorted_by(part => (-part.bytes, part.site)).map(part => blame_for(part, program))
  }

  Peak { bytes: summary.peak, reached_at: program.locate(summary.peak_site), blame }
}

inline fn blame_for(part: Part, program: Program) -> Blame {
  Blame { location: program.locate(part.site), bytes: part.bytes }
}

const max_ranked = 128
const lanes = 16

// Writes the positions of a few parts, the largest first and then by site. Counting the parts that
// come before each is faster than sorting them, since it has no branch to guess. A part's bytes and
// its site have to fit in 31 bits together.
simd fn rank(parts: [Part], site_bits: Int, edit order: [u8; max_ranked]) {
  require parts.size <= max_ranked, 0 <= site_bits <= 32
  claim every at in 0..parts.size { order[at] < parts.size }
  claim range_list(0, parts.size).sum(at => bytes_at(parts, order, at, parts.size))
    == parts.sum(part => part.bytes)

  var keys = [i32(0); max_ranked], ties = [u8(0); max_ranked]
  for index, part in parts { keys[index] = i32((part.bytes << site_bits) - part.site) }

  spec all = keys[..parts.size]
  for start in 0..parts.size by lanes {
    var group = [i32(0); lanes], ranks = [i32(0); lanes]
    for lane in 0..lanes { group[lane] = keys[start + lane] }
    for done, key in keys[..parts.size] {
      invariant every lane in 0..lanes { ranks[lane] == larger_count(all[..done], group[lane]) }

      for lane in 0..lanes { ranks[lane] += i32(key > group[lane]) }
    }

    // Equal parts have the same rank, and take the positions from there on.
    for lane in 0..min(lanes, parts.size - start) {
      proof ranking_step(all, order, ties, start + lane)
      order[ranks[lane] + ties[ranks[lane]]] = u8(start + lane)
      ties[ranks[lane]] += 1
    }
  }

  proof every_position_is_taken(all, order)
  proof no_bytes_are_lost(parts, all, order, parts.size)
}
