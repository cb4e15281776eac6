// Says what a cell holds and where, for the proof that a write to one leaves the others alone.

part of heap

// All that a reader can see of a cell, and its mark. `form` is its header's kind, class and size.
pub spec type Contents { form: u64, bytes: List<u8>, large: Large?, pub mark: Int }

// A cell's room runs from its mark to `end`, and a large one also has a row of the shelf.
pub spec type Cell {
  pub contents: Contents,
  pub note: Int,
  pub has_references: Bool,
  end: Int,
  row: Int?,
}

// Returns none unless a whole cell fits there, in a heap with marks.
pub spec fn Heap.cell(self, at: Address) -> Cell? {
  opaque

  if not 8 <= at <= @memory.size - 16 { return none }
  header = @header(at)
  end = at + header_size + header.room()
  if end > @memory.size or header.used() > header.room() { return none }
  if header.is_large() and header.room() < 16 { return none }

  row = if header.is_large() { some(@word(at + 16)) } else { none }
  contents = Contents {
    form: header.form(),
    bytes: @memory[at + header_size..end],
    large: if row is some(index) { some(try @large.rows.get(index)) } else { none },
    mark: @word(at - 8),
  }

  Cell { contents, note: header.note(), has_references: header.has_references(), end, row }
}

spec fn Header.form(self) -> u64 { (@bits >> 17) & 0x7fff }

pub spec fn Cell.is_like(self, other: Cell) -> Bool {
  identical(@contents, other.contents) and @end == other.end and @row == other.row
}

pub spec fn are_apart(at: Address, cell: Cell, other_at: Address, other: Cell) -> Bool {
  (cell.end + 8 <= other_at or other.end + 8 <= at) and (cell.row is none or cell.row != other.row)
}

// Whether a change was confined to the cell at that address.
pub spec fn changes_only(before: Heap, after: Heap, at: Address) -> Bool {
  opaque

  every other_at: Address {
    if before.cell(at) is some(cell)
        and before.cell(other_at) is some(other)
        and are_apart(at, cell, other_at, other) {
      identical(after.cell(other_at), before.cell(other_at))
    }
  }
}

// Whether only a cell's header was written, and it has the same kind and size.
spec fn rewrites_header(before: Heap, after: Heap, at: Address) -> Bool {
  at + 8 <= before.memory.size == after.memory.size
    and after.memory[..at] == before.memory[..at]
    and after.memory[at + 8..] == before.memory[at + 8..]
    and identical(after.large, before.large)
    and after.header(at).form() == before.header(at).form()
}

// Whether a change was confined to a cell's note and its count.
pub spec fn recounts(before: Heap, after: Heap, at: Address) -> Bool {
  opaque

  changes_only(before, after, at)
    and if before.cell(at) is some(cell) {
      after.cell(at) is some(now) and now.is_like(cell)
    } else {
      true
    }
}

proof fn same_form(a: Header, b: Header) {
  require a.form() == b.form()
  claim a.room() == b.room() and a.used() == b.used() and a.is_large() == b.is_large()
  claim a.kind() == b.kind()
}

proof fn same_word(before: Heap, after: Heap, at: Int) {
  require 0 <= at, at + 8 <= before.memory.size, at + 8 <= after.memory.size
  require every i in at..at + 8 { after.memory[i] == before.memory[i] }
  claim after.memory.load_le64(at) == before.memory.load_le64(at)
}

// A cell depends only on its own room and its own row.
proof fn cell_stays(before: Heap, after: Heap, at: Address) {
  require before.cell(at) is some(cell)
    and cell.end <= before.memory.size == after.memory.size
    and 8 <= at
    and (every i in at - 8..cell.end { after.memory[i] == before.memory[i] })
    and (cell.row is not some(_)
      or identical(after.large.rows.get(cell.row else 0), before.large.rows.get(cell.row else 0)))
  claim identical(after.cell(at), before.cell(at))
}

pub proof fn cell_is_in_heap(heap: Heap, at: Address) {
  claim if heap.cell(at) is some(cell) {
    8 <= at
      and at + 16 <= cell.end <= heap.memory.size
      and cell.note == heap.header(at).note()
      and cell.has_references == heap.header(at).has_references()
      and cell.contents.mark == heap.mark(at)
  }
}

proof fn header_is_no_contents(before: Heap, after: Heap, at: Address) {
  require rewrites_header(before, after, at)
  claim recounts(before, after, at)

  if before.cell(at) is some(cell) {
    cell_is_in_heap(before, at)
    prove after.cell(at) is some(now) and now.is_like(cell) by {
      unfold before.cell(at)
      unfold after.cell(at)
      same_form(before.header(at), after.header(at))
      same_word(before, after, at - 8)
      if before.header(at).is_large() { same_word(before, after, at + 16) }
    }

    prove every other_at: Address {
      if before.cell(other_at) is some(other) and are_apart(at, cell, other_at, other) {
        identical(after.cell(other_at), before.cell(other_at))
      }
    } by {
      cell_is_in_heap(before, other_at)
      cell_stays(before, after, other_at)
    }
  }

  unfold changes_only(before, after, at)
  unfold recounts(before, after, at)
}

// Frees a cell of a heap with marks.
proof fn freeing_is_local(before: Heap, after: Heap, at: Address) {
  require clears(before, after, at)
  claim changes_only(before, after, at)

  if before.cell(at) is some(cell) {
    prove every other_at: Address {
      if before.cell(other_at) is some(other) and are_apart(at, cell, other_at, other) {
        identical(after.cell(other_at), before.cell(other_at))
      }
    } by {
      cell_stays(before, after, other_at)
    }
  }
}

// Whether no more was written than a cell's mark, its header, its first word and its row.
spec fn clears(before: Heap, after: Heap, at: Address) -> Bool {
  after.memory.size == before.memory.size
    and (every i, byte in before.memory { at - 8 <= i < at + 16 or after.memory[i] == byte })
    and every row: Int {
      (before.cell(at) is not some(_))
        or before.cell(at)?.row == row
        or identical(after.large.rows.get(row), before.large.rows.get(row))
    }
}
