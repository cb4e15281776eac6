// Makes and joins strings.

part of heap

pub inline fn Heap.new_string(edit self, note: u32, bytes: [u8]) -> Address {
  claim @price(result) == string_price(bytes.size)

  if bytes.size <= 8 {
    return @new_short_string(note, u8(bytes.size), bytes.load_le64_padded())
  }

  if bytes.size > max_small_bytes {
    return @new_large(note, string_kind, Large { bytes: copy bytes })
  }

  at = @allocate(note, string_kind, class_for(bytes.size), bytes.size)
  @memory[at + header_size..at + header_size + bytes.size].copy_from(bytes)
  at
}

// Makes a string of up to eight bytes, which are padded with zeros.
pub inline fn Heap.new_short_string(edit self, note: u32, size: u8, bytes: u64) -> Address {
  at = @allocate(note, string_kind, 0, size)
  @memory.store_le64(at + header_size, bytes)
  at
}

// Makes a small string, whose bytes the caller has to `write`.
pub inline fn Heap.new_blank_string(edit self, note: u32, size: Int) -> Address {
  at = @allocate(note, string_kind, class_for(size), size)
  @set_word(at + header_size, 0)
  at
}

// Like `new_string`, but a large string isn't copied.
pub fn Heap.keep_string(edit self, note: u32, take bytes: List<u8>) -> Address {
  claim @price(result) == string_price(bytes.size)

  if bytes.size <= max_small_bytes { return @new_string(note, bytes) }
  @new_large(note, string_kind, Large { bytes })
}

// Makes a string of two others. Each is in this heap or, if it's shared, in `shared`.
pub inline fn Heap.join(
  edit self,
  note: u32,
  shared: Heap,
  first: Value,
  second: Value,
) -> Address {
  claim @price(result) == string_price(
    (old self).bytes_of(shared, first).size + (old self).bytes_of(shared, second).size
  )

  first_size = @bytes_of(shared, first).size
  size = first_size + @bytes_of(shared, second).size
  if size > max_small_bytes { return @join_large(note, shared, first, second) }

  at = @new_blank_string(note, size)
  @write(at, 0, shared, first, first_size)
  @write(at, first_size, shared, second, size - first_size)
  at
}

fn Heap.join_large(edit self, note: u32, shared: Heap, first: Value, second: Value) -> Address {
  start = @bytes_of(shared, first)
  end = @bytes_of(shared, second)
  var bytes = List<u8>()
  bytes.reserve_exact(start.size + end.size)
  bytes.extend(start)
  bytes.extend(end)
  @new_large(note, string_kind, Large { bytes })
}

// Adds a string to the end of one, which may be the same. The cell may move, so it must have just
// one reference.
pub inline fn Heap.extend_string(edit self, at: Address, shared: Heap, more: Value) -> Address {
  header = @header(at)
  if header.is_large() {
    @extend_large(at, shared, more)
    return at
  }

  size = header.used() + @bytes_of(shared, more).size
  if size <= header.room() {
    @write(at, header.used(), shared, more, size - header.used())
    @set_header(at, header.grown(header.note(), size - header.used()))
    return at
  }

  moved = @join(header.note(), shared, Value.of_cell(at, :own), more)
  @free(at)
  moved
}

fn Heap.extend_large(edit self, at: Address, shared: Heap, more: Value) {
  extra = @bytes_of(shared, more).size
  var bytes = @large_at(at).bytes.take()

  // Spare room isn't billed, so it's kept to an eighth of the size. That's still enough for growth
  // to take constant time on average.
  size = bytes.size + extra
  bytes.reserve_exact(size.round_up(1 << max(size.bit_width() - 4, 6)) - bytes.size)
  if more == Value.of_cell(at, :own) {
    bytes.grow_to(size, 0)
    bytes.copy_items(0, extra, extra)
  } else {
    bytes.extend(@bytes_of(shared, more))
  }

  @large_at(at).bytes = bytes
}

// Copies a small string of that size into another, from `offset` on.
pub inline fn Heap.write(
  edit self,
  at: Address,
  offset: Int,
  shared: Heap,
  string: Value,
  size: Int,
) {
  (from, to) = (string.address() + header_size, at + header_size + offset)
  if string.is_shared() {
    @memory[to..to + size].copy_from(shared.memory[from..from + size])
  } else {
    @memory.copy_items(from, to, size)
  }
}

pub inline fn Heap.bytes_of(self, shared: Heap, string: Value) -> [u8] {
  @holder(shared, string).bytes(string.address())
}
