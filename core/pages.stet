// The items of a large record whose fields didn't come in order. They're cut into pages, so that a
// new field moves just the rest of its page, and not the rest of the record.

import ./packed { Packed }
import ./word { Value }

// No page is empty, and a name is always on the same page as its value.
pub type Pages {
  pub readonly pages: List<Packed>,
  pub readonly size: Int,

  // The position of each page's first item.
  pub readonly starts: List<Int>,
}

// The most items that adding a field may move, in a record of that many. It also changes the later
// pages' starts, so pages grow with the square root of the size, which keeps both jobs small.
pub fn max_page_size(size: Int) -> Int { max(1024, 2 * size.isqrt()) }

pub fn Pages.new(items: Packed) -> Pages {
  require items.size > 0

  step = 2 * (max_page_size(items.size) / 4)
  starts = List.filled_by(items.size.ceil_div(step), number => number * step)
  pages = starts.map(start => part_of(items, start, min(start + step, items.size)))
  Pages { pages, size: items.size, starts }
}

pub fn Pages.get(self, index: Int) -> Value {
  number = @page_of(index)
  @pages[number].get(index - @starts[number])
}

pub fn Pages.set(edit self, index: Int, value: Value) {
  number = @page_of(index)
  @pages[number].set(index - @starts[number], value)
}

pub fn Pages.insert_field(edit self, index: Int, name: Value, value: Value) {
  number = @page_of(index)
  @pages[number].insert_pair(index - @starts[number], name, value)
  @size += 2
  for edit start in @starts[number + 1..] { start += 2 }
  if @pages[number].size > max_page_size(@size) { @split(number) }
}

// Adds the items from `start` to `end` to another list of them.
pub fn Pages.copy_to(self, edit items: Packed, start: Int, end: Int) {
  for number in @page_of(start)..=@page_of(end) {
    (page, first) = (@pages[number], @starts[number])
    items.extend(page, max(start - first, 0), min(end - first, page.size))
  }
}

// The position after the last item counts as the last page's.
inline fn Pages.page_of(self, index: Int) -> Int {
  @starts.partition_point(start => start <= index) - 1
}

fn Pages.split(edit self, number: Int) {
  page = replace(edit @pages[number], Packed(0))
  middle = 2 * (page.size / 4)
  @pages[number] = part_of(page, 0, middle)
  @pages.insert(number + 1, part_of(page, middle, page.size))
  @starts.insert(number + 1, @starts[number] + middle)
}

fn part_of(items: Packed, start: Int, end: Int) -> Packed {
  var part = Packed(end - start)
  part.extend(items, start, end)
  part
}
