// A histogram's counts, in little more than a byte each, and where they're highest.
import masks
import parallel

// A peak's height is the total of this many bins in a row.
pub const peak_bins = 8

const page_size = 1 << 12

// Fewer pages than this aren't worth starting threads for.
const min_parallel_pages = 64

pub type Bins {
  low_bytes: List<u8>,
  // For each page of bins, how often each byte has wrapped around. It's empty until one has.
  carries: List<List<u32>>,
}

// The runner-up is the greatest height that's well clear of the bins from `start` on.
pub data Highest { start: Int, height: Int, runner_up: Int }

pub fn Bins.new(size: Size) -> Bins {
  require size >= peak_bins

  Bins { low_bytes: List.filled(size, u8(0)), carries: List.filled(size.ceil_div(page_size), []) }
}

pub fn Bins.clear(edit self) {
  @low_bytes.fill(0)
  for edit page in @carries { page = [] }
}

pub fn Bins.size(self) -> Size { @low_bytes.size }

pub inline fn Bins.increment(edit self, at: Size) {
  low_byte = @low_bytes[at] +% 1
  @low_bytes[at] = low_byte
  if low_byte == 0 { @carry(at) }
}

// What was added to some of the low bytes: the index of a byte for each time that it wrapped.
pub data Added { carries: List<Size> = [] }

// Has `add` add to the low bytes from each bound up to the next, on all cores.
pub inline fn Bins.add_in_parts(edit self, bounds: [Int], add: pure fn(Int, edit [u8]) -> Added) {
  for part, added in parallel.map_parts(edit @low_bytes, bounds, add) {
    for at in added.carries { @carry(bounds[part] + at) }
  }
}

pub fn Added.increment(edit self, edit low_bytes: [u8], at: Size) {
  low_bytes[at] = low_bytes[at] +% 1
  if low_bytes[at] == 0 { @carries.push(at) }
}

pub simd fn add_bytes(edit low_bytes: [u8], counts: [u8]) -> Added {
  require counts.size == low_bytes.size

  var carries = List<Size>(), at: Size = 0
  while at + 64 <= counts.size {
    for k in 0..64 { low_bytes[at + k] = low_bytes[at + k] +% counts[at + k] }
    var wrapped = masks.bitmask_x64(k => low_bytes[at + k] < counts[at + k])
    while wrapped != 0 {
      carries.push(at + masks.first_set_bit(wrapped))
      wrapped = masks.clear_first_set_bit(wrapped)
    }

    at += 64
  }

  for last in at..counts.size {
    low_bytes[last] = low_bytes[last] +% counts[last]
    if low_bytes[last] < counts[last] { carries.push(last) }
  }

  Added { carries }
}

pub simd fn total_of(counts: [u8]) -> Int {
  var total = 0
  for count in counts { total += count }
  total
}

fn Bins.carry(edit self, at: Size) {
  edit page = @carries[at / page_size]
  page.grow_to(page_size, 0)
  page[at % page_size] += 1
}

// The counts from `from` up to `to`, as far as there are any.
pub fn Bins.counts(self, from: Int, to: Int) -> List<u32> {
  var counts = List<u32>()
  for at in max(from, 0)..min(to, @size()) {
    page = @carries[at / page_size]
    counts.push(@low_bytes[at] + if page.is_empty() { 0 } else { 256 * page[at % page_size] })
  }

  counts
}

// Of equally high rows of bins, it gives the first.
pub fn Bins.highest(self) -> Highest {
  pages = (@size() - peak_bins + 1).ceil_div(page_size)
  heights = if pages < min_parallel_pages {
    List.filled_by(pages, page => @height_in(page))
  } else {
    parallel.filled_by(pages, page => @height_in(page))
  }

  var best = 0
  for page, height in heights {
    if height > heights[best] { best = page }
  }

  (offset, height) = highest_row(@counts(best * page_size, rows_end(best)))
  start = best * page_size + offset
  var runner_up = max(
    highest_row(@counts((best - 1) * page_size, start - peak_bins)).1,
    highest_row(@counts(start + 2 * peak_bins, rows_end(best + 1))).1,
  )

  for page, other in heights {
    if (page - best).abs() > 1 { runner_up = max(runner_up, other) }
  }

  Highest { start, height, runner_up }
}

// Where the last row of bins that starts in this page ends.
fn rows_end(page: Int) -> Int { (page + 1) * page_size + peak_bins - 1 }

// The greatest height of the rows that start in this page.
fn Bins.height_in(self, page: Size) -> Int {
  (from, to) = (page * page_size, min(rows_end(page), @size()))
  if @carries[page].is_empty() and @carries[(to - 1) / page_size].is_empty() {
    height_of_bytes(@low_bytes[from..to])
  } else {
    highest_row(@counts(from, to)).1
  }
}

simd fn height_of_bytes(counts: [u8]) -> Int {
  var best = [u16(0); 32], at: Size = 0
  while at + 32 + peak_bins - 1 <= counts.size {
    var totals = [u16(0); 32]
    for bin in 0..peak_bins {
      for k in 0..32 { totals[k] = totals[k] +% counts[at + bin + k] }  // At most 8 * 255.
    }

    for k in 0..32 { best[k] = max(best[k], totals[k]) }
    at += 32
  }

  var height = 0
  for k in 0..32 { height = max(height, best[k]) }
  for start in at..=counts.size - peak_bins {
    height = max(height, counts[start..start + peak_bins].sum(count => Int(count)))
  }

  height
}

// Returns where the row of peak_bins bins with the greatest total starts, and that total.
fn highest_row(bins: [u32]) -> (Int, Int) {
  var best_start = 0, best_total = 0, total = 0
  for at, count in bins {
    total += count
    if at >= peak_bins { total -= bins[at - peak_bins] }
    if total > best_total {
      (best_start, best_total) = (max(at + 1 - peak_bins, 0), total)
    }
  }

  (best_start, best_total)
}
