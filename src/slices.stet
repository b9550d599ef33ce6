// Adds a block's lags to a large histogram, one slice of its bins at a time. A slice stays in the
// fastest cache while it's counted, and each core can take slices of its own.
//
// Each station's time is cut into *cells* of 4096 bins. A slice takes the lags whose click in B is
// from 15 cells, a set number after that of their click in A. So a table gives each click's
// partners without a search, and their bins are within a *window* of 16 cells.
import parallel
import ./bins { Added, Bins }
import ./lags { Block }

const cell_size = 1 << 12
const slice_cells = 15
const slice_size = slice_cells * cell_size
const window_size = 16 * cell_size

// A key has a time's bin in its high half, which wraps around as an index into a window does. The
// low half has the rest of the time. So the high half of two keys' difference is their lag's bin.
const max_bin = 1 << 16

const row_size = 16
const list_size = 1 << 12

data Click { key: u32, cell: u32 }

data Cells {
  a: List<Click>,
  b_keys: List<u32>,    // There's a spare row after them.
  b_starts: List<u32>,  // The index of B's first click in each cell or after it.
}

// Whether slices are quicker than going through the lags in order. There have to be several, with
// about a lag for each click in each, and enough of those to pay for clearing a window.
pub fn suit(block: Block, bin: Int) -> Bool {
  last = block.a.last() else return false
  b_slices = (last + block.span) / bin / slice_size + 1
  bin <= max_bin
    and block.span / bin > window_size
    and block.b.size >= b_slices
    and block.a.size * block.b.size / b_slices >= 256
}

pub fn add(edit counts: Bins, block: Block, bin: Int) {
  require 0 < bin <= max_bin

  size = counts.size()
  slice_count = (size.ceil_div(cell_size) + 1).ceil_div(slice_cells)
  cells = cells_of(block, bin, slice_count)

  // Neighbors' windows overlap by a cell, so the even slices go first and then the odd ones.
  for parity in 0..2 {
    starts = List.filled_by((slice_count + 1 - parity) / 2, k => window_start(2 * k + parity))
    bounds = (starts + [size]).map(start => start.clamp(0, size))
    counts.add_in_parts(bounds, (k, edit bytes) => cells.count(2 * k + parity, edit bytes))
  }
}

// The bin at which a slice's window starts. The first one's starts before the histogram.
fn window_start(slice: Int) -> Int { slice * slice_size - cell_size }

fn cells_of(block: Block, bin: Int, slice_count: Int) -> Cells {
  a = parallel.map(block.a, time => click_at(time, bin))
  var b_starts = List.filled((a.last()?.cell else 0) + slice_count * slice_cells + 2, u32(0))
  var b_keys = List.filled(block.b.size + row_size, u32(0))
  for index, click in parallel.map(block.b, time => click_at(time, bin)) {
    b_keys[index] = click.key
    b_starts[click.cell + 1] = u32(index + 1)
  }

  var start: u32 = 0
  for edit cell_start in b_starts {
    start = max(start, cell_start)
    cell_start = start
  }

  Cells { a, b_keys, b_starts }
}

inline fn click_at(time: Int, bin: Int) -> Click {
  (quotient, rest) = (time / bin, time % bin)
  Click { key: (u32.wrap(quotient) <<% 16) | u32(rest), cell: u32(quotient / cell_size) }
}

// Adds a slice's lags to the histogram's bytes, which start where its window does, or at 0.
fn Cells.count(self, slice: Int, edit bytes: [u8]) -> Added {
  skipped = max(-window_start(slice), 0)
  kept = min(window_size - skipped, bytes.size)
  var window = [u8(0); window_size], list = [u16(0); list_size], total = 0, done: Size = 0
  starts = @b_starts[slice * slice_cells..]
  while done < @a.size {
    (clicks, listed) =
      count_rows(@a[done..], @b_keys, starts, key_of(slice), edit list, edit window)
    (done, total) = (done + clicks, total + listed)
    if @a.get(done) is some(click) {
      total += @each_partner(click, slice, at => window[at] = window[at] +% 1)
      done += 1
    }
  }

  if bins.total_of(window) == total {
    return bins.add_bytes(edit bytes[..kept], window[skipped..skipped + kept])
  }

  // The window's bytes add up to too little, so some have wrapped around, as at a strong peak.
  var added = Added {}
  for click in @a {
    _ = @each_partner(click, slice, at => {
      if skipped <= at < skipped + kept { added.increment(edit bytes, at - skipped) }
    })
  }

  added
}

// The difference of two keys that's at the start of a slice's window.
fn key_of(slice: Int) -> u32 { u32.wrap(window_start(slice)) <<% 16 }

// Says where in a slice's window each of a click's lags is, and returns how many there are.
inline fn Cells.each_partner(self, click: Click, slice: Int, visit: fn(u16)) -> Int {
  cell = Int(click.cell) + slice * slice_cells
  partners = @b_keys[@b_starts[cell]..@b_starts[cell + slice_cells]]
  origin = click.key +% key_of(slice)
  for key in partners { visit(u16((key -% origin) >> 16)) }
  partners.size
}

// Counts the lags of the first clicks, until one has more than a row of them or the list is full.
// Returns how many clicks that was, and how many lags.
//
// It lists a whole row for each click, and keeps as much of it as the click has partners, so that
// their number needs no branch.
simd fn count_rows(
  a: [Click],
  b_keys: [u32],
  b_starts: [u32],
  origin: u32,
  edit list: [u16; list_size],
  edit window: [u8; window_size],
) -> (Size, Size) {
  var index: Size = 0, listed: Size = 0, counted: Size = 0
  while index < a.size and listed <= list_size - row_size {
    click = a[index]
    end = b_starts[Int(click.cell) + slice_cells]
    first = b_starts[click.cell]
    if end - first > row_size { break }

    keys = b_keys[Int(first)..Int(first) + row_size]
    var gaps = [u32(0); row_size]
    for k in 0..row_size { gaps[k] = keys[k] -% click.key -% origin }
    for k in 0..row_size { list[listed + k] = u16(gaps[k] >> 16) }
    listed += end - first
    index += 1

    // Counting waits for the cache and listing doesn't, so they overlap well.
    if counted + 64 <= listed {
      for k in 0..5 { window[list[counted + k]] = window[list[counted + k]] +% 1 }
      counted += 5
    }
  }

  for at in list[counted..listed] { window[at] = window[at] +% 1 }
  (index, listed)
}
