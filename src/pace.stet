// Chooses how much of each file to read next, so that the two pieces end at about the same time.
// Several reads are under way at once, so it goes by how quickly each station's time has been
// passing. A poor guess only costs time.
import ./wire { Side }

pub data Range { from: Size, size: Size }
pub data Order { a: Range, b: Range }

// How far a file has been decoded, in bytes and on A's clock.
pub data Progress { position: Size, time: i128 }

type File { size: Size, decoded: Progress, ordered: Size, picos: F64, bytes: F64 }

pub type Pace { a: File, b: File, pub readonly order_size: Size }

pub data Start { progress: Progress, file_size: Size, picos_per_byte: F64 }

// Each order is for about `order_size` bytes in all.
pub fn Pace.new(a: Start, b: Start, order_size: Size) -> Pace {
  Pace { a: File.new(a, order_size), b: File.new(b, order_size), order_size }
}

fn File.new(start: Start, order_size: Size) -> File {
  bytes = F64(order_size)
  File {
    size: start.file_size,
    decoded: start.progress,
    ordered: start.progress.position,
    picos: start.picos_per_byte * bytes,
    bytes,
  }
}

// Returns none near the end of either file.
pub fn Pace.next(edit self) -> Order? {
  a_lead = F64(@a.decoded.time - @b.decoded.time) + @a.picos_on_order() - @b.picos_on_order()
  (a_pace, b_pace) = (@a.picos_per_byte(), @b.picos_per_byte())
  a_size = ((F64(@order_size) * b_pace - a_lead) / (a_pace + b_pace)).to_int_clamped(0, @order_size)
  order = Order {
    a: try @a.range(a_size, @order_size),
    b: try @b.range(@order_size - a_size, @order_size),
  }

  @a.ordered += order.a.size
  @b.ordered += order.b.size
  order
}

pub fn Pace.note(edit self, side: Side, decoded: Progress) {
  edit file = if side is :a { @a } else { @b }
  if decoded.position == file.decoded.position { return }

  // Older pieces count for less and less.
  file.picos = 0.9 * file.picos + F64(decoded.time - file.decoded.time)
  file.bytes = 0.9 * file.bytes + F64(decoded.position - file.decoded.position)
  file.decoded = decoded
}

fn File.picos_per_byte(self) -> F64 { (@picos + 1.0) / (@bytes + 1.0) }
fn File.picos_on_order(self) -> F64 { F64(@ordered - @decoded.position) * @picos_per_byte() }

// A very short piece isn't worth a read, and leaves too little to guess its decoder's state from.
fn File.range(self, wanted: Size, order_size: Size) -> Range? {
  size = if wanted == 0 { 0 } else { max(wanted, max(order_size / 64, 100)) }
  if @ordered + size >= @size { return none }
  Range { from: @ordered, size }
}
