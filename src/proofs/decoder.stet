// Why the quick ways to take clicks give what the format says.
part of decoder

proof fn reads_a_click(start: Reading, bytes: [u8], at: Int) {
  require 0 <= at, at + 4 <= bytes.size

  before = start.after(bytes[..at])
  word = bytes.load_be32(at)
  rank = word.rotate_left(4)

  require not before.is_damaged, before.phase is :recording, before.partial.is_empty()
  require word >> 30 == 1, rank > before.last_rank

  claim rank >> 4 == word % (1 << 28) and rank & 15 == 4 + ((word >> 28) & 3)
  claim start.after(bytes[..at + 4]) == Reading {
    ..before,
    tags: before.tags + [Tag { time: before.epoch + (rank >> 4), code: rank & 15 }],
    last_rank: rank,
  }

  reads_a_record(before, bytes[at..at + 4])
  reads_in_parts(start, bytes, at, at + 4)
}

proof fn reads_clicks(start: Reading, bytes: [u8], ranks: [u32]) {
  require not start.is_damaged, start.phase is :recording, start.partial.is_empty()
  require 4 * ranks.size <= bytes.size, start.last_rank < 1 << 32
  require every k in 0..ranks.size { is_ranked(bytes, u32(max(start.last_rank, 0)), ranks, k) }
  decreases ranks.size
  claim every k in 0..ranks.size { tag_at(start.epoch, ranks[k]).is_click() }
  claim start.after(bytes[..4 * ranks.size]) == Reading {
    ..start,
    tags: start.tags + ranks.map(rank => tag_at(start.epoch, rank)),
    last_rank: if ranks.size == 0 { start.last_rank } else { ranks[ranks.size - 1] },
  }

  if ranks.size > 0 {
    reads_clicks(start, bytes, ranks[..ranks.size - 1])
    reads_a_click(start, bytes, 4 * (ranks.size - 1))
  }
}
