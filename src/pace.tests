test "pieces keep the stations in step, though one is far brighter and orders are under way" {
  (a_pace, b_pace) = each((1, 1), (1, 40), (300, 1))  // Picoseconds for each byte.
  start = Start {
    progress: Progress { position: 0, time: 0 },
    file_size: 1 << 40,
    picos_per_byte: 5.0,
  }

  var pace = Pace.new(start, start, 6400), under_way = Deque<Order>(), lead = 0

  // The first guess at the pace is wrong, and the slower station takes a while to catch up.
  for _ in 0..2000 {
    under_way.push_back(pace.next() else panic("the files are long"))
    if under_way.size > 4 and under_way.pop_front() is some(order) {
      (a_end, b_end) = (order.a.from + order.a.size, order.b.from + order.b.size)
      pace.note(:a, Progress { position: a_end, time: a_end * a_pace })
      pace.note(:b, Progress { position: b_end, time: b_end * b_pace })
      lead = a_end * a_pace - b_end * b_pace
    }
  }

  // The one that's ahead is so by no more than its shortest piece.
  expect -100 * b_pace <= lead <= 100 * a_pace
}

test "the last bytes of a file aren't ordered" {
  start = Start {
    progress: Progress { position: 0, time: 0 },
    file_size: 1000,
    picos_per_byte: 1.0,
  }

  var pace = Pace.new(start, start, 1000)
  expect pace.next() == Order { a: Range { from: 0, size: 500 }, b: Range { from: 0, size: 500 } }
  expect pace.next() is none
}
