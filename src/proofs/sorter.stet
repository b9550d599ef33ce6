// Why the queues hold just the waiting clicks, and the least of their fronts is the first of those.
part of sorter

spec fn key_of(offsets: Offsets, epoch: Int, click: Tag) -> Int {
  (click.time - epoch) * keys_per_pico
    + 4 * (offset_of(offsets, click) + max_offset)
    + click.code
    - 4
}

spec fn clicks_at(detector: Int, clicks: [Tag]) -> [Tag] {
  clicks.filter(click => click.code == 4 + detector)
}

spec fn Queue.holds(self, offsets: Offsets, epoch: Int, clicks: [Tag]) -> Bool {
  @first + clicks.size == @keys.size
    and every k, click in clicks { @keys[@first + k] == key_of(offsets, epoch, click) }
}

// A click that overtakes none that was taken joins the waiting ones, after its own detector's.
proof fn joins_its_queue(offsets: Offsets, sent: [Tag], taken: [Tag], waiting: [Tag], next: Tag) {
  click = moved(offsets, next)

  require are_as_sent(sent + [next]), taken + waiting == all_moved(offsets, sent)
  require every earlier in taken { earlier.time <= click.time }

  claim taken + with_click(waiting, click) == all_moved(offsets, sent + [next])
  claim every detector in 0..4 {
    clicks_at(detector, with_click(waiting, click))
      == clicks_at(detector, waiting) + if click.code == 4 + detector { [click] } else { [] }
  }

  sorts_clicks(offsets, sent)
  at = place_for(waiting, click.time)
  prove place_for(taken + waiting, click.time) == taken.size + at

  // It can't overtake a click that has the same offset.
  prove clicks_at(click.code - 4, waiting[at..]) == []
}

proof fn has_least_front(sorter: Sorter, detector: Int) {
  require 0 <= detector < 4

  queue = sorter.queues[detector]
  claim if sorter.waiting.first() is some(first) {
    key = key_of(sorter.offsets, sorter.epoch, first)
    first.is_click()
      and if first.code == 4 + detector {
        queue.first < queue.keys.size
          and queue.keys[queue.first] == key
          and clicks_at(detector, sorter.waiting)
            == [first] + clicks_at(detector, sorter.waiting[1..])
      } else {
        (queue.first == queue.keys.size or queue.keys[queue.first] > key)
          and clicks_at(detector, sorter.waiting) == clicks_at(detector, sorter.waiting[1..])
      }
  } else {
    queue.first == queue.keys.size
  }

  waits_in_order(sorter)
}

pub proof fn waits_in_order(sorter: Sorter) {
  claim in_order(sorter.taken) and in_new_order(sorter.offsets, sorter.waiting)
  claim every click in sorter.waiting { click.is_click() }

  sorts_clicks(sorter.offsets, sorter.sent)
}
