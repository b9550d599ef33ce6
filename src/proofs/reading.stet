// Facts about reading that other proofs use.
part of reading

pub proof fn reads_in_parts(start: Reading, bytes: [u8], cut: Int, end: Int) {
  require 0 <= cut <= end <= bytes.size
  decreases end
  claim start.after(bytes[..cut]).after(bytes[cut..end]) == start.after(bytes[..end])

  if cut < end { reads_in_parts(start, bytes, cut, end - 1) }
}

pub proof fn damage_is_final(start: Reading, bytes: [u8], cut: Int) {
  require 0 <= cut <= bytes.size
  decreases bytes.size
  claim if start.after(bytes[..cut]).is_damaged { start.after(bytes) == start.after(bytes[..cut]) }

  if cut < bytes.size { damage_is_final(start, bytes[..bytes.size - 1], cut) }
}

// Bytes that go no further than the end of one record.
pub proof fn reads_a_record(start: Reading, bytes: [u8]) {
  record = start.partial + bytes

  require not start.is_damaged, bytes.size > 0, record.size <= size_of(record[0])
  decreases bytes.size

  claim start.after(bytes)
    == if record.size < size_of(record[0]) {
      Reading { ..start, partial: record }
    } else {
      Reading { ..start, partial: [] }.after_record(record)
    }

  if bytes.size > 1 { reads_a_record(start, bytes[..bytes.size - 1]) }
}

// More clicks leave a run's notices alone.
pub proof fn adds_clicks(tags: [Tag], clicks: [Tag]) {
  require every click in clicks { click.is_click() }
  claim run_in(tags + clicks) == Run { ..run_in(tags), clicks: run_in(tags).clicks + clicks }
}

pub proof fn reads_apart(start: Reading, bytes: [u8]) {
  decreases bytes.size
  claim start.followed_by(start.restarted().after(bytes)) == start.after(bytes)

  if bytes.size > 0 { reads_apart(start, bytes[..bytes.size - 1]) }
}

pub proof fn adds_later_tags(tags: [Tag], more: [Tag], epoch: Int) {
  claim run_in(tags + more.map(tag => tag.later_by(epoch))) == Run {
    clicks: run_in(tags).clicks + run_in(more).clicks.map(tag => tag.later_by(epoch)),
    notices: run_in(tags).notices + run_in(more).notices.map(tag => tag.later_by(epoch)),
  }
}

// Time never runs backward, and nothing follows the end.
pub proof fn reads_in_order(start: Reading, bytes: [u8]) {
  end = start.after(bytes)

  require start.is_sound()
  decreases bytes.size

  claim end.is_sound()
    and end.now() >= start.now()
    and has_all_before(start.tags, end.tags, start.now())
  claim if start.phase is :ended {
    end.phase is :ended and end.tags == start.tags and end.now() == start.now()
  }

  if bytes.size > 0 { reads_in_order(start, bytes[..bytes.size - 1]) }
}

pub proof fn reads_on(start: Reading, bytes: [u8], more: [u8]) {
  claim start.after(bytes).after(more) == start.after(bytes + more)
}

pub proof fn splits_in_order(tags: [Tag], now: Int) {
  require in_strict_order(tags),
    every k, tag in tags { tag.time <= now and (tag.code != 2 or k == tags.size - 1) }
  decreases tags.size
  claim run_in(tags).is_up_to(now)
  claim every click in run_in(tags).clicks {
    tags.last() is some(latest) and not latest.is_before(click)
  }

  if tags.size > 0 {
    earlier = tags[..tags.size - 1]
    last = tags[tags.size - 1]
    splits_in_order(earlier, now)
    prove run_in(tags) == run_in(earlier).with_tag(last)
  }
}

pub proof fn splits_later_tags(tags: [Tag], all: [Tag], time: Int) {
  require has_all_before(tags, all, time)
  decreases all.size
  claim has_all_before(run_in(tags).clicks, run_in(all).clicks, time)
  claim has_all_before(run_in(tags).notices, run_in(all).notices, time)

  if all.size > tags.size { splits_later_tags(tags, all[..all.size - 1], time) }
}
