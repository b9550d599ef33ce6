// Why more bytes only add later events to a run.
part of leaps

proof fn reads_more(bytes: [u8], more: [u8]) {
  start = Reading {}.after(bytes)
  end = Reading {}.after(bytes + more)
  claim end == start.after(more) and end.now() >= start.now()
  claim run_in(end.tags).is_up_to(end.now()) and end.run().is_up_to(end.now())
  claim has_all_before(run_in(start.tags).clicks, run_in(end.tags).clicks, start.now())
  claim has_all_before(run_in(start.tags).notices, run_in(end.tags).notices, start.now())
  claim if run_in(start.tags).notices.any(notice => notice.code == 2) {
    end.tags == start.tags and end.now() == start.now()
  }

  reads_on(Reading {}, bytes, more)
  reads_in_order(Reading {}, bytes)
  reads_in_order(start, more)
  splits_in_order(end.tags, end.now())
  splits_later_tags(start.tags, end.tags, start.now())
}
