// The lemmas behind what a correction keeps.
part of correction

proof fn notices_keep_order(correction: Correction, notices: [Tag], k: Int, later: Int) {
  require are_joined(correction.clocks), in_order(notices), 0 <= k <= later < notices.size
  decreases later
  claim correction.notice_time(notices, k) <= correction.notice_time(notices, later)

  if k < later {
    notices_keep_order(correction, notices, k, later - 1)
    never_runs_backward(correction.clocks, notices[later - 1].time, notices[later].time)
  }
}
