// The lemmas behind the rules.
part of rules

proof fn moves_on(m: Measurement, i: Int, later: Int) {
  decreases max(later - i, 0)
  claim if 0 <= i < later { m.first_free(i + 1) <= m.first_free(later) }

  if i + 1 < later { moves_on(m, i, later - 1) }
}

// The first `count` notices are those up to this time.
pub proof fn follows_notice(notices: [Tag], count: Int, time: Int) {
  require in_order(notices), 0 <= count <= notices.size
  require count == 0 or notices[count - 1].time <= time
  require count == notices.size or notices[count].time > time
  decreases notices.size
  claim was_recording(notices, time) == (count == 0 or notices[count - 1].code == 0)

  if count < notices.size { follows_notice(notices[..notices.size - 1], count, time) }
}

pub proof fn stays_too_early(m: Measurement, i: Int, later: Int, j: Int) {
  require m.is_sound(), m.is_too_early(i, j), i <= later < m.a.clicks.size
  claim m.is_too_early(later, j)
}

proof fn stays_too_late(m: Measurement, i: Int, j: Int, later: Int) {
  require m.is_sound(), not m.is_too_early(i, j), 0 <= j <= later, m.can_pair(i, later)
  claim m.can_pair(i, j)
}

proof fn can_swap_partners(m: Measurement, i: Int, j: Int, later_i: Int, later_j: Int) {
  require m.is_sound(), i <= later_i, j <= later_j, m.can_pair(i, later_j), m.can_pair(later_i, j)
  claim m.can_pair(later_i, later_j)
}

// If the choice gives click i's partner to a later click, that one can have i's choice instead.
proof fn makes_most_pairs(m: Measurement, choice: [Int?], i: Int) {
  require m.is_sound(), m.allows(choice, i), 0 <= i <= choice.size
  require every x in i..choice.size {
    if choice[x] is some(y) { y >= m.first_free(i) }
  }

  decreases choice.size - i
  claim choice[i..].count(partner => partner is not none) <= m.pairs_from(i)

  if i == choice.size { return }
  j = m.candidate(i)
  prove every x in i..choice.size {
    if choice[x] is some(y) { y >= j }
  } by {
    if choice[x] is some(y) { stays_too_early(m, i, x, y) }
  }

  if choice[i] is some(chosen) { stays_too_late(m, i, j, chosen) }
  prove m.pairs_from(i) == m.pairs_from(i + 1) + Int(m.can_pair(i, j))
  prove m.first_free(i + 1) == j + Int(m.can_pair(i, j))
  if m.can_pair(i, j) and choice[i + 1..].find_where(partner => partner == some(j)) is some(k) {
    rival = i + 1 + k
    if choice[i] is some(chosen) { can_swap_partners(m, i, j, rival, chosen) }
    swapped = choice.with_item_at(rival, choice[i])
    makes_most_pairs(m, swapped, i + 1)
    prove swapped[i + 1..] == choice[i + 1..].with_item_at(k, choice[i])
    count_with(choice[i + 1..], k, choice[i], partner => partner is not none)
  } else {
    makes_most_pairs(m, choice, i + 1)
  }
}
