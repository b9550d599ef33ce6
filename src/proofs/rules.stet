// The lemmas behind the rules.
part of rules

proof fn moves_on(m: Measurement, i: Int, later: Int) {
  decreases max(later - i, 0)
  claim if 0 <= i < later { m.first_free(i + 1) <= m.first_free(later) }

  if i + 1 < later { moves_on(m, i, later - 1) }
}

proof fn stays_too_late(m: Measurement, i: Int, j: Int, later: Int) {
  require m.is_sound(), not m.is_too_early(i, j), 0 <= j <= later, m.can_pair(i, later)
  claim m.can_pair(i, j)
}

proof fn can_swap_partners(m: Measurement, i: Int, j: Int, later_i: Int, later_j: Int) {
  require m.is_sound(), i <= later_i, j <= later_j, m.can_pair(i, later_j), m.can_pair(later_i, j)
  claim m.can_pair(later_i, later_j)
}

// If the choice gives click i's partner to a later click, that one can have i's choice instead.
proof fn makes_most_pairs(m: Measurement, choice: [Int?], i: Int) {
  require m.is_sound(), m.allows(choice, i), 0 <= i <= choice.size
  require every x in i..choice.size {
    if choice[x] is some(y) { y >= m.first_free(i) }
  }

  decreases choice.size - i
  claim choice[i..].count(partner => partner is not none) <= m.pairs_from(i)

  if i == choice.size { return }
  j = m.candidate(i)
  prove every x in i..choice.size {
    if choice[x] is some(y) { y >= j }
  }

  if choice[i] is some(chosen) { stays_too_late(m, i, j, chosen) }
  prove m.pairs_from(i) == m.pairs_from(i + 1) + Int(m.can_pair(i, j))
  if m.can_pair(i, j) and choice[i + 1..].find_where(partner => partner == some(j)) is some(k) {
    rival = i + 1 + k
    if choice[i] is some(chosen) { can_swap_partners(m, i, j, rival, chosen) }
    swapped = choice.with_item_at(rival, choice[i])
    makes_most_pairs(m, swapped, i + 1)
  } else {
    makes_most_pairs(m, choice, i + 1)
  }
}
