import random

// What a row of tenths adds to the totals. Each station has the same number of clicks.
data Row { tenths: i128 = 1, is_usable: Bool = true, clicks: Int = 0, pairs: Int = 0 }

fn paired(pairs: Int) -> Row { Row { clicks: pairs, pairs } }

// Every warning's start and end, in tenths.
fn warnings(rows: [Row], width: Width = 0) -> List<(i128, i128)> {
  var watch = Watch.new(width, 0), totals = Counts {}, time: i128 = 0, found = List<(i128, i128)>()
  for row in rows {
    time += row.tenths * tenth
    if row.is_usable { totals.usable_time += row.tenths * tenth }
    totals.usable_a_clicks += row.clicks
    totals.usable_b_clicks += row.clicks
    totals.pairs[1][2] += row.pairs
    if watch.note(time, totals) is some(fade) {
      found.push((fade.from / tenth, fade.until / tenth))
    }
  }

  found
}

test "the first block needs a surplus of at least ten times the root of its pairs" {
  expect warnings([paired(100), Row {}]) == [(1, 2)]
  expect warnings([paired(99), Row { tenths: 1000 }]) == []
  expect warnings([paired(99), paired(1), Row { tenths: 1000 }]) == [(2, 4)]

  // Of 400 pairs, exactly 200 are expected by chance.
  expect warnings([Row { clicks: 1000, pairs: 400 }, Row {}], 10_000_000) == [(1, 2)]
  expect warnings([Row { clicks: 1000, pairs: 400 }, Row {}], 10_000_001) == []
}

test "far fewer pairs than chance would give make no first block" {
  expect warnings([Row { clicks: 1000, pairs: 400 }, Row { clicks: 1000 }], tenth) == []
}

test "a block has faded only if it's under a quarter of the first" {
  expect warnings([paired(400), paired(100)]) == []
  expect warnings([paired(400), paired(99)]) == [(1, 2)]
  expect warnings([paired(400), paired(4000), paired(200), paired(100), paired(99)]) == [(4, 5)]
}

test "there's only one warning" {
  expect warnings([paired(400), Row {}, paired(400), Row { tenths: 9 }]) == [(1, 2)]
}

test "lost time makes a block longer, and doesn't make it fade" {
  lost = Row { tenths: 1 << 80, is_usable: false }
  expect warnings([paired(400), lost, paired(400), lost]) == []
  expect warnings([paired(400), lost, Row {}]) == [(1, (1 << 80) + 2)]
}

test "the first block can end in a silence, and the next one too" {
  // At first 2000 pairs are expected by chance, and after ten tenths 200 are.
  rows = [Row { clicks: 1000, pairs: 400 }, Row { tenths: 1 << 80 }]
  expect warnings(rows, 100_000_000) == [(10, 20)]
}

test "no silence is long enough to round the pairs by chance down to none" {
  expect warnings([paired(100), Row { tenths: 1 << 80 }], 1) == []
}

test "quiet tenths give the same warning in a row as one at a time" {
  for seed in 0..2000 {
    var rng = random.new(seed)
    rows = List.filled_by(6, _ => {
      if rng.chance(0.5) {
        return Row { tenths: rng.between(1, 40), is_usable: rng.chance(0.7) }
      }

      Row { clicks: rng.between(300, 900), pairs: rng.below(300) }
    })

    singly = rows.flat_map(row => List.filled(Int(row.tenths), Row { ..row, tenths: 1 }))
    width = 10.pow(rng.between(6, 9))
    expect warnings(rows, width) == warnings(singly, width)
  }
}
