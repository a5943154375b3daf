fn hours(from: Int, to: Int, lux: Int) -> Spell { Spell { from: from * 60, to: to * 60, lux } }

test "overlapping minutes count once, at the brighter reading" {
  (ann, bo) = (hours(10, 13, 100), hours(12, 14, 300))
  expect merged([ann, bo]) == [hours(10, 12, 100), hours(12, 14, 300)]
  expect dose([ann, bo]) == 800 * 60 and dose([bo, ann]) == 800 * 60
}

test "a dim spell inside a bright one adds nothing, and a bright one inside a dim one does" {
  expect dose([hours(10, 16, 200), hours(12, 13, 50)]) == 1_200 * 60
  expect dose([hours(10, 16, 50), hours(12, 13, 200)]) == 450 * 60
}

test "spells that only touch both count in full, and the same spell twice counts once" {
  expect dose([hours(10, 11, 100), hours(11, 12, 200)]) == 300 * 60
  expect dose([hours(10, 11, 100), hours(10, 11, 100)]) == 100 * 60
}

test "reports in any order give spells in order, joined only where they touch at one reading" {
  reports = [hours(15, 16, 100), hours(11, 13, 100), hours(13, 14, 200), hours(10, 11, 100)]
  expect merged(reports) == [hours(10, 13, 100), hours(13, 14, 200), hours(15, 16, 100)]
  expect minutes_open(reports + [hours(12, 14, 50)]) == 5 * 60
}

test "a day can be dark, or lit from midnight to midnight" {
  expect dose([]) == 0
  expect dose([hours(0, 24, 150_000)]) == 3_600_000 * 60
}

test "the merged spells match a day that's painted minute by minute" (spells: List<Spell>) {
  var painted = List.filled(minutes_in_day, 0), drawn = List.filled(minutes_in_day, 0)
  for spell in spells.sorted_by(it => it.lux) {
    for minute in spell.from..spell.to { painted[minute] = spell.lux }
  }

  for spell in merged(spells) {
    for minute in spell.from..spell.to { drawn[minute] += spell.lux }
  }

  expect drawn == painted and dose(spells) == painted.sum()
  expect minutes_open(spells) == painted.count(lux => lux > 0)
}
