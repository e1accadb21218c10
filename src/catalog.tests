import ./fixtures { case, case_with_changes, month }

test "a change of brightness leaves the months before it alone" {
  var dimmed = case(1, 80)
  dimmed.set_lux(month("2028-01"), 30)
  dimmed.set_lux(month("2027-06"), 50)
  expect ["2027-05", "2027-06", "2027-12", "2028-01"].map(code => dimmed.lux_in(month(code)))
    == [80, 50, 50, 30]
}

test "a second entry for a month replaces the first, even with the earlier brightness" {
  var dimmed = case(1, 80)
  dimmed.set_lux(month("2027-06"), 50)
  dimmed.set_lux(month("2027-06"), 80)
  changes = [LuxChange { from: month("2027-06"), lux: 80 }]
  expect dimmed == Case { ..case(1, 80), changes }

  dimmed.set_lux(none, 70)
  expect dimmed == Case { ..case(1, 70), changes }
}

test "traditions match however they're typed, but blanks don't" {
  expect is_same_tradition("Teotitlán del Valle", " teotitlan  DEL valle")
  expect not is_same_tradition("San Mateo del Mar", "San Mateo")
  expect not is_same_tradition("", "") and not is_same_tradition(" ", " ")
}

test "changes that were listed by hand count by their months, whatever their order" {
  edited = case_with_changes(
    [("2028-01", 30), ("2027-03", 60), ("2027-06", 55), ("2027-06", 50), ("2027-01", 70)],
    first_lux: 80,
  )

  expect ["2026-12", "2027-01", "2027-05", "2027-06", "2028-01"].map(
    code => edited.lux_in(month(code))
  ) == [80, 70, 60, 50, 30]
}

type Early = Int where 0 <= it < 8

test "a new brightness lasts from its month until the next change, and no longer" (
  listed: List<(Early, Lux)>,
  from: Early,
  lux: Lux,
) {
  before = Case {
    ..case(1),
    changes: listed.map(((at, level)) => LuxChange { from: at, lux: level }),
  }

  var after = copy before
  after.set_lux(from, lux)
  for each in 0..9 {
    is_changed = from <= each and not listed.any(((at, _)) => from < at <= each)
    expect after.lux_in(each) == if is_changed { lux } else { before.lux_in(each) }
  }
}

// There are few levels, so that an entry often repeats the one that's in force.
type Level = Int where 49 <= it <= 51

test "a month has the last brightness entered for the latest month by then, in whatever order" (
  entered: List<(Early, Level)>,
) {
  var lit = case(1, 50)
  for (from, lux) in entered { lit.set_lux(from, lux) }

  var expected = 50
  for each in 0..9 {
    expected = entered.last_where(((from, _)) => from == each)?.1 else expected
    expect lit.lux_in(each) == expected
  }
}
