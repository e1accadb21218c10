import ./fixtures { case, month }

test "a change of brightness leaves the months before it alone" {
  var dimmed = case(1, 80)
  dimmed.set_lux(month("2028-01"), 30)
  dimmed.set_lux(month("2027-06"), 50)
  expect ["2027-05", "2027-06", "2027-12", "2028-01"].map(code => dimmed.lux_in(month(code)))
    == [80, 50, 50, 30]
}

test "a change is taken back by entering the earlier brightness for its month" {
  var dimmed = case(1, 80)
  dimmed.set_lux(month("2027-06"), 50)
  dimmed.set_lux(month("2027-06"), 80)
  expect dimmed == case(1, 80)

  dimmed.set_lux(none, 70)
  expect dimmed == case(1, 70)
}

test "traditions match however they're typed, but blanks don't" {
  expect is_same_tradition("Teotitlán del Valle", " teotitlan  DEL valle")
  expect not is_same_tradition("San Mateo del Mar", "San Mateo")
  expect not is_same_tradition("", "") and not is_same_tradition(" ", " ")
}
