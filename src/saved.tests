import ./catalog { PieceId }
import ./fixtures { booking, day, small_museum }

// The days from 1900 to 2199.
type DayNumber = Int where 0 <= it < 109_573

test "a museum is the same after it's saved and read back" (
  pieces: List<Piece>,
  cases: List<Case>,
  weeks: Weeks,
  special_days: List<SpecialDays>,
  days: List<DayNumber>,
  absences: List<Absence>,
) {
  var museum = small_museum([booking(1, 1, "2027-01", "2027-03")])
  museum.schedule = Schedule.new(weeks, special_days)
  for number in days {
    until = day("1900-01-01").plus_days(number) else panic("it's before 2200")
    museum.add_part_month(PartMonth { piece: 2, case: 1, until })
  }

  for piece in pieces {
    museum.put_piece(piece) catch :does_not_fit(_) {}
  }

  for case in cases {
    museum.put_case(case) catch :does_not_fit(_) {}
  }

  for at, absence in absences {
    piece = PieceId(at % 4 + 1)
    museum.add_absence(Absence { ..absence, piece }) catch :piece_is_booked(_)
      | :piece_is_away(_)
      | :was_on_show(_) {}
  }

  expect decode(encode(museum)) == museum
}

fn reason_after_editing(from: Str, to: Str) -> Text {
  text =
    encode(small_museum([booking(1, 1, "2027-01", "2027-03"), booking(1, 2, "2027-04", "2027-05")]))
  _ = decode(text.replace(from, to)) catch invalid { return invalid.reason }
  "it was accepted"
}

test "an edited file is refused if it breaks a rule, or has something that a save would drop" {
  expect reason_after_editing("2027-04", "2027-03")
    == "a booking isn't possible. Huipil 1 is in Case 1, Jan 2027 to Mar 2027."
  expect reason_after_editing(`"case": 2`, `"case": 7`).ends_with("There's no case 7.")
  expect reason_after_editing(`"id": 4`, `"id": 3`) == "two pieces have the id 3"
  expect reason_after_editing(`"id": 2`, `"id": 1`) == "two cases have the id 1"
  expect reason_after_editing("2027-04", "2028-04").contains("must run forward")
  expect reason_after_editing(`"past"`, `"passed"`).starts_with(`"pieces[0].*": isn't known`)
  expect reason_after_editing(`"first_lux": 50`, `"first_lux": -50`).contains("first_lux")
  expect reason_after_editing("47000.00", "47000.001").contains("lux_hours")
}

test "part_months may be left out, but has to name a real piece, case and day" {
  with_part = `"part_months": [{"piece": 1, "case": 2, "until": "2027-01-08"}]`
  (entry, expected) = each(
    (with_part, "it was accepted"),
    (with_part.replace(`"piece": 1`, `"piece": 9`), "There's no piece 9."),
    (with_part.replace(`"case": 2`, `"case": 9`), "There's no case 9."),
    (with_part.replace("2027", "2200"), "must be within the years 1900 to 2199"),
  )
  expect reason_after_editing(`"part_months": []`, entry).contains(expected)
  expect reason_after_editing(",\n  \"part_months\": []", "") == "it was accepted"
}

test "absences may be left out, but each has to be whole, and clash with nothing" {
  lent = `{"piece": 1, "place": "Puebla", "first": "2027-06", "last": "2027-07", "lux": 50, "hours": 240}`
  retired = `{"piece": 1, "place": "Store", "first": "2027-08"}`
  (entries, expected) = each(
    ("{lent}, {retired}", "it was accepted"),
    (lent.replace("2027-06", "2027-05"), "an absence isn't possible. Huipil 1 is in Case 2, Apr"),
    ("{lent}, {retired.replace("08", "07")}", "Huipil 1 is away at Puebla, Jun 2027 to Jul 2027."),
    (lent.replace(`"piece": 1`, `"piece": 9`), "There's no piece 9."),
    (lent.replace("Puebla", ""), "can't be blank"),
    (lent.replace("2027-06", "2027-08"), "must run forward"),
    (lent.replace("2027-07", "2200-01"), "within the years 1900 to 2199"),
    (lent.replace(`, "hours": 240`, ""), "both lux and hours"),
    (lent.replace(`, "lux": 50`, ""), "both lux and hours"),
    (lent.replace(`, "last": "2027-07"`, ""), "a last month unless it's dark"),
    (lent.replace(`"last"`, `"until"`), "isn't known"),
  )
  expect reason_after_editing(`"absences": []`, `"absences": [` + entries + "]").contains(expected)
  expect reason_after_editing(",\n  \"absences\": []", "") == "it was accepted"
}
