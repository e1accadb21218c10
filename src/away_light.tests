// The light that pieces get while they're away.
import ./catalog { PieceId }
import ./driver { clear, escape, rows_of, sample_on_jan_9 }
import ./fixtures { loan, on }
import ./reports

test "each month of a loan has a line in the record, whatever our own hours" {
  var user = sample_on_jan_9()
  _ = user.send_away("heron", "Puebla\t2026-12\t2027-02\t50\t200.5")
  _ = user.send_away("heron", "Conservation\t2027-03\t2027-04\t" + each("\t", "0\t240", "50\t0"))
  _ = user.press("4s{clear}2027-02-01\t{clear}2027-02-28\r")
  expect user.app.museum.schedule.hours_in(user.app.today.month + 1) == 0

  rows = rows_of(user.press("2r"))
  expect rows.has("Dec 2026 Puebla 50 200.5 10,025 10,025 past")
  expect rows.has("Jan 2027 Puebla 50 200.5 10,025 20,050 this month")
  expect rows.has("Feb 2027 Puebla 50 200.5 10,025 30,075 planned")
  expect not rows.any(row => row.contains("Conservation"))

  museum = user.app.museum
  expect reports.light_record(museum, museum.piece(PieceId(14)), user.app.today).lines()[5..] == [
    "2026-12,past,Puebla,50,200.50,10025.00,10025.00,no",
    "2027-01,this month,Puebla,50,200.50,10025.00,20050.00,no",
    "2027-02,planned,Puebla,50,200.50,10025.00,30075.00,no",
  ]
  expect user.press("x{escape}x").contains("Not possible: Heron servilleta is away at Puebla")
}

test "a month away that has begun is received in full, so lowering it asks first" {
  var user = sample_on_jan_9()
  user.app.set_today(on(each("2027-01-01", "2027-01-09")))
  _ = user.send_away("heron", "Puebla\t2026-12\t2027-02\t50\t200.5")
  expect not user.press("6e\t\t{clear}2027-01\r").contains("Erase light")
  lent = [loan(14, "2026-12", "2027-01", hours: 200.5)]
  expect user.app.museum.absences == lent

  lowering = each(
    "e\t\t{clear}2026-12\r",
    "e\t{clear}2027-01\r",
    "e\t\t\t{clear}49\r",
    "e\t\t\t\t{clear}200.49\r",
    "e\t\t\t{clear}\t{clear}\r",
    "x",
  )
  expect user.press(lowering).contains("Erase light that's on record?")
  _ = user.press("n")
  expect user.app.museum.absences == lent and user.total(14, "2027-01") == 20_050
  _ = user.press(lowering + "y")
  expect user.total(14, "2027-01") < 20_050
}

test "past light that's typed in adds to a month away" {
  var user = sample_on_jan_9()
  _ = user.send_away("heron", "Puebla\t2026-12\t2026-12\t50\t200")
  _ = user.press("raPhotography\t2026-12\t\t500\t2\r")
  expect user.total(14, "2026-12") == 11_000
}
