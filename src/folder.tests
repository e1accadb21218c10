import system { FakeDisk }
import tasks
import ./catalog { Piece }
import ./fixtures { booking, on, piece, small_museum }

with Fs, Disk, FileInfo, FileControl = FakeDisk.new()

fn lines_of(path: Path) -> List<Text> {
  io.read_text(path).trim_prefix("\u{feff}").lines().map(line => "{line}")
}

test "the reports have the changeovers and every piece's record" {
  io.make_folders("plan")
  write_reports(
    "plan",
    Seen.new(),
    small_museum([booking(1, 1, "2026-12", "2027-03"), booking(2, 1, "2027-04", "2027-04")]),
    on("2027-01-08"),
  )
  expect lines_of("plan/changeovers.csv") == [
    "Start of month,Case,Take down,Put up,Note",
    "2026-12,Case 1,,Huipil 1 (no. 1),",
    `2027-03,Case 1,Huipil 1 (no. 1),,"Must rest from this month, but is still booked"`,
    "2027-04,Case 1,Huipil 1 (no. 1),Huipil 2 (no. 2),",
    "2027-05,Case 1,Huipil 2 (no. 2),,",
  ]
  expect lines_of("plan/light-records/piece-1.csv") == [
    "Piece,Huipil 1 (no. 1)",
    "Community,Usila",
    "Technique,Brocade",
    `Allowance,"47,000 lux-hours in 1 year"`,
    "Month,Status,Place,Lux,Hours,Lux-hours,Lux-hours in period,Over allowance",
    "2026-12,past,Case 1,50,310.00,15500.00,15500.00,no",
    "2027-01,this month,Case 1,50,310.00,15500.00,31000.00,no",
    "2027-02,planned,Case 1,50,280.00,14000.00,45000.00,no",
    "2027-03,planned,Case 1,50,310.00,15500.00,60500.00,yes",
  ]
  expect lines_of("plan/light-records/piece-4.csv").size == 5
}

test "the records follow the collection, and other people's files are left alone" {
  io.make_folders("plan/light-records")
  for name in ["piece-04.csv", "piece-4 copy.csv", "4"] {
    io.save("plan/light-records/{name}", "mine")
  }

  var museum = small_museum()
  write_reports("plan", Seen.new(), museum, on("2027-01-08"))
  museum.remove_piece(PieceId(4))
  museum.put_piece(Piece { ..piece(1), name: "=1+1" })
  write_reports("plan", Seen.new(), museum, on("2027-01-08"))

  expect io.list_names("plan/light-records")
    == ["4", "piece-04.csv", "piece-1.csv", "piece-2.csv", "piece-3.csv", "piece-4 copy.csv"]
  expect lines_of("plan/light-records/piece-1.csv")[0].contains("'=1+1")
}

test "a power cut during a save leaves the old museum or the new one" {
  (before, after) = (small_museum(), small_museum([booking(1, 1, "2027-01", "2027-03")]))
  io.make_folders("plan")
  var seen = Seen.new()
  save("plan", edit seen, before, 0)
  Disk.power_loss_after = each(0..10)
  var is_saved = true
  save("plan", edit seen, after, 1) catch _ { is_saved = false }
  Disk.restart(each(0..5))
  found = load("plan", edit seen)
  expect found == after or (found == before and not is_saved)
}

test "a file that can't be opened isn't taken for a missing one" {
  io.make_folders("plan")
  var seen = Seen.new()
  expect load("plan", edit seen) is none
  save("plan", edit seen, small_museum(), 0)
  Fs.denied = ["plan/museum.json"]
  expect load("plan", edit seen) fails io.Error { reason: :denied, .. }
}

fn booked_until(last: Str) -> Museum { small_museum([booking(1, 1, "2027-01", last)]) }

test "what a failed save leaves in the file isn't taken for somebody else's work" {
  io.make_folders("plan")
  var seen = Seen.new()
  save("plan", edit seen, small_museum(), 0)
  for at, last in ["2027-01", "2027-02"] {
    Fs.failing_changes = [each(0..10)]
    save("plan", edit seen, booked_until(last), at + 1) catch io.Error(_) {}
  }

  Fs.failing_changes = []
  save("plan", edit seen, booked_until("2027-03"), 3)
  expect seen.is_up_to_date(check_unchanged("plan", seen).bytes, 3)
  expect load("plan", edit seen) == booked_until("2027-03")
}

test "a revision that's saved already is only written again if the file is missing" {
  io.make_folders("plan")
  var seen = Seen.new()
  save("plan", edit seen, small_museum(), 0)

  // Any write would fail.
  Fs.failing_changes = [0]
  save("plan", edit seen, small_museum(), 0)
  Fs.failing_changes = []

  io.remove("plan/museum.json")
  save("plan", edit seen, small_museum(), 0)
  expect load("plan", edit seen) == small_museum()
}

test "of the windows that save at once, only one does, and its work is kept" {
  io.make_folders("plan")
  var seen = Seen.new()
  if each(true, false) { save("plan", edit seen, small_museum(), 0) }
  winners = simulate(() => tasks.map(["2027-01", "2027-02", "2027-03"], last => {
    var own = copy seen
    save("plan", edit own, booked_until(last), 1) catch _ { return none }
    some(booked_until(last))
  })).filter_map(winner => winner)

  expect winners.size <= 1
  for winner in winners { expect load("plan", edit seen) == winner }
}
