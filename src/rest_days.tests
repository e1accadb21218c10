// Which days count for whom, in a month when a piece is rested.
import ./calendar
import ./catalog { CaseId, PieceId }
import ./driver {
  Driver, clear, down, escape, left, right, rows_of, sample_on_jan_9, start_on_jan_8, up,
}
import ./exposure
import ./fixtures { booking, case, day, month, on, small_museum }
import ./light { LuxHours }
import ./opening { Hours, Schedule, SpecialDays, Week }
import ./reports
import ./saved

// The hours and the lux-hours of each of a piece's stays in January.
fn Driver.january(self, id: Int) -> List<(Hours, LuxHours)> {
  exposure.doses(@app.museum, @app.museum.piece(PieceId(id)))
    .filter(dose => dose.month == month("2027-01"))
    .map(dose => (dose.hours, dose.lux_hours()))
}

// The White gauze huipil (5) is rested from the Dim gallery, and the Everyday huipil (3) goes up.
fn after_a_stand_in() -> Driver {
  var user = sample_on_jan_9()
  expect user.press(down.repeat(3) + "s\r").contains("Everyday huipil stands in")
  user
}

test "the lanes' panel gives the hours that count for a stand-in" {
  var user = after_a_stand_in()
  expect user.press("").contains("Dim gallery · Jan 2027 · 30 lux × 152 hours")
  expect user.press(right).contains("Dim gallery · Feb 2027 · 30 lux × 192 hours")
}

test "a stand-in counts from the day after the rest" {
  user = after_a_stand_in()
  expect user.january(5) == [(64, 1920)] and user.january(3) == [(152, 4560)]
}

test "once x removes the days before a rest, the stand-in counts from the 1st" {
  var user = after_a_stand_in()
  _ = user.press("2/white gauze\rrxy{escape}")
  screen = user.press("1")
  expect screen.contains("30 lux × 216 hours") and screen.contains("78,480 of 120,000")
  expect rows_of(user.press("5")).filter(row => row.contains("Jan") and row.contains("Dim gallery"))
    == ["Jan 2027 Dim gallery White gauze huipil Everyday huipil"]
}

test "a stand-in that's rested in its turn has just the days in between" {
  var user = after_a_stand_in()
  (date, hours, lux_hours) = each(("2027-01-20", 72, 2160), ("2027-01-09", 0, 0))
  user.app.set_today(on(date))
  _ = user.press("se")
  expect user.app.pending is none and user.january(5) == [(64, 1920)]
  expect user.january(3) == [(Hours.units(hours * 100), LuxHours.units(lux_hours * 100))]
}

test "a piece that's rested and queued elsewhere isn't in both cases at once" {
  var user = sample_on_jan_9()
  _ = user.press("{down}{down}se{down}se\rchain\r")
  expect user.january(12) == [(64, 5120), (152, 4560)]
  expect user.total(12, "2027-01") == 26_960
}

test "a stand-in is offered for as long as its own days allow" {
  var user = sample_on_jan_9()
  (allowance, stay) = each((101_040, "5 of 5 months"), (101_039, "4 of 5 months"))
  _ = user.press("2/everyday\re\t\t\t\t\t{clear}{allowance}\r")
  expect user.press("1" + down.repeat(3) + "s").contains(stay)
  _ = user.press("\r")
  expect user.app.marks.bookings.all(mark => mark.booking.piece != 3)
}

test "the queue says how long a piece is safe for, from the day after the rest" {
  var user = sample_on_jan_9()
  (allowance, stay) = each((101_040, "5 months"), (101_039, "4 months"))
  _ = user.press("2/everyday\re\t\t\t\t\t{clear}{allowance}\r")
  expect user.press("1" + down.repeat(3) + "se\reveryday")
    .lines()
    .any(line => line.contains("Everyday huipil") and line.contains(stay))
}

fn Driver.report(self, id: Int) -> Text {
  reports.light_record(@app.museum, @app.museum.piece(PieceId(id)), @app.today)
}

test "the record says from which day the piece counts, on the screen and in the file" {
  var user = after_a_stand_in()
  expect user.press("r").contains("Dim gallery, from 2027-01-10")
  expect user.report(3).contains(`2027-01,this month,"Dim gallery, from 2027-01-10",30,152.00,`)
  expect user.report(3).contains("2027-02,planned,Dim gallery,30,192.00,")

  (date, place) = each(
    ("2027-01-20", "Dim gallery, from 2027-01-10 until 2027-01-20"),
    ("2027-01-09", "Dim gallery, up and down on 2027-01-09"),
  )
  user.app.set_today(on(date))
  expect user.press(escape + "se2/everyday\rr").contains(place) and user.report(3).contains(place)
}

test "the calendar puts a piece up on the day of its rest elsewhere, and any other on the 1st" {
  var user = sample_on_jan_9()
  _ = user.press("3aNew\t100\t100\t10\r1{down}{down}se{down}{down}")
  (query, id, name, lux_hours, when, note) = each(
    ("chain", 12, "Chain-stitch huipil", 1520, "on 9 Jan", `"Later in the month, on 2027-01-09"`),
    ("pansy", 13, "Pansy blouse", 2160, "Jan 2027", ""),
  )
  _ = user.press("\r{query}\r")
  expect user.january(id).last()?.1 == LuxHours.units(lux_hours * 100)
  expect rows_of(user.press("5")).has("{when} New — {name}")
  expect reports.changeovers(user.app.museum, user.app.today)
      .lines()
      .filter(line => line.starts_with("2027-01,New,"))
    == ["2027-01,New,,{name} (no. {id}),{note}"]
}

test "a booking that's lengthened into the month of its piece's rest is interrupted" {
  var user = start_on_jan_8(small_museum([
    booking(1, 1, "2026-12", "2026-12"),
    booking(1, 2, "2027-01", "2027-01"),
  ]))
  _ = user.press("{down}se{up}{left}++")
  expect user.january(1) == [(80, 4000), (230, 11_500)]
  expect reports.changeovers(user.app.museum, user.app.today).lines()[1..] == [
    "2026-12,Case 1,,Huipil 1 (no. 1),",
    "2027-01,Case 1,Huipil 1 (no. 1),,",
    `2027-01,Case 1,,Huipil 1 (no. 1),"Later in the month, on 2027-01-08"`,
    "2027-01,Case 2,,Huipil 1 (no. 1),",
    `2027-01,Case 2,Huipil 1 (no. 1),,"Later in the month, on 2027-01-08"`,
    "2027-03,Case 1,Huipil 1 (no. 1),,",
  ]
}

test "a saved museum counts from the latest rest, wherever that falls in a booking" {
  parts = [(1, 2, "2027-01-20"), (2, 1, "2027-01-05"), (3, 2, "2027-01-12")].map(
    ((piece, case, until)) => `{"piece": ` + "{piece}, \"case\": {case}, \"until\": \"{until}\"}"
  )
  file = saved.encode(small_museum([booking(1, 1, "2026-12", "2027-02")]))
    .replace(`"part_months": []`, "\"part_months\": [{parts.join(", ")}]")
  user = start_on_jan_8(saved.decode(file))
  expect user.january(1) == [(200, 10_000), (110, 5500)] and user.january(2) == [(50, 2500)]

  // The clock had been set back for the last rest, whose days were taken already.
  expect user.january(3) == [(0, 0)]
  expect user.total(1, "2027-02") == 15_500 + 15_500 + 14_000
}

// The museum is only open on the last 12 days of January, each twice as long as the one before. So
// a stay's hours, written in binary, say exactly which days it was given.
const first_open_day = 20

fn bit(number: Int) -> Int { 1 << (number - first_open_day) }

fn days(first: Int, last: Int) -> Int {
  var bits = 0
  for number in first..=last { bits += bit(number) }
  bits
}

fn start_with_telltale_hours() -> Driver {
  var museum = small_museum(), open_days = List<SpecialDays>()
  for number in first_open_day..=31 {
    date = day("2027-01-{number}")
    open_days.push(SpecialDays {
      first: date,
      last: date,
      hours: Hours.units(bit(number)),
      reason: "",
    })
  }

  museum.schedule = Schedule.new([Week { from: day("2027-01-01"), hours: [0; 7] }], open_days)
  museum.put_case(case(3))
  var user = start_on_jan_8(museum)
  user.app.set_today(on("2027-01-{first_open_day}"))
  user
}

data Stay { piece: PieceId, case: CaseId, days: Int }

// What the light records say of January, leaving out the stays that have no days.
fn Driver.recorded(self) -> List<Stay> {
  var stays = List<Stay>()
  for id, piece in @app.museum.pieces {
    for dose in exposure.doses(@app.museum, piece).filter(dose => dose.hours > 0) {
      number = dose.place.cut(',').0.trim_prefix("Case ").to_int() else panic("it's in a case")
      stays.push(Stay { piece: id, case: CaseId(number), days: dose.hours.units })
    }
  }

  in_order(stays)
}

fn in_order(stays: [Stay]) -> List<Stay> {
  stays.filter(stay => stay.days != 0).sorted_by(stay => (stay.piece, stay.case, stay.days))
}

fn through(stays: [Stay], last: Int) -> List<Stay> {
  in_order(stays.map(stay => Stay { ..stay, days: stay.days & days(first_open_day, last) }))
}

type Wait = Int where 0 <= it <= 2
type Lane = Int where 0 <= it < 3
type Pick = Int where 1 <= it <= 4

// After so many days, the case's piece is rested, or if it has none, one is queued there.
data Turn { wait: Wait, lane: Lane, pick: Pick, wants_stand_in: Bool }

fn Driver.go_to(edit self, turn: Turn) {
  @app.set_today(on("2027-01-{min(@app.today.date.day + turn.wait, 31)}"))
  (@app.lane, @app.month) = (turn.lane, @app.today.month)
}

fn Driver.rest(edit self, turn: Turn) {
  _ = @press(if turn.wants_stand_in { "s\r" } else { "s" })
  if not @app.dialogs.is_empty() { _ = @press("e") }
}

// A piece that's on show elsewhere is refused.
fn Driver.queue(edit self, turn: Turn) {
  _ = @press("\rhuipil {turn.pick}\r")
  if not @app.dialogs.is_empty() { _ = @press(escape) }
}

test "each day is counted once for a piece and once for a case, and a rest changes none so far" (
  turns: [Turn; 14],
) {
  var user = start_with_telltale_hours(), expected = List<Stay>()
  var piece_is_free = [first_open_day; 5], case_is_free = [first_open_day; 4]
  for turn in turns {
    user.go_to(turn)
    today = user.app.today.date.day
    if user.app.selected_booking() is some(tired) {
      before = user.recorded()
      user.rest(turn)
      expect through(user.recorded(), today) == through(before, today)

      for edit stay in expected {
        if stay.case == tired.case { stay.days &= days(first_open_day, today) }
      }

      piece_is_free[Int(tired.piece)] = today + 1
      case_is_free[Int(tired.case)] = today + 1
    } else {
      user.queue(turn)
    }

    expect user.app.pending is none
    if user.app.selected_booking() is some(fresh) {
      first = max(piece_is_free[Int(fresh.piece)], case_is_free[Int(fresh.case)])
      expected.push(Stay { piece: fresh.piece, case: fresh.case, days: days(first, 31) })
    }

    stays = user.recorded()
    for at, one in stays {
      for other in stays[..at] {
        if one.piece == other.piece or one.case == other.case {
          expect (one.days & other.days) == 0
        }
      }
    }

    expect stays == in_order(expected)
  }
}

fn after_turns(turns: [Turn]) -> Driver {
  var user = start_with_telltale_hours()
  for turn in turns {
    user.go_to(turn)
    if user.app.selected_booking() is none { user.queue(turn) } else { user.rest(turn) }
  }

  user
}

// The days that each piece spends in each case.
fn joined(stays: [Stay]) -> Map<(PieceId, CaseId), Int> {
  var sums = Map<(PieceId, CaseId), Int>()
  for stay in in_order(stays) { sums.get_or_insert((stay.piece, stay.case), 0) += stay.days }
  sums
}

test "staff who follow the calendar hang each piece for just the days in its record" (
  turns: [Turn; 14],
) {
  user = after_turns(turns)
  var hung = List<Stay>()
  january = calendar.changeovers(user.app.museum, []).filter(line => line.month.month == 1)
  for id in user.app.museum.cases.keys() {
    var held: PieceId? = none, first = first_open_day
    for line in january.filter(each => each.case == id) {
      last = line.day?.day else first_open_day - 1
      expect line.down == held and line.up != held and last >= first - 1
      if held is some(piece) { hung.push(Stay { piece, case: id, days: days(first, last) }) }
      (held, first) = (line.up, last + 1)
    }

    if held is some(piece) { hung.push(Stay { piece, case: id, days: days(first, 31) }) }
  }

  expect joined(hung) == joined(user.recorded())
}

test "a merge in a month of rests keeps every stay's days, and is refused if two would share one" (
  turns: [Turn; 8],
) {
  user = after_turns(turns)
  (before, stays) = (copy user.app.museum.value, user.recorded())
  for duplicate in before.pieces.keys() {
    for kept in before.pieces.keys().filter(id => id != duplicate) {
      pair = stays.filter(stay => stay.piece == duplicate or stay.piece == kept)
      share_a_day = any at, one in pair { pair[..at].any(other => (one.days & other.days) != 0) }
      after = before.merged(duplicate, kept) catch _ {
        // A piece that's up for none of a day's light is still in its case that day.
        has_empty_stay = [duplicate, kept].any(id => {
          exposure.doses(before, before.piece(id)).any(dose => dose.hours == 0)
        })

        expect share_a_day or has_empty_stay
        continue
      }

      expect not share_a_day
      expect start_on_jan_8(after).recorded()
        == in_order(stays.map(stay => if stay.piece == duplicate {
          Stay { ..stay, piece: kept }
        } else {
          stay
        }))
    }
  }
}

test "after any rests, each lane's panel has its piece's hours on record, or if it's empty, all" (
  turns: [Turn; 8],
) {
  var user = after_turns(turns)
  for lane in 0..3 {
    user.app.lane = lane
    var hours = Hours.units(days(first_open_day, 31))
    if user.app.selected_booking() is some(held) {
      // A booking's line comes after its piece's days before any rest.
      hours = (user.january(Int(held.piece)).last() else panic("it's booked")).0
    }

    expect user.press("").contains("Jan 2027 · 50 lux × {opening.hours_name(hours)} hours")
  }
}
