import ./catalog { PieceId }
import ./fixtures { booking, in_the_dark, month, small_museum, year_in }
import ./months { Span }

fn first() -> Booking { booking(1, 1, "2027-02", "2027-04") }

fn second() -> Booking { booking(2, 1, "2027-05", "2027-06") }

fn sample() -> Museum {
  small_museum([first(), second(), booking(3, 1, "2027-09", "2027-09")])
}

test "the queue's next place is after the bookings that run back to back" {
  expect year_in(sample(), 1) == ".11122..3..."
  expect first_empty_month(sample(), CaseId(1), month("2027-03")) == month("2027-07")
  expect first_empty_month(sample(), CaseId(1), month("2027-01")) == month("2027-01")
}

test "those behind move back only as far as they have to" {
  expect year_in(queue(sample(), booking(4, 1, "2027-01", "2027-02")), 1) == "4411122.3..."
  expect year_in(queue(sample(), booking(4, 1, "2027-01", "2027-05")), 1) == "44444111223."
  expect year_in(lengthen(sample(), first()), 1) == ".111122.3..."
}

test "shortening or removing a booking moves nothing else" {
  expect year_in(shorten(sample(), first()), 1) == ".11.22..3..."
  expect year_in(remove(sample(), first()), 1) == "....22..3..."
}

test "a booking moves by a month, or trades places with its neighbor" {
  expect year_in(move(sample(), first(), :earlier).0, 1) == "111.22..3..."
  expect year_in(move(sample(), second(), :later).0, 1) == ".111.22.3..."
  expect year_in(move(sample(), first(), :later).0, 1) == ".22111..3..."
  expect year_in(move(sample(), second(), :earlier).0, 1) == ".22111..3..."
  expect move(sample(), second(), :earlier).1 == -3
}

test "a piece isn't pushed into a month when it's in another case" {
  var museum = sample()
  museum.book(booking(2, 2, "2027-07", "2027-07"))
  expect lengthen(museum, first()) fails :piece_is_booked(_)
}

test "no change to a lane books a piece while it's away, even by pushing it back" {
  var museum = sample()
  museum.add_absence(in_the_dark(2, "2027-07", "2027-07"))
  museum.add_absence(in_the_dark(2, "2027-02", "2027-02"))
  expect lengthen(museum, each(first(), second())) fails :piece_is_away(_)
  expect queue(museum, booking(each(2, 4), 1, "2027-01", "2027-02")) fails :piece_is_away(_)
  expect move(museum, second(), each(Direction.all)) fails :piece_is_away(_)
}

test "nothing is pushed off the calendar" {
  (oldest, latest) = (booking(1, 1, "1900-01", "1900-01"), booking(1, 1, "2199-12", "2199-12"))
  museum = small_museum([oldest, latest])
  expect move(museum, oldest, :earlier) fails :outside_calendar
  expect lengthen(museum, latest) fails :outside_calendar
  expect queue(museum, booking(2, 1, "2199-11", "2199-12")) fails :outside_calendar
  expect first_empty_month(museum, CaseId(1), month("2199-12")) is none
}

// The claims let any change be refused. This model says which are, and where each booking ends up.
// It has a slot for each month of a case, which holds a booking's piece and its serial number.
type Slots = List<(PieceId, Int)?>
type Below12 = Int where 0 <= it < 12
type Action = queue(Below12, Below12) | lengthen | shorten | remove | move(Direction)

data Step { is_second_case: Bool, offset: Below12, action: Action }

// The steps happen in the middle of the slots, where they can't push anything off either end.
const slot_count = 200
const first_slot = 40

// Each slot that's put in closes up the next empty one.
fn push_in(edit slots: Slots, at: Int, held: (PieceId, Int)) {
  slots.remove(at + (slots[at..].find(none) else panic("there's room")))
  slots.insert(at, held)
}

fn take_in_slots(edit slots: Slots, at: Int, action: Action, serial: Int) {
  held = slots[at] else {
    :queue(piece, length) = action else return
    for _ in 0..=length % 4 { push_in(edit slots, at, (PieceId(piece % 4 + 1), serial)) }
    return
  }

  (start, length) = (slots.find(held) else panic("it's there"), slots.count(slot => slot == held))
  end = start + length
  match action {
    :queue(_, _) => {}
    :lengthen => push_in(edit slots, end, held)
    :shorten => if length > 1 { slots[end - 1] = none }
    :remove => for edit slot in slots[start..end] { slot = none }
    :move(direction) => {
      beside = slots[if direction is :earlier { start - 1 } else { end }]
      distance = if beside is none { 1 } else { slots.count(slot => slot == beside) }
      if direction is :earlier {
        slots[start - distance..end].reverse()
      } else {
        slots[start..end + distance].reverse()
      }
    }
  }
}

fn take_in_museum(museum: Museum, case: CaseId, at: Month, action: Action) -> Museum {
  held = museum.booking_at(case, at) else {
    :queue(piece, length) = action else return museum
    span = Span { first: at, last: at + length % 4 }
    return queue(museum, Booking { piece: PieceId(piece % 4 + 1), case, span })
  }

  match action {
    :queue(_, _) => museum
    :lengthen => lengthen(museum, held)
    :shorten => if held.span.length() > 1 { shorten(museum, held) } else { museum }
    :remove => remove(museum, held)
    :move(direction) => {
      (moved, distance) = move(museum, held, direction)
      expect moved.bookings.has(Booking {
        ..held,
        span: held.span.shifted(distance) else held.span,
      })

      moved
    }
  }
}

fn bookings_in(slots: Slots, case: CaseId) -> List<Booking> {
  var found = List<Booking>()
  for at, slot in slots {
    held = slot else continue
    if slots[at - 1] == slot { continue }
    span = Span { first: at, last: at + slots.count(each => each == slot) - 1 }
    found.push(Booking { piece: held.0, case, span })
  }

  found
}

test "lanes move as rows of slots do, and refuse only to put a piece in two cases" (
  openings: [(Bool, Below12, Below12, Below12); 8],
  changes: [Step; 16],
) {
  var museum = small_museum()
  var rows: [Slots; 2] = [List.filled(slot_count, none), List.filled(slot_count, none)]
  filling = openings.map(((is_second_case, offset, piece, length)) => Step {
    is_second_case,
    offset,
    action: :queue(piece, length),
  })

  for serial, step in filling + changes {
    (row, at) = (Int(step.is_second_case), first_slot + step.offset)
    var tried = copy rows, is_refused = false
    take_in_slots(edit tried[row], at, step.action, serial)
    museum = take_in_museum(museum, CaseId(row + 1), at, step.action) catch :piece_is_booked(_) {
      is_refused = true
      museum
    }

    expect is_refused
      == any slot in 0..slot_count { tried[0][slot] is some(held) and held.0 == tried[1][slot]?.0 }

    if not is_refused { rows = tried }
    expect museum.lane(CaseId(row + 1)) == bookings_in(rows[row], CaseId(row + 1))
  }
}
