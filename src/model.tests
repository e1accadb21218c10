// Compares the marks and the suggestions with a slow model, which adds up the light day by day and
// tries every period. It's written from the spec, and calls none of the program's arithmetic.
import time { Date }
import ./catalog { CaseId, Dimensions, LuxChange, PastLight, Piece, PieceId, Case }
import ./fixtures { case, day, month, on, piece }
import ./light { Allowance }
import ./months { Span }
import ./museum { Booking, Museum }
import ./opening { Schedule, SpecialDays, Week }
import ./resting
import ./stand_ins

// Months are counted from January 2027, and everything has left its period by this one.
const horizon = 60

type Offset = Int where 0 <= it < 24
type Length = Int where 1 <= it <= 8
type Small = Int where 0 <= it <= 2

data Run { start: Offset, length: Length }

data PieceDraft {
  community: Small,
  technique: Small,
  is_wide: Bool,
  budget: Length,
  is_biennial: Bool,
  loan: Run?,
}

data BookingDraft { piece: Length, is_bright: Bool, run: Run }
data World { pieces: [PieceDraft; 4], bookings: [BookingDraft; 10], dimmed_from: Offset }

fn Run.span(self) -> Span {
  Span { first: month("2027-01") + @start, last: month("2027-01") + @start + @length - 1 }
}

fn World.museum(self) -> Museum {
  var made = Museum.new(
    Schedule.new(
      [
        Week { from: day("2027-01-01"), hours: [0, 8, 8, 8, 8, 8, 5.5] },
        Week { from: day("2027-09-15"), hours: [9.25; 7] },
      ],
      [SpecialDays { first: day("2027-10-30"), last: day("2027-11-02"), hours: 1, reason: "" }],
    )
  )
  made.put_case(case(1, 50))
  made.put_case(Case {
    ..case(2, 80),
    size: Dimensions { width: 200, height: 100 },
    changes: [LuxChange { from: month("2027-01") + @dimmed_from, lux: 35 }],
  })

  for at, draft in @pieces {
    var past = List<PastLight>()
    if draft.loan is some(run) {
      past.push(PastLight { span: run.span(), lux: 20, hours: 99.5, place: "" })
    }

    made.put_piece(Piece {
      ..piece(at + 1),
      community: ["", "Usila", "Mitla"][draft.community],
      technique: ["", "Gauze", "Brocade"][draft.technique],
      size: Dimensions { width: if draft.is_wide { 91 } else { 90 }, height: 100 },
      allowance: Allowance {
        lux_hours: light.LuxHours.units(1_500_000 * draft.budget),
        years: if draft.is_biennial { 2 } else { 1 },
      },
      past,
    })
  }

  for draft in @bookings {
    case_id = CaseId(if draft.is_bright { 2 } else { 1 })

    // Random bookings often clash, and those are left out.
    made.book(Booking {
      piece: PieceId(draft.piece % 4 + 1),
      case: case_id,
      span: draft.run.span(),
    }) catch _ {}
  }

  made
}

// In hundredths of an hour.
fn open_time(date: Date) -> Int {
  if "2027-10-30" <= "{date}" <= "2027-11-02" { return 100 }
  if "{date}" >= "2027-09-15" { return 925 }
  match date.weekday() {
    1 => 0
    7 => 550
    else => 800
  }
}

fn monthly_open_time() -> List<Int> {
  var sums = List.filled(horizon, 0)
  for date in day("2027-01-01").through(day("2031-12-31")) {
    sums[(date.year - 2027) * 12 + date.month - 1] += open_time(date)
  }

  sums
}

const open_times: List<Int> = monthly_open_time()

fn World.monthly_light(self, bookings: [Booking], id: PieceId) -> List<Int> {
  List.filled_by(horizon, at => {
    var sum = 0
    if @pieces[Int(id) - 1].loan is some(run) and run.start <= at < run.start + run.length {
      sum += 20 * 9950
    }

    for each in bookings {
      if each.piece == id and each.span.first <= (2027 - 1900) * 12 + at <= each.span.last {
        lux = if each.case == 1 { 50 } else if at < @dimmed_from { 80 } else { 35 }
        sum += lux * open_times[at]
      }
    }

    sum
  })
}

// The last month of each period that has too much light.
fn World.periods_over(self, bookings: [Booking], id: PieceId) -> List<Int> {
  draft = @pieces[Int(id) - 1]
  lit = @monthly_light(bookings, id)
  var over = List<Int>()
  for end in 1..=horizon {
    start = max(end - if draft.is_biennial { 24 } else { 12 }, 0)
    if lit[start..end].sum() > 1_500_000 * draft.budget { over.push((2027 - 1900) * 12 + end - 1) }
  }

  over
}

fn World.may_stand_in(self, bookings: [Booking], gap: Booking, tried: Booking) -> Bool {
  (tired, fresh) = (@pieces[Int(gap.piece) - 1], @pieces[Int(tried.piece) - 1])
  start = gap.span.first - (2027 - 1900) * 12
  is_kin = (fresh.community > 0 and fresh.community == tired.community)
    or (fresh.technique > 0 and fresh.technique == tired.technique)
  is_elsewhere = bookings.any(each => {
    each.piece == tried.piece
      and each.span.first <= tried.span.last
      and tried.span.first <= each.span.last
  })

  tried.piece != gap.piece
    and is_kin
    and not is_elsewhere
    and not (fresh.is_wide and gap.case == 1)
    and @monthly_light(bookings, tried.piece)[max(start - 1, 0)..start + 1].sum() == 0
    and @periods_over(bookings + [tried], tried.piece).all(last => last < gap.span.first)
}

test "each booking is marked where the model first goes over" (world: World) {
  made = world.museum()
  for each in made.bookings {
    over = world.periods_over(made.bookings, each.piece)
    expect resting.mark(made, each, on("2026-12-31"))
      == over.first_where(last => each.span.first <= last <= each.span.last)
  }
}

test "all who may stand in are offered, for as long as they may, and nobody else" (world: World) {
  made = world.museum()
  for gap in made.bookings {
    var expected = List<Booking>()
    for id in made.pieces.keys() {
      for last in reverse gap.span.first..gap.span.last + 1 {
        tried = Booking { piece: id, case: gap.case, span: Span { first: gap.span.first, last } }
        if world.may_stand_in(made.bookings, gap, tried) {
          expected.push(tried)
          break
        }
      }
    }

    expect stand_ins.suggest(made, gap).map(each => each.booking).sorted_by(each => each.piece)
      == expected
  }
}

test "a curator who follows every mark overexposes nothing" (world: World) {
  today = on("2026-12-31")

  // Loans are left out here, since no change to the lanes can undo one.
  var planned = copy world
  for edit draft in planned.pieces { draft.loan = none }

  var made = planned.museum()
  while made.bookings.first_where(each => resting.mark(made, each, today) is not none)
      is some(tired) {
    due = resting.mark(made, tired, today) else panic("it's marked")
    gap = Booking { ..tired, span: Span { first: due, last: tired.span.last } }
    made = resting.rest(made, tired, gap.span, stand_ins.suggest(made, gap).first()?.booking, today)
  }

  for id in made.pieces.keys() { expect planned.periods_over(made.bookings, id) == [] }
}
