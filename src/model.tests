// Compares the marks and the suggestions with a slow model, which adds up the light day by day and
// tries every period. It's written from the spec, and calls none of the program's arithmetic.
import time { Date }
import ./catalog { CaseId, Dimensions, LuxChange, PastLight, Piece, PieceId, Case }
import ./driver { down, home, start }
import ./exposure
import ./fixtures { case, day, month, on, piece }
import ./light { Allowance }
import ./months { Span }
import ./museum { Booking, Museum }
import ./opening { Schedule, SpecialDays, Week }
import ./resting { Today }
import ./stand_ins

// Months are counted from January 2027, and everything has left its period by this one.
const horizon = 60

type Offset = Int where 0 <= it < 24
type Length = Int where 1 <= it <= 8
type DayOfMonth = Int where 1 <= it <= 31
type Small = Int where 0 <= it <= 2

data Run { start: Offset, length: Length }

data PieceDraft {
  community: Small,
  technique: Small,
  is_wide: Bool,
  budget: Length,
  is_biennial: Bool,
  loan: Run?,
}

data BookingDraft { piece: Length, is_bright: Bool, run: Run }

data World {
  pieces: [PieceDraft; 4],
  bookings: [BookingDraft; 10],
  dimmed_from: Offset,
  // The first case's lamps are off for this month.
  dark_month: Offset,
  // Today is one of the bookings' months, or else it's before them all.
  now: (Offset, DayOfMonth)?,
}

fn World.today(self) -> Today {
  (offset, number) = @now else return on("2026-12-31")
  on("{Date { year: 2027 + offset / 12, month: offset % 12 + 1, day: 1 }.with_day(number)}")
}

fn Run.span(self) -> Span {
  Span { first: month("2027-01") + @start, last: month("2027-01") + @start + @length - 1 }
}

fn World.museum(self) -> Museum {
  var made = Museum.new(
    Schedule.new(
      [
        Week { from: day("2027-01-01"), hours: [0, 8, 8, 8, 8, 8, 5.5] },
        Week { from: day("2027-09-15"), hours: [9.25; 7] },
      ],
      [
        SpecialDays { first: day("2027-10-30"), last: day("2027-11-02"), hours: 1, reason: "" },
        SpecialDays { first: day("2028-02-01"), last: day("2028-03-05"), hours: 0, reason: "" },
      ],
    )
  )

  // These changes are out of order, as they might be in a file that was edited by hand.
  dark = month("2027-01") + @dark_month
  made.put_case(Case {
    ..case(1, 50),
    changes: [LuxChange { from: dark + 1, lux: 55 }, LuxChange { from: dark, lux: 0 }],
  })

  made.put_case(Case {
    ..case(2, 80),
    size: Dimensions { width: 200, height: 100 },
    changes: [LuxChange { from: month("2027-01") + @dimmed_from, lux: 35 }],
  })

  for at, draft in @pieces {
    var past = List<PastLight>()
    if draft.loan is some(run) {
      past.push(PastLight { span: run.span(), lux: 20, hours: 99.5, place: "" })
    }

    made.put_piece(Piece {
      ..piece(at + 1),
      community: ["", "Usila", "Mitla"][draft.community],
      technique: ["", "Gauze", "Brocade"][draft.technique],
      size: Dimensions { width: if draft.is_wide { 91 } else { 90 }, height: 100 },
      allowance: Allowance {
        lux_hours: light.LuxHours.units(1_500_000 * draft.budget),
        years: if draft.is_biennial { 2 } else { 1 },
      },
      past,
    })
  }

  for draft in @bookings {
    case_id = CaseId(if draft.is_bright { 2 } else { 1 })

    // Random bookings often clash, and those are left out.
    made.book(Booking {
      piece: PieceId(draft.piece % 4 + 1),
      case: case_id,
      span: draft.run.span(),
    }) catch _ {}
  }

  made
}

// In hundredths of an hour.
fn open_time(date: Date) -> Int {
  if "2027-10-30" <= "{date}" <= "2027-11-02" { return 100 }
  if "2028-02-01" <= "{date}" <= "2028-03-05" { return 0 }
  if "{date}" >= "2027-09-15" { return 925 }
  match date.weekday() {
    1 => 0
    7 => 550
    else => 800
  }
}

fn monthly_open_time() -> List<Int> {
  var sums = List.filled(horizon, 0)
  for date in day("2027-01-01").through(day("2031-12-31")) {
    sums[(date.year - 2027) * 12 + date.month - 1] += open_time(date)
  }

  sums
}

const open_times: List<Int> = monthly_open_time()

// `taken_down` has the bookings that were cut short today, partway through the month, in order.
data Plan { bookings: List<Booking>, taken_down: List<Booking> = [] }

fn Plan.with_booking(self, added: Booking) -> Plan {
  Plan { ..self, bookings: @bookings + [added] }
}

fn World.lux(self, id: CaseId, at: Int) -> Int {
  if id == 2 {
    return if at < @dimmed_from { 80 } else { 35 }
  }

  if at < @dark_month { 50 } else if at == @dark_month { 0 } else { 55 }
}

// The days through today are spoken for, by a rest of the booking's piece or from its case.
fn comes_next(taken_down: [Booking], booked: Booking) -> Bool {
  taken_down.any(each => each.piece == booked.piece or each.case == booked.case)
}

fn World.monthly_light(self, plan: Plan, id: PieceId) -> List<Int> {
  var lit = List.filled_by(horizon, at => {
    var sum = 0
    if @pieces[Int(id) - 1].loan is some(run) and run.start <= at < run.start + run.length {
      sum += 20 * 9950
    }

    for each in plan.bookings {
      if each.piece == id and each.span.first <= (2027 - 1900) * 12 + at <= each.span.last {
        sum += @lux(each.case, at) * open_times[at]
      }
    }

    sum
  })

  if plan.taken_down.is_empty() { return lit }
  today = @today()
  at = today.month - month("2027-01")
  so_far = today.date.with_day(1).through(today.date).sum(date => open_time(date))
  for position, each in plan.taken_down {
    if each.piece == id and not comes_next(plan.taken_down[..position], each) {
      lit[at] += @lux(each.case, at) * so_far
    }
  }

  for each in plan.bookings {
    if each.piece == id and each.span.has(today.month) and comes_next(plan.taken_down, each) {
      lit[at] -= @lux(each.case, at) * so_far
    }
  }

  lit
}

// The last month of each period that has too much light.
fn World.periods_over(self, plan: Plan, id: PieceId) -> List<Int> {
  draft = @pieces[Int(id) - 1]
  lit = @monthly_light(plan, id)
  var over = List<Int>()
  for end in 1..=horizon {
    start = max(end - if draft.is_biennial { 24 } else { 12 }, 0)
    if lit[start..end].sum() > 1_500_000 * draft.budget { over.push((2027 - 1900) * 12 + end - 1) }
  }

  over
}

fn World.may_stand_in(self, plan: Plan, gap: Booking, tried: Booking) -> Bool {
  (tired, fresh) = (@pieces[Int(gap.piece) - 1], @pieces[Int(tried.piece) - 1])
  start = gap.span.first - (2027 - 1900) * 12
  is_kin = (fresh.community > 0 and fresh.community == tired.community)
    or (fresh.technique > 0 and fresh.technique == tired.technique)
  is_elsewhere = plan.bookings.any(each => {
    each.piece == tried.piece
      and each.span.first <= tried.span.last
      and tried.span.first <= each.span.last
  })

  tried.piece != gap.piece
    and is_kin
    and not is_elsewhere
    and not (fresh.is_wide and gap.case == 1)
    and @monthly_light(plan, tried.piece)[max(start - 1, 0)..start + 1].sum() == 0
    and @periods_over(plan.with_booking(tried), tried.piece).all(last => last < gap.span.first)
}

fn World.due(self, plan: Plan, booked: Booking) -> Int? {
  from = max(booked.span.first, @today().month)
  @periods_over(plan, booked.piece).first_where(last => from <= last <= booked.span.last)
}

// The longest stay of each piece that may stand in.
fn World.offers(self, plan: Plan, gap: Booking) -> List<Booking> {
  var found = List<Booking>()
  for id in 1..=4 {
    for last in reverse gap.span.first..gap.span.last + 1 {
      tried = Booking {
        piece: PieceId(id),
        case: gap.case,
        span: Span { first: gap.span.first, last },
      }

      if @may_stand_in(plan, gap, tried) {
        found.push(tried)
        break
      }
    }
  }

  found
}

test "each booking is marked where the model first goes over" (world: World) {
  made = world.museum()
  for each in made.bookings {
    expect resting.mark(made, each, world.today())
      == world.due(Plan { bookings: made.bookings }, each)
  }
}

test "all who may stand in are offered, for as long as they may, and nobody else" (world: World) {
  made = world.museum()
  for gap in made.bookings {
    expect stand_ins.suggest(made, gap).map(each => each.booking).sorted_by(each => each.piece)
      == world.offers(Plan { bookings: made.bookings }, gap)
  }
}

test "a curator who follows every mark overexposes nothing" (world: World) {
  today = on("2026-12-31")

  // Loans are left out here, since no change to the lanes can undo one.
  var planned = copy world
  for edit draft in planned.pieces { draft.loan = none }

  var made = planned.museum()
  while made.bookings.first_where(each => resting.mark(made, each, today) is not none)
      is some(tired) {
    due = resting.mark(made, tired, today) else panic("it's marked")
    gap = Booking { ..tired, span: Span { first: due, last: tired.span.last } }
    made = resting.rest(made, tired, gap.span, stand_ins.suggest(made, gap).first()?.booking, today)
  }

  for id in made.pieces.keys() {
    expect planned.periods_over(Plan { bookings: made.bookings }, id) == []
  }
}

fn Plan.rest(edit self, tired: Booking, from: Int, relief: Booking?, today: Today) {
  @bookings.retain(each => each != tired)
  if from == today.month { @taken_down.push(tired) }
  if from > tired.span.first {
    @bookings.push(Booking { ..tired, span: Span { ..tired.span, last: from - 1 } })
  }

  chosen = relief else return
  @bookings.push(chosen)
  if chosen.span.last < tired.span.last {
    @bookings.push(Booking { ..tired, span: Span { ..tired.span, first: chosen.span.last + 1 } })
  }
}

// Each turn is the booking to rest, how far into it the cursor is, and which stand-in to choose.
test "resting pieces by the keys, on any day, leaves the model's lanes, light and marks" (
  world: World,
  turns: [(u8, Small, Small); 5],
) {
  today = world.today()
  var user = start(world.museum()), plan = Plan { bookings: user.app.museum.bookings }
  user.app.set_today(today)
  for (which, distance, choice) in turns {
    coming =
      plan.bookings.filter(each => each.span.last >= today.month).sorted_by(each => each.span.first)
    if coming.is_empty() { break }
    tired = coming[which % coming.size]
    (user.app.lane, user.app.month) =
      (Int(tired.case) - 1, min(tired.span.first + distance, tired.span.last))
    from = world.due(plan, tired) else max(user.app.month, today.month)
    var emptied = copy plan
    emptied.rest(tired, from, none, today)
    offers = world.offers(emptied, Booking { ..tired, span: Span { ..tired.span, first: from } })

    _ = user.press("s")
    _ = user.press(if choice < offers.size { down.repeat(choice) + "\r" } else { "e" })
    expect user.app.dialogs.is_empty() and user.app.pending is none

    made = user.app.museum
    relief = made.booking_at(tired.case, from)
    expect if relief is some(chosen) { offers.has(chosen) } else { choice >= offers.size }
    plan.rest(tired, from, relief, today)
    expect Set.of(made.bookings) == Set.of(plan.bookings)
    for each in plan.bookings { expect user.app.due(each) == world.due(plan, each) }
    for id, each in made.pieces {
      var lit = List.filled(horizon, 0)
      for dose in exposure.doses(made, each) {
        lit[dose.month - month("2027-01")] += dose.lux_hours().units
      }

      expect lit == world.monthly_light(plan, id)
    }
  }
}

test "the screen says that all's well only if no piece is about to go over" (world: World) {
  var user = start(world.museum())
  today = world.today()
  user.app.set_today(today)

  // The marks are followed, so that only the loans are left to do any harm.
  while user.app.marks.first() is some(mark) {
    (user.app.lane, user.app.month) = (Int(mark.booking.case) - 1, mark.due)
    _ = user.press("se")
  }

  museum = user.app.museum
  plan = Plan {
    bookings: museum.bookings,
    taken_down: museum.part_months.map(part => Booking {
      piece: part.piece,
      case: part.case,
      span: Span { first: today.month, last: today.month },
    }),
  }

  says_all_is_well = user.press(home).contains("Nothing has to come down early.")
  overs = museum.pieces.keys().map(id => world.periods_over(plan, id))
  if overs.any(over => over.any(last => last > today.month and not over.has(last - 1))) {
    expect not says_all_is_well
  }

  if overs.all(over => over.all(last => last <= today.month)) { expect says_all_is_well }
}
