// Generated museums, and a slow model of them that adds up the light day by day and tries every
// period. It has the marks, the stand-ins, "Safe for", the most lux, rests and merges. It's written
// from the spec, and calls none of the program's arithmetic. model_checks.tests compares the two.
import time { Date }
import ./away { Absence, Lighting }
import ./catalog { Case, CaseId, Dimensions, LuxChange, PastLight, Piece, PieceId }
import ./fixtures { case, day, on, piece }
import ./light { Allowance }
import ./months { Span, Today }
import ./museum { Booking, Museum }
import ./opening { Schedule, SpecialDays, Week }

// January 2027, from which the drafts' months and the model's lists are counted.
pub const first_month = (2027 - 1900) * 12

// By this many months after that, all the light has left its period.
pub const horizon = 60

type Offset = Int where 0 <= it < 24
type Length = Int where 1 <= it <= 8
type DayOfMonth = Int where 1 <= it <= 31
pub type Small = Int where 0 <= it <= 2

data Run { start: Offset, length: Length }

pub data PieceDraft {
  community: Small,
  technique: Small,
  is_wide: Bool,
  budget: Length,
  is_biennial: Bool,
  past: Run?,
}

data BookingDraft { piece: Length, is_bright: Bool, run: Run }

// Only a dark one can be until further notice.
pub data AbsenceDraft { piece: Length, run: Run, lighting: Length, is_open_ended: Bool }

const lightings: List<Lighting?> = [
  none,
  Lighting { lux: 0, hours: 240 },
  Lighting { lux: 50, hours: 0 },
  Lighting { lux: 1, hours: 0.01 },
  Lighting { lux: 20, hours: 200.5 },
  Lighting { lux: 50, hours: 240 },
  Lighting { lux: 50, hours: 300 },
  Lighting { lux: 90, hours: 333.33 },
]

pub fn AbsenceDraft.absence(self) -> Absence {
  Absence {
    piece: PieceId(@piece % 4 + 1),
    place: "Puebla",
    first: @run.span().first,
    last: if @is_open_ended and @lighting <= 3 { none } else { @run.span().last },
    lighting: lightings[@lighting - 1],
  }
}

pub data World {
  pieces: [PieceDraft; 4],
  bookings: [BookingDraft; 10],
  absences: [AbsenceDraft; 6],
  dimmed_from: Offset,
  // The first case's lamps are off for this month.
  dark_month: Offset,
  // Today is one of the bookings' months, or else it's before them all.
  now: (Offset, DayOfMonth)?,
}

pub fn World.today(self) -> Today {
  (offset, number) = @now else return on("2026-12-31")
  on("{Date { year: 2027 + offset / 12, month: offset % 12 + 1, day: 1 }.with_day(number)}")
}

fn Run.span(self) -> Span {
  Span { first: first_month + @start, last: first_month + @start + @length - 1 }
}

pub fn World.museum(self) -> Museum {
  var made = Museum.new(
    Schedule.new(
      [
        Week { from: day("2027-01-01"), hours: [0, 8, 8, 8, 8, 8, 5.5] },
        Week { from: day("2027-09-15"), hours: [9.25; 7] },
      ],
      [
        SpecialDays { first: day("2027-10-30"), last: day("2027-11-02"), hours: 1, reason: "" },
        SpecialDays { first: day("2028-02-01"), last: day("2028-03-05"), hours: 0, reason: "" },
      ],
    )
  )

  // These changes are out of order, as they might be in a file that was edited by hand.
  dark = first_month + @dark_month
  made.put_case(Case {
    ..case(1, 50),
    changes: [LuxChange { from: dark + 1, lux: 55 }, LuxChange { from: dark, lux: 0 }],
  })

  made.put_case(Case {
    ..case(2, 80),
    size: Dimensions { width: 200, height: 100 },
    changes: [LuxChange { from: first_month + @dimmed_from, lux: 35 }],
  })

  for at, draft in @pieces {
    var past = List<PastLight>()
    if draft.past is some(run) {
      past.push(PastLight { span: run.span(), lux: 20, hours: 99.5, place: "" })
    }

    made.put_piece(Piece {
      ..piece(at + 1),
      community: ["", "Usila", "Mitla"][draft.community],
      technique: ["", "Gauze", "Brocade"][draft.technique],
      size: Dimensions { width: if draft.is_wide { 91 } else { 90 }, height: 100 },
      allowance: Allowance {
        lux_hours: light.LuxHours.units(1_500_000 * draft.budget),
        years: if draft.is_biennial { 2 } else { 1 },
      },
      past,
    })
  }

  for draft in @bookings {
    case_id = CaseId(if draft.is_bright { 2 } else { 1 })

    // Random bookings often clash, and those are left out.
    made.book(Booking {
      piece: PieceId(draft.piece % 4 + 1),
      case: case_id,
      span: draft.run.span(),
    }) catch _ {}
  }

  for draft in @absences {
    made.add_absence(draft.absence()) catch _ {}
  }

  made
}

// Most of the bookings are short ones, close together in the first case, so that queuing pushes
// them past its dark month and the closure. A few stays elsewhere get in their way.
pub fn World.crowded(self) -> World {
  var world = self, next = @dimmed_from / 2
  for edit draft in world.pieces { draft.is_wide = false }
  for edit draft in world.bookings[..8] {
    run = Run { start: min(next + draft.run.start % 3, 23), length: draft.run.length % 3 + 1 }
    draft = BookingDraft { ..draft, is_bright: false, run }
    next = run.start + run.length
  }

  for edit draft in world.absences[1..] { draft = @absences[0] }
  world
}

// The rest of this file is the model. It begins with the open time, in hundredths of an hour.
fn open_time(date: Date) -> Int {
  if "2027-10-30" <= "{date}" <= "2027-11-02" { return 100 }
  if "2028-02-01" <= "{date}" <= "2028-03-05" { return 0 }
  if "{date}" >= "2027-09-15" { return 925 }
  match date.weekday() {
    1 => 0
    7 => 550
    else => 800
  }
}

fn monthly_open_time() -> List<Int> {
  var sums = List.filled(horizon, 0)
  for date in day("2027-01-01").through(day("2031-12-31")) {
    sums[(date.year - 2027) * 12 + date.month - 1] += open_time(date)
  }

  sums
}

const open_times: List<Int> = monthly_open_time()

// `taken_down` has the bookings that were cut short today, partway through the month, in order.
pub data Plan { bookings: List<Booking>, absences: List<Absence>, taken_down: List<Booking> = [] }

pub fn Plan.of(made: Museum) -> Plan { Plan { bookings: made.bookings, absences: made.absences } }

pub fn is_away_in(absence: Absence, month: Int) -> Bool {
  absence.first <= month and month <= (absence.last else month)
}

// Whether the piece is booked or away in this month.
pub fn Plan.is_taken(self, id: PieceId, month: Int) -> Bool {
  @bookings.any(each => each.piece == id and each.span.first <= month <= each.span.last)
    or @absences.any(each => each.piece == id and is_away_in(each, month))
}

// A month that has begun counts at no less than the absence's own brightness.
fn Plan.with_lux(self, absence: Absence, lux: Int, today: Today) -> Plan {
  lighting = absence.lighting else panic("it has hours")
  var absences = @absences.filter(each => each != absence)
  for at in absence.first..=(absence.last else (first_month + horizon - 1)) {
    relit = Lighting {
      ..lighting,
      lux: if at > today.month { lux } else { max(lux, lighting.lux) },
    }

    absences.push(Absence { ..absence, first: at, last: at, lighting: relit })
  }

  Plan { ..self, absences }
}

fn Plan.with_booking(self, added: Booking) -> Plan {
  Plan { ..self, bookings: @bookings + [added] }
}

// Each booking behind the stay moves by as many of its months as the empty ones between can't take.
fn Plan.with_queued(self, stay: Booking) -> Plan {
  lane = @bookings.filter(each => each.case == stay.case)
  var plan = self
  for edit each in plan.bookings {
    if each.case != stay.case or each.span.first < stay.span.first { continue }
    var distance = stay.span.length()
    for at in stay.span.first..each.span.first {
      if distance > 0 and not lane.any(other => other.span.has(at)) { distance -= 1 }
    }

    each.span = Span { first: each.span.first + distance, last: each.span.last + distance }
  }

  plan.with_booking(stay)
}

pub fn Plan.rest(edit self, tired: Booking, from: Int, relief: Booking?, today: Today) {
  @bookings.retain(each => each != tired)
  if from == today.month { @taken_down.push(tired) }
  if from > tired.span.first {
    @bookings.push(Booking { ..tired, span: Span { ..tired.span, last: from - 1 } })
  }

  chosen = relief else return
  @bookings.push(chosen)
  if chosen.span.last < tired.span.last {
    @bookings.push(Booking { ..tired, span: Span { ..tired.span, first: chosen.span.last + 1 } })
  }
}

pub fn Plan.merged(self, duplicate: PieceId, kept: PieceId) -> Plan {
  var plan = self
  for edit each in plan.bookings {
    if each.piece == duplicate { each.piece = kept }
  }

  for edit each in plan.absences {
    if each.piece == duplicate { each.piece = kept }
  }

  plan
}

fn World.lux(self, id: CaseId, at: Int) -> Int {
  if id == 2 {
    return if at < @dimmed_from { 80 } else { 35 }
  }

  if at < @dark_month { 50 } else if at == @dark_month { 0 } else { 55 }
}

// The days through today are spoken for, by a rest of the booking's piece or from its case.
fn comes_next(taken_down: [Booking], booked: Booking) -> Bool {
  taken_down.any(each => each.piece == booked.piece or each.case == booked.case)
}

pub fn World.monthly_light(self, plan: Plan, id: PieceId) -> List<Int> {
  var lit = List.filled_by(horizon, at => {
    var sum = 0
    if @pieces[Int(id) - 1].past is some(run) and run.start <= at < run.start + run.length {
      sum += 20 * 9950
    }

    for each in plan.bookings {
      if each.piece == id and each.span.first <= first_month + at <= each.span.last {
        sum += @lux(each.case, at) * open_times[at]
      }
    }

    for each in plan.absences {
      if each.piece == id and is_away_in(each, first_month + at) and each.lighting is some(there) {
        sum += there.lux * there.hours.units
      }
    }

    sum
  })

  if plan.taken_down.is_empty() { return lit }
  today = @today()
  at = today.month - first_month
  so_far = today.date.with_day(1).through(today.date).sum(date => open_time(date))
  for position, each in plan.taken_down {
    if each.piece == id and not comes_next(plan.taken_down[..position], each) {
      lit[at] += @lux(each.case, at) * so_far
    }
  }

  for each in plan.bookings {
    if each.piece == id and each.span.has(today.month) and comes_next(plan.taken_down, each) {
      lit[at] -= @lux(each.case, at) * so_far
    }
  }

  lit
}

// The last month of each period that has too much light.
pub fn World.periods_over(self, plan: Plan, id: PieceId) -> List<Int> {
  @periods_over_with(@monthly_light(plan, id), id)
}

pub fn World.periods_over_with(self, lit: [Int], id: PieceId) -> List<Int> {
  draft = @pieces[Int(id) - 1]
  var over = List<Int>()
  for end in 1..=horizon {
    start = max(end - if draft.is_biennial { 24 } else { 12 }, 0)
    if lit[start..end].sum() > 1_500_000 * draft.budget { over.push(first_month + end - 1) }
  }

  over
}

fn World.may_stand_in(self, plan: Plan, gap: Booking, tried: Booking) -> Bool {
  (tired, fresh) = (@pieces[Int(gap.piece) - 1], @pieces[Int(tried.piece) - 1])
  start = gap.span.first - first_month
  is_kin = (fresh.community > 0 and fresh.community == tired.community)
    or (fresh.technique > 0 and fresh.technique == tired.technique)
  is_elsewhere = any at in tried.span.first..=tried.span.last { plan.is_taken(tried.piece, at) }

  tried.piece != gap.piece
    and is_kin
    and not is_elsewhere
    and not (fresh.is_wide and gap.case == 1)
    and @monthly_light(plan, tried.piece)[max(start - 1, 0)..start + 1].sum() == 0
    and @periods_over(plan.with_booking(tried), tried.piece).all(last => last < gap.span.first)
}

pub fn World.due(self, plan: Plan, booked: Booking) -> Int? {
  from = max(booked.span.first, @today().month)
  @periods_over(plan, booked.piece).first_where(last => from <= last <= booked.span.last)
}

pub fn World.loan_due(self, plan: Plan, absence: Absence) -> Int? {
  there = try absence.lighting
  if there.lux == 0 or there.hours == 0 { return none }
  @periods_over(plan, absence.piece)
    .first_where(last => last >= @today().month and is_away_in(absence, last))
}

// Whether, at this brightness, a period that includes any of the absence's months is over.
pub fn World.is_too_bright(self, plan: Plan, absence: Absence, lux: Int) -> Bool {
  length = if @pieces[Int(absence.piece) - 1].is_biennial { 24 } else { 12 }
  @periods_over(plan.with_lux(absence, lux, @today()), absence.piece).any(last => {
    any back in 0..length { is_away_in(absence, last - back) }
  })
}

// The longest stay of each piece that may stand in.
pub fn World.offers(self, plan: Plan, gap: Booking) -> List<Booking> {
  var found = List<Booking>()
  for id in 1..=4 {
    for last in reverse gap.span.first..gap.span.last + 1 {
      tried = Booking {
        piece: PieceId(id),
        case: gap.case,
        span: Span { first: gap.span.first, last },
      }

      if @may_stand_in(plan, gap, tried) {
        found.push(tried)
        break
      }
    }
  }

  found
}

// What the list of pieces to queue should say of this stay of one month.
pub fn World.safe_for(self, plan: Plan, shortest: Booking) -> Text {
  (id, first) = (shortest.piece, shortest.span.first)
  if plan.absences.any(each => each.piece == id and is_away_in(each, first)) { return "away" }
  if plan.is_taken(id, first) { return "on show" }
  for length in 0..36 {
    stay = Booking { ..shortest, span: Span { first, last: first + length } }
    if plan.is_taken(id, stay.span.last)
        or @periods_over(plan.with_booking(stay), id).any(last => last >= first)
        or @periods_over(plan.with_queued(stay), id).any(last => last >= first) {
      return if length == 0 { "must rest" } else { length.with_noun("month", "months") }
    }
  }

  "36+ months"
}
