// Compares the marks, the suggestions and the most lux with a slow model, which adds up the light
// day by day and tries every period. It's written from the spec, and calls none of the program's
// arithmetic.
import time { Date }
import ./away { Absence, Lighting }
import ./catalog { Case, CaseId, Dimensions, LuxChange, PastLight, Piece, PieceId }
import ./driver { down, escape, home, rows_of, squeezed, start_on_jan_8 }
import ./exposure
import ./fixtures { case, day, month, on, piece }
import ./light { Allowance }
import ./loans
import ./months { Span }
import ./museum { Booking, Museum }
import ./opening { Schedule, SpecialDays, Week }
import ./resting { Today }
import ./stand_ins

// Months are counted from January 2027, and everything has left its period by this one.
const horizon = 60

type Offset = Int where 0 <= it < 24
type Length = Int where 1 <= it <= 8
type DayOfMonth = Int where 1 <= it <= 31
type Small = Int where 0 <= it <= 2

data Run { start: Offset, length: Length }

data PieceDraft {
  community: Small,
  technique: Small,
  is_wide: Bool,
  budget: Length,
  is_biennial: Bool,
  loan: Run?,
}

data BookingDraft { piece: Length, is_bright: Bool, run: Run }

// Only a dark one can be until further notice.
data AbsenceDraft { piece: Length, run: Run, lighting: Length, is_open_ended: Bool }

const lightings: List<Lighting?> = [
  none,
  Lighting { lux: 0, hours: 240 },
  Lighting { lux: 50, hours: 0 },
  Lighting { lux: 1, hours: 0.01 },
  Lighting { lux: 20, hours: 200.5 },
  Lighting { lux: 50, hours: 240 },
  Lighting { lux: 50, hours: 300 },
  Lighting { lux: 90, hours: 333.33 },
]

fn AbsenceDraft.absence(self) -> Absence {
  Absence {
    piece: PieceId(@piece % 4 + 1),
    place: "Puebla",
    first: @run.span().first,
    last: if @is_open_ended and @lighting <= 3 { none } else { @run.span().last },
    lighting: lightings[@lighting - 1],
  }
}

data World {
  pieces: [PieceDraft; 4],
  bookings: [BookingDraft; 10],
  absences: [AbsenceDraft; 6],
  dimmed_from: Offset,
  // The first case's lamps are off for this month.
  dark_month: Offset,
  // Today is one of the bookings' months, or else it's before them all.
  now: (Offset, DayOfMonth)?,
}

fn World.today(self) -> Today {
  (offset, number) = @now else return on("2026-12-31")
  on("{Date { year: 2027 + offset / 12, month: offset % 12 + 1, day: 1 }.with_day(number)}")
}

fn Run.span(self) -> Span {
  Span { first: month("2027-01") + @start, last: month("2027-01") + @start + @length - 1 }
}

fn World.museum(self) -> Museum {
  var made = Museum.new(
    Schedule.new(
      [
        Week { from: day("2027-01-01"), hours: [0, 8, 8, 8, 8, 8, 5.5] },
        Week { from: day("2027-09-15"), hours: [9.25; 7] },
      ],
      [
        SpecialDays { first: day("2027-10-30"), last: day("2027-11-02"), hours: 1, reason: "" },
        SpecialDays { first: day("2028-02-01"), last: day("2028-03-05"), hours: 0, reason: "" },
      ],
    )
  )

  // These changes are out of order, as they might be in a file that was edited by hand.
  dark = month("2027-01") + @dark_month
  made.put_case(Case {
    ..case(1, 50),
    changes: [LuxChange { from: dark + 1, lux: 55 }, LuxChange { from: dark, lux: 0 }],
  })

  made.put_case(Case {
    ..case(2, 80),
    size: Dimensions { width: 200, height: 100 },
    changes: [LuxChange { from: month("2027-01") + @dimmed_from, lux: 35 }],
  })

  for at, draft in @pieces {
    var past = List<PastLight>()
    if draft.loan is some(run) {
      past.push(PastLight { span: run.span(), lux: 20, hours: 99.5, place: "" })
    }

    made.put_piece(Piece {
      ..piece(at + 1),
      community: ["", "Usila", "Mitla"][draft.community],
      technique: ["", "Gauze", "Brocade"][draft.technique],
      size: Dimensions { width: if draft.is_wide { 91 } else { 90 }, height: 100 },
      allowance: Allowance {
        lux_hours: light.LuxHours.units(1_500_000 * draft.budget),
        years: if draft.is_biennial { 2 } else { 1 },
      },
      past,
    })
  }

  for draft in @bookings {
    case_id = CaseId(if draft.is_bright { 2 } else { 1 })

    // Random bookings often clash, and those are left out.
    made.book(Booking {
      piece: PieceId(draft.piece % 4 + 1),
      case: case_id,
      span: draft.run.span(),
    }) catch _ {}
  }

  for draft in @absences {
    made.add_absence(draft.absence()) catch _ {}
  }

  made
}

// In hundredths of an hour.
fn open_time(date: Date) -> Int {
  if "2027-10-30" <= "{date}" <= "2027-11-02" { return 100 }
  if "2028-02-01" <= "{date}" <= "2028-03-05" { return 0 }
  if "{date}" >= "2027-09-15" { return 925 }
  match date.weekday() {
    1 => 0
    7 => 550
    else => 800
  }
}

fn monthly_open_time() -> List<Int> {
  var sums = List.filled(horizon, 0)
  for date in day("2027-01-01").through(day("2031-12-31")) {
    sums[(date.year - 2027) * 12 + date.month - 1] += open_time(date)
  }

  sums
}

const open_times: List<Int> = monthly_open_time()

// `taken_down` has the bookings that were cut short today, partway through the month, in order.
data Plan { bookings: List<Booking>, absences: List<Absence>, taken_down: List<Booking> = [] }

fn Plan.of(made: Museum) -> Plan { Plan { bookings: made.bookings, absences: made.absences } }

fn is_away_in(absence: Absence, month: Int) -> Bool {
  absence.first <= month and month <= (absence.last else month)
}

// Whether the piece is booked or away in this month.
fn Plan.is_taken(self, id: PieceId, month: Int) -> Bool {
  @bookings.any(each => each.piece == id and each.span.first <= month <= each.span.last)
    or @absences.any(each => each.piece == id and is_away_in(each, month))
}

// A month that has begun counts at no less than the absence's own brightness.
fn Plan.with_lux(self, absence: Absence, lux: Int, today: Today) -> Plan {
  lighting = absence.lighting else panic("it has hours")
  var absences = @absences.filter(each => each != absence)
  for at in absence.first..=(absence.last else (month("2027-01") + horizon - 1)) {
    relit = Lighting {
      ..lighting,
      lux: if at > today.month { lux } else { max(lux, lighting.lux) },
    }

    absences.push(Absence { ..absence, first: at, last: at, lighting: relit })
  }

  Plan { ..self, absences }
}

fn Plan.with_booking(self, added: Booking) -> Plan {
  Plan { ..self, bookings: @bookings + [added] }
}

fn World.lux(self, id: CaseId, at: Int) -> Int {
  if id == 2 {
    return if at < @dimmed_from { 80 } else { 35 }
  }

  if at < @dark_month { 50 } else if at == @dark_month { 0 } else { 55 }
}

// The days through today are spoken for, by a rest of the booking's piece or from its case.
fn comes_next(taken_down: [Booking], booked: Booking) -> Bool {
  taken_down.any(each => each.piece == booked.piece or each.case == booked.case)
}

fn World.monthly_light(self, plan: Plan, id: PieceId) -> List<Int> {
  var lit = List.filled_by(horizon, at => {
    var sum = 0
    if @pieces[Int(id) - 1].loan is some(run) and run.start <= at < run.start + run.length {
      sum += 20 * 9950
    }

    for each in plan.bookings {
      if each.piece == id and each.span.first <= (2027 - 1900) * 12 + at <= each.span.last {
        sum += @lux(each.case, at) * open_times[at]
      }
    }

    for each in plan.absences {
      if each.piece == id
          and is_away_in(each, (2027 - 1900) * 12 + at)
          and each.lighting is some(there) {
        sum += there.lux * there.hours.units
      }
    }

    sum
  })

  if plan.taken_down.is_empty() { return lit }
  today = @today()
  at = today.month - month("2027-01")
  so_far = today.date.with_day(1).through(today.date).sum(date => open_time(date))
  for position, each in plan.taken_down {
    if each.piece == id and not comes_next(plan.taken_down[..position], each) {
      lit[at] += @lux(each.case, at) * so_far
    }
  }

  for each in plan.bookings {
    if each.piece == id and each.span.has(today.month) and comes_next(plan.taken_down, each) {
      lit[at] -= @lux(each.case, at) * so_far
    }
  }

  lit
}

// The last month of each period that has too much light.
fn World.periods_over(self, plan: Plan, id: PieceId) -> List<Int> {
  @periods_over_with(@monthly_light(plan, id), id)
}

fn World.periods_over_with(self, lit: [Int], id: PieceId) -> List<Int> {
  draft = @pieces[Int(id) - 1]
  var over = List<Int>()
  for end in 1..=horizon {
    start = max(end - if draft.is_biennial { 24 } else { 12 }, 0)
    if lit[start..end].sum() > 1_500_000 * draft.budget { over.push((2027 - 1900) * 12 + end - 1) }
  }

  over
}

fn World.may_stand_in(self, plan: Plan, gap: Booking, tried: Booking) -> Bool {
  (tired, fresh) = (@pieces[Int(gap.piece) - 1], @pieces[Int(tried.piece) - 1])
  start = gap.span.first - (2027 - 1900) * 12
  is_kin = (fresh.community > 0 and fresh.community == tired.community)
    or (fresh.technique > 0 and fresh.technique == tired.technique)
  is_elsewhere = any at in tried.span.first..=tried.span.last { plan.is_taken(tried.piece, at) }

  tried.piece != gap.piece
    and is_kin
    and not is_elsewhere
    and not (fresh.is_wide and gap.case == 1)
    and @monthly_light(plan, tried.piece)[max(start - 1, 0)..start + 1].sum() == 0
    and @periods_over(plan.with_booking(tried), tried.piece).all(last => last < gap.span.first)
}

fn World.due(self, plan: Plan, booked: Booking) -> Int? {
  from = max(booked.span.first, @today().month)
  @periods_over(plan, booked.piece).first_where(last => from <= last <= booked.span.last)
}

fn World.loan_due(self, plan: Plan, absence: Absence) -> Int? {
  there = try absence.lighting
  if there.lux == 0 or there.hours == 0 { return none }
  @periods_over(plan, absence.piece)
    .first_where(last => last >= @today().month and is_away_in(absence, last))
}

// Whether, at this brightness, a period that includes any of the absence's months is over.
fn World.is_too_bright(self, plan: Plan, absence: Absence, lux: Int) -> Bool {
  length = if @pieces[Int(absence.piece) - 1].is_biennial { 24 } else { 12 }
  @periods_over(plan.with_lux(absence, lux, @today()), absence.piece).any(last => {
    any back in 0..length { is_away_in(absence, last - back) }
  })
}

// The longest stay of each piece that may stand in.
fn World.offers(self, plan: Plan, gap: Booking) -> List<Booking> {
  var found = List<Booking>()
  for id in 1..=4 {
    for last in reverse gap.span.first..gap.span.last + 1 {
      tried = Booking {
        piece: PieceId(id),
        case: gap.case,
        span: Span { first: gap.span.first, last },
      }

      if @may_stand_in(plan, gap, tried) {
        found.push(tried)
        break
      }
    }
  }

  found
}

test "each booking is marked where the model first goes over" (world: World) {
  made = world.museum()
  for each in made.bookings {
    expect resting.mark(made, each, world.today()) == world.due(Plan.of(made), each)
  }
}

test "an absence is refused exactly if its piece is somewhere else in one of its months" (
  world: World,
  draft: AbsenceDraft,
) {
  var made = world.museum()
  (plan, absence) = (Plan.of(made), draft.absence())
  is_free = every at in absence.first..absence.first + horizon {
    not (is_away_in(absence, at) and plan.is_taken(absence.piece, at))
  }

  made.add_absence(absence) catch _ {}
  expect made.absences == if is_free { plan.absences + [absence] } else { plan.absences }
}

test "each loan is marked where the model first goes over" (world: World) {
  var user = start_on_jan_8(world.museum())
  user.app.set_today(world.today())
  plan = Plan.of(user.app.museum)
  for each in plan.absences { expect user.app.loan_due(each) == world.loan_due(plan, each) }
}

test "the most lux is within the model's allowance, and one more isn't" (world: World) {
  made = world.museum()
  plan = Plan.of(made)
  for each in plan.absences {
    if (each.lighting?.hours else 0) == 0 { continue }
    most = loans.most_lux(made, each, world.today()) else -1
    expect most == -1 or not world.is_too_bright(plan, each, most)
    expect most == 200_000 or world.is_too_bright(plan, each, most + 1)
  }
}

test "all who may stand in are offered, for as long as they may, and nobody else" (world: World) {
  made = world.museum()
  for gap in made.bookings {
    expect stand_ins.suggest(made, gap).map(each => each.booking).sorted_by(each => each.piece)
      == world.offers(Plan.of(made), gap)
  }
}

// Each booking behind the stay moves by as many of its months as the empty ones between can't take.
fn Plan.with_queued(self, stay: Booking) -> Plan {
  lane = @bookings.filter(each => each.case == stay.case)
  var plan = self
  for edit each in plan.bookings {
    if each.case != stay.case or each.span.first < stay.span.first { continue }
    var distance = stay.span.length()
    for at in stay.span.first..each.span.first {
      if distance > 0 and not lane.any(other => other.span.has(at)) { distance -= 1 }
    }

    each.span = Span { first: each.span.first + distance, last: each.span.last + distance }
  }

  plan.with_booking(stay)
}

// What the list of pieces to queue should say of this stay of one month.
fn World.safe_for(self, plan: Plan, shortest: Booking) -> Text {
  (id, first) = (shortest.piece, shortest.span.first)
  if plan.absences.any(each => each.piece == id and is_away_in(each, first)) { return "away" }
  if plan.is_taken(id, first) { return "on show" }
  for length in 0..36 {
    stay = Booking { ..shortest, span: Span { first, last: first + length } }
    if plan.is_taken(id, stay.span.last)
        or @periods_over(plan.with_booking(stay), id).any(last => last >= first)
        or @periods_over(plan.with_queued(stay), id).any(last => last >= first) {
      return if length == 0 { "must rest" } else { length.with_noun("month", "months") }
    }
  }

  "36+ months"
}

// Most of the bookings are short ones, close together in the first case, so that queuing pushes
// them past its dark month and the closure. A few stays elsewhere get in their way.
fn World.crowded(self) -> World {
  var world = self, next = @dimmed_from / 2
  for edit draft in world.pieces { draft.is_wide = false }
  for edit draft in world.bookings[..8] {
    run = Run { start: min(next + draft.run.start % 3, 23), length: draft.run.length % 3 + 1 }
    draft = BookingDraft { ..draft, is_bright: false, run }
    next = run.start + run.length
  }

  for edit draft in world.absences[1..] { draft = @absences[0] }
  world
}

test "a piece is safe for the longest that every shorter stay is, wherever it pushes its bookings" (
  drawn: World,
) {
  var world = drawn.crowded()
  for budget in 2..=7 {
    for edit draft in world.pieces { draft.budget = budget }
    var user = start_on_jan_8(world.museum())
    plan = Plan.of(user.app.museum)
    for first in month("2027-01")..month("2029-01") {
      if user.app.museum.booking_at(1, first) is not none { continue }
      user.app.month = first
      rows = rows_of(user.press("\r"))
      _ = user.press(escape)
      for id, each in user.app.museum.pieces {
        stay = Booking { piece: id, case: 1, span: Span { first, last: first } }
        expect rows.has(squeezed("{each.name} {each.community} {world.safe_for(plan, stay)}"))
      }
    }
  }
}

test "a curator who follows every mark overexposes nothing" (world: World) {
  today = on("2026-12-31")

  // Past light is left out here, since no change to the plan can undo it.
  var planned = copy world
  for edit draft in planned.pieces { draft.loan = none }

  var made = planned.museum()
  while made.bookings.first_where(each => resting.mark(made, each, today) is not none)
      is some(tired) {
    due = resting.mark(made, tired, today) else panic("it's marked")
    gap = Booking { ..tired, span: Span { first: due, last: tired.span.last } }
    made = resting.rest(made, tired, gap.span, stand_ins.suggest(made, gap).first()?.booking, today)
  }

  // A marked loan is dimmed to its most lux, or called off if it has none.
  while loans.marks(made, today).first() is some(mark) {
    most = loans.most_lux(made, mark.absence, today)
    made.remove_absence(mark.absence)
    if most is some(lux) and mark.absence.lighting is some(there) {
      expect lux < there.lux
      made.add_absence(Absence { ..mark.absence, lighting: Lighting { ..there, lux } })
    }
  }

  for id in made.pieces.keys() { expect planned.periods_over(Plan.of(made), id) == [] }
}

fn Plan.rest(edit self, tired: Booking, from: Int, relief: Booking?, today: Today) {
  @bookings.retain(each => each != tired)
  if from == today.month { @taken_down.push(tired) }
  if from > tired.span.first {
    @bookings.push(Booking { ..tired, span: Span { ..tired.span, last: from - 1 } })
  }

  chosen = relief else return
  @bookings.push(chosen)
  if chosen.span.last < tired.span.last {
    @bookings.push(Booking { ..tired, span: Span { ..tired.span, first: chosen.span.last + 1 } })
  }
}

// What the program has on record, to compare with `monthly_light`.
fn by_month(made: Museum, recorded: Piece) -> List<Int> {
  var lit = List.filled(horizon, 0)
  for dose in exposure.doses(made, recorded) {
    lit[dose.month - month("2027-01")] += dose.lux_hours().units
  }

  lit
}

// Each turn is the booking to rest, how far into it the cursor is, and which stand-in to choose.
test "resting pieces by the keys, on any day, leaves the model's lanes, light and marks" (
  world: World,
  turns: [(u8, Small, Small); 5],
) {
  today = world.today()
  var user = start_on_jan_8(world.museum()), plan = Plan.of(user.app.museum)
  user.app.set_today(today)
  for (which, distance, choice) in turns {
    coming =
      plan.bookings.filter(each => each.span.last >= today.month).sorted_by(each => each.span.first)
    if coming.is_empty() { break }
    tired = coming[which % coming.size]
    (user.app.lane, user.app.month) =
      (Int(tired.case) - 1, min(tired.span.first + distance, tired.span.last))
    from = world.due(plan, tired) else max(user.app.month, today.month)
    var emptied = copy plan
    emptied.rest(tired, from, none, today)
    offers = world.offers(emptied, Booking { ..tired, span: Span { ..tired.span, first: from } })

    _ = user.press("s")
    _ = user.press(if choice < offers.size { down.repeat(choice) + "\r" } else { "e" })
    expect user.app.dialogs.is_empty() and user.app.pending is none

    made = user.app.museum
    relief = made.booking_at(tired.case, from)
    expect if relief is some(chosen) { offers.has(chosen) } else { choice >= offers.size }
    unmarked = plan.absences.filter(each => world.loan_due(plan, each) is none)
    plan.rest(tired, from, relief, today)
    for each in unmarked { expect world.loan_due(plan, each) is none }
    for each in plan.absences { expect user.app.loan_due(each) == world.loan_due(plan, each) }
    expect Set.of(made.bookings) == Set.of(plan.bookings)
    for each in plan.bookings { expect user.app.due(each) == world.due(plan, each) }
    for id, each in made.pieces { expect by_month(made, each) == world.monthly_light(plan, id) }
  }
}

test "the screen says that all's well only if no piece is about to go over" (world: World) {
  var user = start_on_jan_8(world.museum())
  today = world.today()
  user.app.set_today(today)

  // The marks are followed, so that only past light and loans are left to do any harm.
  while user.app.marks.first() is some(mark) {
    (user.app.lane, user.app.month) = (Int(mark.booking.case) - 1, mark.due)
    _ = user.press("se")
  }

  museum = user.app.museum
  plan = Plan {
    ..Plan.of(museum),
    taken_down: museum.part_months.map(part => Booking {
      piece: part.piece,
      case: part.case,
      span: Span { first: today.month, last: today.month },
    }),
  }

  says_all_is_well = user.press(home).contains("Nothing has to come down early.")
  overs = museum.pieces.keys().map(id => world.periods_over(plan, id))
  if overs.any(over => over.any(last => last > today.month and not over.has(last - 1))) {
    expect not says_all_is_well
  }

  if plan.absences.any(each => world.loan_due(plan, each) is not none) {
    expect not says_all_is_well
  } else if overs.all(over => over.all(last => last <= today.month)) {
    expect says_all_is_well
  }
}

fn Plan.merged(self, duplicate: PieceId, kept: PieceId) -> Plan {
  var plan = self
  for edit each in plan.bookings {
    if each.piece == duplicate { each.piece = kept }
  }

  for edit each in plan.absences {
    if each.piece == duplicate { each.piece = kept }
  }

  plan
}

test "a merge by the keys is refused only for cause, and leaves the model's light and marks" (
  world: World,
  duplicate_at: u8,
  step: Small,
  is_kept: [Bool; 16],
) {
  (duplicate, kept) =
    (PieceId(duplicate_at % 4 + 1), PieceId((duplicate_at % 4 + step + 1) % 4 + 1))

  // Most pairs would clash in a museum as busy as this, so some of its stays are left out.
  var before = world.museum()
  for at, each in copy before.bookings {
    if not is_kept[at] { before.unbook(each) }
  }

  for at, each in copy before.absences {
    if not is_kept[10 + at] { before.remove_absence(each) }
  }

  var user = start_on_jan_8(before)
  user.app.set_today(world.today())
  plan = Plan.of(before)
  clashes = any at in month("2027-01")..month("2027-01") + horizon {
    plan.is_taken(duplicate, at) and plan.is_taken(kept, at)
  }

  is_too_wide = world.pieces[Int(kept) - 1].is_wide
    and plan.bookings.any(each => each.piece == duplicate and each.case == 1)
  if clashes or is_too_wide {
    expect user.ask_to_merge("huipil {duplicate}", "{kept}").contains("Not possible")
    expect user.app.pending is none and user.app.museum.value == before
    return
  }

  _ = user.ask_to_merge("huipil {duplicate}", "{kept}")
  _ = user.press("y")
  made = user.app.museum
  expect Plan.of(made) == plan.merged(duplicate, kept)
  expect made.pieces.keys() == before.pieces.keys().filter(id => id != duplicate)
  for id, each in made.pieces {
    var expected = world.monthly_light(plan, id)
    if id == kept {
      for at, amount in world.monthly_light(plan, duplicate) { expected[at] += amount }
    }

    expect by_month(made, each) == expected
    over = world.periods_over_with(expected, id).filter(last => last >= world.today().month)
    for booked in made.bookings.filter(stay => stay.piece == id) {
      expect user.app.due(booked) == over.first_where(last => booked.span.has(last))
    }

    for lent in made.absences.filter(stay => stay.piece == id and not stay.is_dark()) {
      expect user.app.loan_due(lent) == over.first_where(last => is_away_in(lent, last))
    }
  }

  _ = user.press("u")
  expect user.app.museum.value == before
}
