// Compares the program with the slow model in model.tests: its marks, refused absences, most lux,
// stand-ins and "Safe for", and what rests and merges leave behind.
import ./away { Absence, Lighting }
import ./catalog { Piece, PieceId }
import ./driver { down, escape, home, rows_of, squeezed, start_on_jan_8 }
import ./exposure
import ./fixtures { on }
import ./loans
import ./marks { Marks, booking_due }
import ./model { AbsenceDraft, Plan, Small, World, first_month, horizon, is_away_in }
import ./months { Span }
import ./museum { Booking, Museum }
import ./resting
import ./stand_ins

// What the program has on record, to compare with `monthly_light`.
fn by_month(made: Museum, recorded: Piece) -> List<Int> {
  var lit = List.filled(horizon, 0)
  for dose in exposure.doses(made, recorded) {
    lit[dose.month - first_month] += dose.lux_hours().units
  }

  lit
}

test "each booking is marked where the model first goes over" (world: World) {
  made = world.museum()
  for each in made.bookings {
    expect booking_due(made, each, world.today()) == world.due(Plan.of(made), each)
  }
}

test "an absence is refused exactly if its piece is somewhere else in one of its months" (
  world: World,
  draft: AbsenceDraft,
) {
  var made = world.museum()
  (plan, absence) = (Plan.of(made), draft.absence())
  is_free = every at in absence.first..absence.first + horizon {
    not (is_away_in(absence, at) and plan.is_taken(absence.piece, at))
  }

  made.add_absence(absence) catch _ {}
  expect made.absences == if is_free { plan.absences + [absence] } else { plan.absences }
}

test "each loan is marked where the model first goes over" (world: World) {
  var user = start_on_jan_8(world.museum())
  user.app.set_today(world.today())
  plan = Plan.of(user.app.museum)
  for each in plan.absences { expect user.app.loan_due(each) == world.loan_due(plan, each) }
}

test "the most lux is within the model's allowance, and one more isn't" (world: World) {
  made = world.museum()
  plan = Plan.of(made)
  for each in plan.absences {
    if (each.lighting?.hours else 0) == 0 { continue }
    most = loans.most_lux(made, each, world.today()) else -1
    expect most == -1 or not world.is_too_bright(plan, each, most)
    expect most == 200_000 or world.is_too_bright(plan, each, most + 1)
  }
}

test "all who may stand in are offered, for as long as they may, and nobody else" (world: World) {
  made = world.museum()
  for gap in made.bookings {
    expect stand_ins.suggest(made, gap).map(each => each.booking).sorted_by(each => each.piece)
      == world.offers(Plan.of(made), gap)
  }
}

test "a piece is safe for the longest that every shorter stay is, wherever it pushes its bookings" (
  drawn: World,
) {
  var world = drawn.crowded()
  for budget in 2..=7 {
    for edit draft in world.pieces { draft.budget = budget }
    var user = start_on_jan_8(world.museum())
    plan = Plan.of(user.app.museum)
    for first in first_month..first_month + 24 {
      if user.app.museum.booking_at(1, first) is not none { continue }
      user.app.month = first
      rows = rows_of(user.press("\r"))
      _ = user.press(escape)
      for id, each in user.app.museum.pieces {
        stay = Booking { piece: id, case: 1, span: Span { first, last: first } }
        expect rows.has(squeezed("{each.name} {each.community} {world.safe_for(plan, stay)}"))
      }
    }
  }
}

test "a curator who follows every mark overexposes nothing" (world: World) {
  today = on("2026-12-31")

  // Past light is left out here, since no change to the plan can undo it.
  var planned = copy world
  for edit draft in planned.pieces { draft.past = none }

  var made = planned.museum()
  while made.bookings.first_where(each => booking_due(made, each, today) is not none)
      is some(tired) {
    due = booking_due(made, tired, today) else panic("it's marked")
    gap = Booking { ..tired, span: Span { first: due, last: tired.span.last } }
    made = resting.rest(made, tired, gap.span, stand_ins.suggest(made, gap).first()?.booking, today)
  }

  // A marked loan is dimmed to its most lux, or called off if it has none.
  while Marks.of(made, today).loans.first() is some(mark) {
    most = loans.most_lux(made, mark.absence, today)
    made.remove_absence(mark.absence)
    if most is some(lux) and mark.absence.lighting is some(there) {
      expect lux < there.lux
      made.add_absence(Absence { ..mark.absence, lighting: Lighting { ..there, lux } })
    }
  }

  for id in made.pieces.keys() { expect planned.periods_over(Plan.of(made), id) == [] }
}

// Each turn is the booking to rest, how far into it the cursor is, and which stand-in to choose.
test "resting pieces by the keys, on any day, leaves the model's lanes, light and marks" (
  world: World,
  turns: [(u8, Small, Small); 5],
) {
  today = world.today()
  var user = start_on_jan_8(world.museum()), plan = Plan.of(user.app.museum)
  user.app.set_today(today)
  for (which, distance, choice) in turns {
    coming =
      plan.bookings.filter(each => each.span.last >= today.month).sorted_by(each => each.span.first)
    if coming.is_empty() { break }
    tired = coming[which % coming.size]
    (user.app.lane, user.app.month) =
      (Int(tired.case) - 1, min(tired.span.first + distance, tired.span.last))
    from = world.due(plan, tired) else max(user.app.month, today.month)
    var emptied = copy plan
    emptied.rest(tired, from, none, today)
    offers = world.offers(emptied, Booking { ..tired, span: Span { ..tired.span, first: from } })

    _ = user.press("s")
    _ = user.press(if choice < offers.size { down.repeat(choice) + "\r" } else { "e" })
    expect user.app.dialogs.is_empty() and user.app.pending is none

    made = user.app.museum
    relief = made.booking_at(tired.case, from)
    expect if relief is some(chosen) { offers.has(chosen) } else { choice >= offers.size }
    unmarked = plan.absences.filter(each => world.loan_due(plan, each) is none)
    plan.rest(tired, from, relief, today)
    for each in unmarked { expect world.loan_due(plan, each) is none }
    for each in plan.absences { expect user.app.loan_due(each) == world.loan_due(plan, each) }
    expect Set.of(made.bookings) == Set.of(plan.bookings)
    for each in plan.bookings { expect user.app.due(each) == world.due(plan, each) }
    for id, each in made.pieces { expect by_month(made, each) == world.monthly_light(plan, id) }
  }
}

test "the screen says that all's well only if no piece is about to go over" (world: World) {
  var user = start_on_jan_8(world.museum())
  today = world.today()
  user.app.set_today(today)

  // The marks are followed, so that only past light and loans are left to do any harm.
  while user.app.marks.bookings.first() is some(mark) {
    (user.app.lane, user.app.month) = (Int(mark.booking.case) - 1, mark.due)
    _ = user.press("se")
  }

  museum = user.app.museum
  plan = Plan {
    ..Plan.of(museum),
    taken_down: museum.part_months.map(part => Booking {
      piece: part.piece,
      case: part.case,
      span: Span { first: today.month, last: today.month },
    }),
  }

  says_all_is_well = user.press(home).contains("Nothing has to come down early.")
  overs = museum.pieces.keys().map(id => world.periods_over(plan, id))
  if overs.any(over => over.any(last => last > today.month and not over.has(last - 1))) {
    expect not says_all_is_well
  }

  if plan.absences.any(each => world.loan_due(plan, each) is not none) {
    expect not says_all_is_well
  } else if overs.all(over => over.all(last => last <= today.month)) {
    expect says_all_is_well
  }
}

test "a merge by the keys is refused only for cause, and leaves the model's light and marks" (
  world: World,
  duplicate_at: u8,
  step: Small,
  is_kept: [Bool; 16],
) {
  (duplicate, kept) =
    (PieceId(duplicate_at % 4 + 1), PieceId((duplicate_at % 4 + step + 1) % 4 + 1))

  // Most pairs would clash in a museum as busy as this, so some of its stays are left out.
  var before = world.museum()
  for at, each in copy before.bookings {
    if not is_kept[at] { before.unbook(each) }
  }

  for at, each in copy before.absences {
    if not is_kept[10 + at] { before.remove_absence(each) }
  }

  var user = start_on_jan_8(before)
  user.app.set_today(world.today())
  plan = Plan.of(before)
  clashes = any at in first_month..first_month + horizon {
    plan.is_taken(duplicate, at) and plan.is_taken(kept, at)
  }

  is_too_wide = world.pieces[Int(kept) - 1].is_wide
    and plan.bookings.any(each => each.piece == duplicate and each.case == 1)
  if clashes or is_too_wide {
    expect user.ask_to_merge("huipil {duplicate}", "{kept}").contains("Not possible")
    expect user.app.pending is none and user.app.museum.value == before
    return
  }

  _ = user.ask_to_merge("huipil {duplicate}", "{kept}")
  _ = user.press("y")
  made = user.app.museum
  expect Plan.of(made) == plan.merged(duplicate, kept)
  expect made.pieces.keys() == before.pieces.keys().filter(id => id != duplicate)
  for id, each in made.pieces {
    var expected = world.monthly_light(plan, id)
    if id == kept {
      for at, amount in world.monthly_light(plan, duplicate) { expected[at] += amount }
    }

    expect by_month(made, each) == expected
    over = world.periods_over_with(expected, id).filter(last => last >= world.today().month)
    for booked in made.bookings.filter(stay => stay.piece == id) {
      expect user.app.due(booked) == over.first_where(last => booked.span.has(last))
    }

    for lent in made.absences.filter(stay => stay.piece == id and not stay.is_dark()) {
      expect user.app.loan_due(lent) == over.first_where(last => is_away_in(lent, last))
    }
  }

  _ = user.press("u")
  expect user.app.museum.value == before
}
