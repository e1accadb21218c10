// Why a merge neither loses nor gains any light. It isn't a part of museum, as merging.stet is,
// since museum would then have to import exposure.
import ../catalog { PieceId }
import ../exposure {
  all_light, booked_hours, booked_light, light_from_absences, light_from_bookings, light_from_parts,
  part_light,
}
import ../months { Month }
import ../museum { Booking, Museum, is_apart, is_merged, owner_after }

spec data Merge { before: Museum, after: Museum, duplicate: PieceId, kept: PieceId }

// What `Museum.merged` claims of every merge that it accepts.
spec fn Merge.is_made(self) -> Bool {
  @duplicate != @kept
    and is_apart(@before, @duplicate, @kept)
    and is_apart(@before, @kept, @duplicate)
    and is_merged(@before, @after, @duplicate, @kept)
}

spec fn Merge.moved(self, booking: Booking) -> Booking {
  Booking { ..booking, piece: owner_after(booking.piece, @duplicate, @kept) }
}

spec fn total(museum: Museum, id: PieceId, years: Int, last: Int) -> Int {
  piece = museum.pieces.get(id) else return 0
  all_light(museum, piece, years, last)
}

// A period of 300 years goes back to the start of the calendar, so this leaves just the one month.
spec fn light_in(museum: Museum, id: PieceId, month: Month) -> Int {
  total(museum, id, 300, month) - total(museum, id, 300, month - 1)
}

// In each month, the kept piece has what the two entries had, and any other has what it had.
pub proof fn no_light_is_lost_or_gained(merge: Merge, id: PieceId, month: Month) {
  require merge.is_made(), id != merge.duplicate
  claim light_in(merge.after, id, month)
    == light_in(merge.before, id, month)
      + if id == merge.kept { light_in(merge.before, merge.duplicate, month) } else { 0 }

  if merge.after.pieces.has(id) {
    totals_add_up(merge, id, 300, month)
    totals_add_up(merge, id, 300, month - 1)  // The month is the difference of these two.
  }
}

// The same, for every rolling period.
pub proof fn totals_add_up(merge: Merge, id: PieceId, years: Int, last: Int) {
  spec before = merge.before
  spec after = merge.after

  require merge.is_made(), after.pieces.has(id)

  claim total(after, id, years, last)
    == total(before, id, years, last)
      + if id == merge.kept { total(before, merge.duplicate, years, last) } else { 0 }

  bookings_add_up(merge, id, years, last)
  part_months_add_up(merge, id, years, last)
  absences_add_up(merge, id, years, last)
}

// No stay begins on another day than it did.
pub proof fn a_booking_keeps_its_days(merge: Merge, booking: Booking, month: Int) {
  require merge.is_made(), merge.before.bookings.has(booking), booking.span.has(month)
  claim merge.after.rest_before(merge.moved(booking), month)
    == merge.before.rest_before(booking, month)
}

pub proof fn a_part_month_keeps_its_days(merge: Merge, at: Size) {
  require merge.is_made(), at < merge.before.part_months.size
  claim merge.after.rest_before_part(at) == merge.before.rest_before_part(at)
}

proof fn bookings_add_up(merge: Merge, id: PieceId, years: Int, last: Int) {
  spec before = merge.before
  spec after = merge.after

  require merge.is_made(), id != merge.duplicate

  claim light_from_bookings(after, after.bookings, id, years, last)
    == light_from_bookings(before, before.bookings, id, years, last)
      + if id == merge.kept {
        light_from_bookings(before, before.bookings, merge.duplicate, years, last)
      } else {
        0
      }

  prove every each in before.bookings {
    booked_light(after, merge.moved(each), years, last) == booked_light(before, each, years, last)
  } by {
    prove every month: Month {
      if each.span.has(month) {
        booked_hours(after, merge.moved(each).piece, each.case, month)
          == booked_hours(before, each.piece, each.case, month)
      }
    } by {
      if each.span.has(month) { a_booking_keeps_its_days(merge, each, month) }
    }
  }
}

proof fn part_months_add_up(merge: Merge, id: PieceId, years: Int, last: Int) {
  spec before = merge.before
  spec count = before.part_months.size

  require merge.is_made(), id != merge.duplicate

  claim light_from_parts(merge.after, count, id, years, last)
    == light_from_parts(before, count, id, years, last)
      + if id == merge.kept {
        light_from_parts(before, count, merge.duplicate, years, last)
      } else {
        0
      }

  prove every at in 0..count { part_light(merge.after, at) == part_light(before, at) } by {
    a_part_month_keeps_its_days(merge, at)
  }
}

proof fn absences_add_up(merge: Merge, id: PieceId, years: Int, last: Int) {
  spec absences = merge.before.absences

  require merge.is_made(), id != merge.duplicate

  claim light_from_absences(merge.after.absences, id, years, last)
    == light_from_absences(absences, id, years, last)
      + if id == merge.kept {
        light_from_absences(absences, merge.duplicate, years, last)
      } else {
        0
      }
}
