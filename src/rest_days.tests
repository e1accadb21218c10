// Which days count for whom, in a month when a piece is rested.
import ./catalog { Piece, PieceId }
import ./driver { Driver, clear, down, start_sample, up }
import ./exposure
import ./fixtures { month, on }
import ./light { LuxHours }
import ./opening { Hours }

// The hours and the lux-hours of each of a piece's stays in January.
fn Driver.january(self, id: Int) -> List<(Hours, LuxHours)> {
  exposure.doses(@app.museum, @app.museum.piece(PieceId(id)))
    .filter(dose => dose.month == month("2027-01"))
    .map(dose => (dose.hours, dose.lux_hours()))
}

// The White gauze huipil (5) is rested from the Dim gallery, and the Everyday huipil (3) goes up.
fn after_a_stand_in() -> Driver {
  var user = start_sample()
  expect user.press(down.repeat(3) + "s\r").contains("Everyday huipil stands in")
  user
}

test "a stand-in counts from the day after the rest" {
  user = after_a_stand_in()
  expect user.january(5) == [(64, 1920)] and user.january(3) == [(152, 4560)]
}

test "a stand-in that's rested in its turn has just the days in between" {
  var user = after_a_stand_in()
  (date, hours, lux_hours) = each(("2027-01-20", 72, 2160), ("2027-01-09", 0, 0))
  user.app.set_today(on(date))
  _ = user.press("se")
  expect user.app.pending is none and user.january(5) == [(64, 1920)]
  expect user.january(3) == [(Hours.units(hours * 100), LuxHours.units(lux_hours * 100))]
}

test "a piece that's rested and queued elsewhere isn't in both cases at once" {
  var user = start_sample()
  _ = user.press("{down}{down}se{down}se\rchain\r")
  expect user.january(12) == [(64, 5120), (152, 4560)]
  expect user.total(12, "2027-01") == 26_960
}
