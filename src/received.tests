import ./catalog { Piece }
import ./fixtures { booking, case, day, month, on, piece, small_museum, span }
import ./opening { Schedule, SpecialDays }

fn long() -> Booking { booking(1, 1, "2027-01", "2027-09") }

test "removing a booking erases light only once it has begun" {
  (before, after) = (small_museum([long()]), small_museum())
  expect erased_light(before, after, on("2026-12-31")) is none
  expect erased_light(before, after, on("2027-01-01")) == (PieceId(1), month("2027-01"))
  expect erased_light(after, before, on("2027-12-31")) is none
}

test "backdating a closure or a dimming erases light, but planning one doesn't" {
  before = small_museum([long()])
  var closed = copy before, dimmed = copy before, dimmer = case(1)
  holiday = SpecialDays { first: day("2027-03-20"), last: day("2027-03-21"), hours: 0, reason: "" }
  closed.schedule = Schedule.new(before.schedule.weeks, [holiday])
  expect erased_light(before, closed, on("2027-03-19")) is none
  expect erased_light(before, closed, on("2027-03-20")) is not none

  dimmer.set_lux(month("2027-03"), 49)
  dimmed.put_case(dimmer)
  expect erased_light(before, dimmed, on("2027-02-28")) is none
  expect erased_light(before, dimmed, on("2027-03-01")) is not none
}

test "a hundredth of a lux-hour can't be erased, or moved to another month or piece" {
  var before = small_museum(), after = small_museum()
  least = PastLight { span: span("2026-05", "2026-05"), lux: 1, hours: 0.01, place: "" }
  before.put_piece(Piece { ..piece(1), past: [least, least] })
  after.put_piece(Piece { ..piece(1), past: [least] })
  match each(0..3) {
    0 => {}
    1 => after.put_piece(Piece { ..piece(2), past: [least] })
    else => after.put_piece(Piece {
      ..piece(1),
      past: [least, PastLight { ..least, span: span("2026-06", "2026-06") }],
    })
  }

  expect erased_light(before, after, on("2027-01-08")) == (PieceId(1), month("2026-05"))
}
