// Whether a loan, which is any absence with light, keeps its piece within its allowance.
import ./away { Absence }
import ./exposure { absence_lights, is_overexposed }
import ./light
import ./months { Month }
import ./museum { Museum }
import ./resting { Today }

// The absence has its piece in the light and over its allowance in this month, which isn't yet
// past.
spec fn is_harmful(museum: Museum, absence: Absence, month: Int, today: Today) -> Bool {
  today.month <= month
    and absence_lights(absence, month)
    and museum.pieces.get(absence.piece) is some(piece)
    and is_overexposed(museum, piece, month)
}

// `due` is the absence's first harmful month, or none if it has none.
pub spec fn is_due(museum: Museum, absence: Absence, due: Month?, today: Today) -> Bool {
  (if due is some(first) { is_harmful(museum, absence, first, today) } else { true })
    and every month in 0..(due else months.count) { not is_harmful(museum, absence, month, today) }
}

fn mark(museum: Museum, absence: Absence, today: Today) -> Month? {
  claim is_due(museum, absence, result, today)

  if absence.is_dark() { return none }
  coming = try months.span(max(absence.first, today.month), absence.span().last)
  piece = museum.piece(absence.piece)
  light.first_month_over(exposure.doses(museum, piece), piece.allowance, coming)
}

// The piece of this absence is over its allowance by the end of the month `due`.
pub data LoanMark { absence: Absence, due: Month }

// Each mark is at its absence's first harmful month, and an absence with no mark has no such month.
pub spec fn are_all_marks(museum: Museum, found: [LoanMark], today: Today) -> Bool {
  found.all(
    each => museum.absences.has(each.absence) and is_due(museum, each.absence, each.due, today)
  )
    and every absence in museum.absences {
      is_due(museum, absence, none, today) or found.any(each => each.absence == absence)
    }
}

// The soonest comes first.
pub fn marks(museum: Museum, today: Today) -> List<LoanMark> {
  claim are_all_marks(museum, result, today)
  claim every i in 1..result.size { result[i - 1].due <= result[i].due }

  found = museum.absences.filter_map(absence => LoanMark {
    absence,
    due: try mark(museum, absence, today),
  })

  found.sorted_by(each => (each.due, each.absence.piece))
}
