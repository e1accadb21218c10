// A piece's light record, month by month.
import ./catalog { Piece }
import ./exposure
import ./light { Dose, LuxHours }
import ./months { Month }
import ./museum { Museum }

pub table Status | title: Str {
  past           | "past"
  current        | "this month"
  planned        | "planned"
}

// `total` is for the period that ends with the dose's month.
pub data Line { dose: Dose, status: Status, total: LuxHours, is_over: Bool }

pub fn lines(museum: Museum, piece: Piece, this_month: Month) -> List<Line> {
  claim every line in result {
    line.total.units == exposure.all_light(museum, piece, piece.allowance.years, line.dose.month)
      and line.is_over == exposure.is_overexposed(museum, piece, line.dose.month)
  }

  // No light is left out or listed twice, so the lines add up to every period's total.
  claim every years: Int, last: Int {
    light.exact_total(result.map(line => line.dose), years, last)
      == exposure.all_light(museum, piece, years, last)
  }

  doses = exposure.doses(museum, piece)
  doses.sorted_by(dose => dose.month).map(dose => {
    used = light.usage(doses, piece.allowance, dose.month)
    Line {
      dose,
      status: status(dose.month, this_month),
      total: used.total,
      is_over: used.is_over(),
    }
  })
}

fn status(month: Month, this_month: Month) -> Status {
  if month < this_month { :past } else if month == this_month { :current } else { :planned }
}
