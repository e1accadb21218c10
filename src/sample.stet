// A made-up collection for trying the program, with its plan placed around today.
import ./catalog { Case, CaseId, Dimensions, PastLight, Piece, PieceId }
import ./light { Allowance }
import ./months { Span, Today }
import ./museum { Booking, Museum, Refusal }
import ./opening { Schedule }

const fugitive = Allowance { lux_hours: 60_000, years: 3 }
const sensitive = Allowance { lux_hours: 120_000, years: 5 }
const sturdy = Allowance { lux_hours: 300_000, years: 5 }

// The name, community, technique, width, height and allowance of each piece, numbered from 1.
const pieces: List<(Text, Text, Text, Int, Int, Allowance)> = [
  ("Gala huipil", "San Felipe Usila", "Brocade", 88, 110, fugitive),
  ("Red wedding huipil", "San Felipe Usila", "Brocade", 90, 112, sensitive),
  ("Everyday huipil", "San Felipe Usila", "Gauze weave", 84, 102, sensitive),
  ("Silk-flowered huipil", "San Bartolo Yautepec", "Brocade", 80, 95, fugitive),
  ("White gauze huipil", "San Pedro Amuzgos", "Gauze weave", 86, 108, sturdy),
  ("Long Triqui huipil", "San Andrés Chicahuaxtla", "Brocade", 96, 135, sensitive),
  ("Purple posahuanco", "Pinotepa de Don Luis", "Warp stripes", 170, 105, sensitive),
  ("Indigo posahuanco", "Pinotepa de Don Luis", "Warp stripes", 165, 100, sturdy),
  ("Cochineal sarape", "Teotitlán del Valle", "Tapestry", 130, 200, sensitive),
  ("Diamond sarape", "Teotitlán del Valle", "Tapestry", 125, 195, sturdy),
  ("Velvet Tehuana huipil", "Juchitán", "Embroidery", 62, 58, fugitive),
  ("Chain-stitch huipil", "Juchitán", "Embroidery", 60, 55, sensitive),
  ("Pansy blouse", "San Antonino", "Embroidery", 66, 68, sensitive),
  ("Heron servilleta", "San Mateo del Mar", "Brocade", 55, 60, fugitive),
]

// The name, width, height and lux of each case, numbered from 1.
const cases: List<(Text, Int, Int, Int)> = [
  ("Entrance case", 100, 140, 50),
  ("Long wall", 190, 220, 40),
  ("Courtyard niche", 75, 80, 80),
  ("Dim gallery", 110, 125, 30),
]

// The piece, the case, and the first and last month counted from this one.
const bookings: List<(Int, Int, Int, Int)> = [
  (1, 1, -2, 5),
  (6, 1, 6, 10),
  (9, 2, -4, 2),
  (7, 2, 3, 10),
  (12, 3, -1, 2),
  (11, 3, 3, 8),
  (5, 4, -3, 4),
  (4, 4, 8, 13),
]

fn around(today: Today, first: Int, last: Int) -> Span {
  months.span(today.month + first, today.month + last) else fail Refusal.outside_calendar
}

pub fn museum(today: Today) -> Museum {
  var made = Museum.new(Schedule.usual())
  for at, (name, community, technique, width, height, allowance) in pieces {
    size = Dimensions { width, height }
    made.put_piece(Piece { id: PieceId(at + 1), name, community, technique, size, allowance })
  }

  for at, (name, width, height, first_lux) in cases {
    made.put_case(Case { id: CaseId(at + 1), name, size: Dimensions { width, height }, first_lux })
  }

  for (piece, case, first, last) in bookings {
    made.book(Booking {
      piece: PieceId(piece),
      case: CaseId(case),
      span: around(today, first, last),
    })
  }

  for (id, place) in [(3, "Anniversary exhibition"), (7, "Loan to Mexico City")] {
    past = PastLight { span: around(today, -20, -15), lux: 50, hours: 240, place }
    made.put_piece(Piece { ..made.piece(PieceId(id)), past: [past] })
  }

  made
}
