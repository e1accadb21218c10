// The pieces and the cases, each by itself.
import json { Json }
import time
import unicode
import ./light { Allowance, Lux }
import ./months { Month, Span }
import ./opening { MonthHours }

pub type PieceId = distinct Int where 1 <= it
pub type CaseId = distinct Int where 1 <= it
pub type Name = Text where it.size > 0, "can't be blank"
pub type Centimeters = Int where it >= 1

pub data Dimensions { width: Centimeters, height: Centimeters }

pub fn Dimensions.name(self) -> Text { "{@width}×{@height} cm" }

// Light from outside the lanes, such as an old exhibition or a loan. Each month had these hours.
pub data PastLight { span: Span, lux: Lux, hours: MonthHours, place: Text }

pub data Piece {
  id: PieceId,
  name: Name,
  community: Text,
  technique: Text,
  size: Dimensions,
  allowance: Allowance,
  past: List<PastLight> = [],
}

pub data LuxChange { from: Month, lux: Lux }

pub data WrittenLuxChange is Json { from: time.YearMonth, lux: Lux }

pub LuxChange is StandIn {
  rejection = "must be within the years 1900 to 2199"

  fn stand_in(self) -> WrittenLuxChange {
    WrittenLuxChange { from: months.to_calendar(@from), lux: @lux }
  }

  fn from_stand_in(take written: WrittenLuxChange) -> LuxChange? {
    LuxChange { from: try months.from_calendar(written.from), lux: written.lux }
  }
}

pub data Case {
  id: CaseId,
  name: Name,
  size: Dimensions,
  // The brightness before any change. Changes are dated so that they don't rewrite the past.
  first_lux: Lux,
  changes: List<LuxChange> = [],
}

// A garment hangs upright, so it's never turned to fit.
pub fn fits(piece: Dimensions, case: Dimensions) -> Bool {
  piece.width <= case.width and piece.height <= case.height
}

// Whether the change at this position is the latest one by this month. A file that was edited by
// hand may list them in any order, and if it has two for one month, the one that's listed later
// counts.
pub spec fn is_in_force(changes: [LuxChange], at: Int, month: Int) -> Bool {
  0 <= at < changes.size and changes[at].from <= month and every other, change in changes {
    change.from > month or (change.from, other) <= (changes[at].from, at)
  }
}

pub fn Case.lux_in(self, month: Month) -> Lux {
  claim if @changes.all(change => change.from > month) {
    result == @first_lux
  } else {
    any at, change in @changes { is_in_force(@changes, at, month) and result == change.lux }
  }

  var lux: Lux = @first_lux, since = -1
  spec var latest = -1
  for at, change in @changes {
    invariant if latest < 0 {
      since == -1 and lux == @first_lux and @changes[..at].all(each => each.from > month)
    } else {
      is_in_force(@changes[..at], latest, month)
        and since == @changes[latest].from
        and lux == @changes[latest].lux
    }

    if since <= change.from <= month {
      (lux, since) = (change.lux, change.from)
      spec latest = at
    }
  }

  lux
}

// Sets the brightness from this month until the next change. With no month, it corrects the
// brightness that the case began with.
pub fn Case.set_lux(edit self, from: Month?, lux: Lux) {
  // The entry is kept, and replaces only what was entered for the same month.
  claim if from is some(entered) {
    @first_lux == old @first_lux and every change: LuxChange {
      @changes.has(change)
        == if change.from == entered { change.lux == lux } else { (old @changes).has(change) }
    }
  } else {
    @first_lux == lux and @changes == old @changes
  }

  month = from else {
    @first_lux = lux
    return
  }

  @remove_lux(month)
  @changes.push(LuxChange { from: month, lux })
  @changes.sort_by(change => change.from)
}

pub fn Case.remove_lux(edit self, from: Month) {
  claim every change: LuxChange {
    @changes.has(change) == (change.from != from and (old @changes).has(change))
  }

  @changes.retain(change => change.from != from)
}

// The months for which a brightness was entered, in order and once each.
pub fn Case.months_of_changes(self) -> List<Month> {
  Set.of(@changes.map(change => change.from)).keys().sorted()
}

// Ignores case, accents and spacing, so that Teotitlán and "teotitlan " are one community.
// Keyboards also differ in how they type the apostrophe, or saltillo, of a name such as Me'phaa.
pub fn plain_spelling(name: Str) -> Text {
  var plain = ""
  for char in unicode.nfd(unicode.name_key(name)).chars {
    match char {
      '\u{300}'..='\u{36f}' => {}
      '’' | '‘' | 'ʼ' | 'ꞌ' => plain.add("'")
      else => plain.push_char(char)
    }
  }

  unicode.words(plain).join(" ")
}

// Two pieces of unknown origin aren't known to have anything in common.
pub fn is_same_tradition(one: Str, other: Str) -> Bool {
  spelling = plain_spelling(one)
  not spelling.is_empty() and spelling == plain_spelling(other)
}
