// The state of the interface. There are no ports here, so the caller says what day it is.
import ./away { Absence }
import ./catalog { CaseId, PieceId }
import ./catalog_view { PieceList }
import ./dialogs { Dialog }
import ./marks { Marks, are_all_marks, is_due }
import ./messages
import ./months { Month, Span, Today }
import ./museum { Booking, Museum, Refusal }
import ./opening { Schedule, SpecialDays, Weeks }
import ./received

pub data Notice { text: Text = "", is_warning: Bool = false }

// A changed museum, what to tell the curator about it, and where the cursor goes: to a month in
// the lanes, or to an absence in their list. If it has a question, no other is asked.
pub data Change {
  museum: Museum,
  done: Text,
  month: Month? = none,
  absence: Absence? = none,
  question: Question? = none,
}

pub fn Change.of_hours(museum: Museum, weeks: Weeks, special_days: [SpecialDays]) -> Change {
  var changed = museum
  changed.schedule = Schedule.new(weeks, special_days)
  Change { museum: changed, done: "The opening hours are changed." }
}

pub type Question =
  // The change would erase light that this piece had in this month.
  | erase(piece: PieceId, month: Month)
  | remove_past(piece: PieceId, span: Span)
  | merge(duplicate: PieceId, kept: PieceId)

// A change that waits for a yes.
pub data Pending { change: Frozen<Change>, question: Question }

pub table Screen | key: Char | title: Str {
  lanes          | '1'       | "Lanes"
  pieces         | '2'       | "Pieces"
  cases          | '3'       | "Cases"
  hours          | '4'       | "Hours"
  calendar       | '5'       | "Calendar"
  away           | '6'       | "Away"
}

// Each step holds a whole museum, so the oldest are let go.
const max_undo_steps = 100

pub type App {
  // It's frozen because the state is copied for every key.
  pub readonly museum: Frozen<Museum>,
  pub readonly today: Today,
  pub readonly marks: Marks,
  // Counts the changes to the museum.
  pub readonly revision: Int = 0,
  // Why the last change isn't on the disk.
  pub save_problem: Text? = none,
  pub readonly pending: Pending? = none,
  history: List<Frozen<Museum>> = [],
  // The cursor: a case's position in the museum's list, and a month.
  pub lane: Size = 0,
  pub month: Month,
  pub screen: Screen = :lanes,
  pub piece_list: PieceList = PieceList.new(),
  pub hours_row: Size = 0,
  pub calendar_row: Size = 0,
  pub away_row: Size = 0,
  pub dialogs: List<Dialog> = [],
  pub notice: Notice = Notice {},
}
  // The marks are never out of date.
  claim are_all_marks(@museum, @marks, @today)
  // Received light is only erased by a yes or an undo. The two helpers count as part of their
  // callers.
  claim every method except [answer_pending, undo, apply, set_museum] {
    received.keeps_light(old @museum, @museum, @today)
  }

pub fn App.new(take museum: Museum, today: Today) -> App {
  marks = Marks.of(museum, today)
  App { museum: Frozen.of(museum), today, marks, month: today.month }
}

// Every change to the museum comes through here. Returns false if it's refused.
pub fn App.attempt<E>(edit self, make: fn(Museum) -> Change fails Refusal | E) -> Bool {
  change = make(@museum) catch Refusal(refusal) {
    @warn("Not possible: {messages.explain(@museum, refusal)}")
    return false
  }

  if change.question is some(question) {
    @pending = Pending { change: Frozen.of(change), question }
  } else if received.erased_light(@museum, change.museum, @today) is some((piece, month)) {
    @pending = Pending { change: Frozen.of(change), question: :erase(piece, month) }
  } else {
    @apply(change)
  }

  true
}

pub fn App.answer_pending(edit self, is_yes: Bool) {
  claim is_yes or identical(@museum, old @museum)

  pending = @pending.take() else return
  if is_yes { @apply(pending.change.into_owned()) } else { @tell("Nothing was changed.") }
}

fn App.apply(edit self, take change: Change) {
  if @history.size == max_undo_steps { @history.remove(0) }
  @history.push(@museum)
  @set_museum(Frozen.of(take change.museum))
  @tell(change.done)
  if change.month is some(month) { @month = month }
  if change.absence is some(absence) {
    order = away.list_order(@museum.absences, @today.month)
    @away_row = order.find_where(at => @museum.absences[at] == absence)
      else panic("a change's absence is in its museum")
  }
}

pub fn App.undo(edit self) {
  @set_museum(@history.pop() else return @tell("There's nothing to undo."))
  @tell("Undone.")
}

fn App.set_museum(edit self, take museum: Frozen<Museum>) {
  @museum = museum
  @revision += 1
  @marks = Marks.of(@museum, @today)
  @move_cursor(0, 0)  // Its case may be gone.
}

// The program may be left open past midnight.
pub fn App.set_today(edit self, today: Today) {
  if today == @today { return }
  @today = today
  @marks = Marks.of(@museum, @today)
}

pub fn App.due(self, booking: Booking) -> Month? {
  claim if @museum.bookings.has(booking) { is_due(@museum, :booked(booking), result, @today) }

  @marks.bookings.first_where(mark => mark.booking == booking)?.due
}

pub fn App.loan_due(self, absence: Absence) -> Month? {
  claim if @museum.absences.has(absence) { is_due(@museum, :away(absence), result, @today) }

  @marks.loans.first_where(mark => mark.absence == absence)?.due
}

pub fn App.selected_case(self) -> CaseId? { @museum.cases.keys().get(@lane) }

pub fn App.selected_booking(self) -> Booking? { @museum.booking_at(try @selected_case(), @month) }

pub fn App.tell(edit self, text: Str) { @notice = Notice { text } }

pub fn App.warn(edit self, text: Str) { @notice = Notice { text, is_warning: true } }

// For a dialog that shows the notice itself, since it may cover the status line.
pub fn App.take_notice(edit self) -> Text { replace(edit @notice, Notice {}).text }

// The cursor stops at the edges of the plan.
pub fn App.move_cursor(edit self, lanes: Int, distance: Int) {
  @lane = (@lane + lanes).clamp(0, max(@museum.cases.size - 1, 0))
  @month = (@month + distance).clamp(0, months.count - 1)
}

pub fn App.go_to_next_mark(edit self) {
  here =
    @marks.bookings.find_where(mark => mark.due == @month and mark.booking.case == @selected_case())
  next = if here is some(at) { (at + 1) % @marks.bookings.size } else { 0 }
  mark = @marks.bookings.get(next) else return @tell("No piece has to come down early.")
  @lane = @museum.cases.keys().find(mark.booking.case) else panic("a booking's case exists")
  @month = mark.due
}
