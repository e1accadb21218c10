// The folder in which a museum is kept.
import io
import ./catalog { PieceId }
import ./museum { Museum }
import ./reports
import ./resting { Today }
import ./saved

// Two copies of the program would overwrite each other's changes, so the second is turned away.
pub fn claim_for_this_run(folder: Path) -> io.Lock {
  claim if succeeds { io.lock(shared: false) returned _ }

  io.make_folders(folder)
  io.lock("{folder}/", 0s)
}

// Returns none only if no museum has been saved here.
pub fn load(folder: Path) -> Museum? {
  claim if succeeds and result is none { io.read failed io.Error { reason: :missing, .. } }

  saved.decode(io.read("{folder}/museum.json") catch io.Error { reason: :missing, .. } {
    return none
  })
}

pub fn save(folder: Path, museum: Museum) { io.save("{folder}/museum.json", saved.encode(museum)) }

// Whether there's any file that `write_reports` could replace or delete.
pub fn has_reports(folder: Path) -> Bool {
  records: Path = "{folder}/light-records"
  names = io.list_names(records) catch io.Error { reason: :missing | :not_folder, .. } { [] }
  io.exists("{folder}/changeovers.csv") or names.any(name => record_owner(name) is not none)
}

// Brings changeovers.csv and the folder light-records up to date.
pub fn write_reports(folder: Path, museum: Museum, today: Today) {
  write_report("{folder}/changeovers.csv", reports.changeovers(museum, today))

  records: Path = "{folder}/light-records"
  io.make_folders(records)
  for id, piece in museum.pieces {
    write_report("{records}/{record_name(id)}", reports.light_record(museum, piece, today))
  }

  for name in io.list_names(records) {
    if record_owner(name) is some(id) and not museum.pieces.has(id) {
      io.remove("{records}/{name}")
    }
  }
}

// There can be thousands of reports, and each can be made again, so they aren't synced one by one.
fn write_report(path: Path, text: Str) {
  if io.exists(path) and io.read(path) == text.bytes { return }
  io.save(path, text, durable: false)
}

fn record_name(id: PieceId) -> Text { "piece-{id}.csv" }

// Returns none for any file that this program wouldn't have written.
fn record_owner(name: Str) -> PieceId? {
  id = try PieceId.of(try name.trim_prefix("piece-").trim_suffix(".csv").to_int())
  if record_name(id) == name { id } else { none }
}
