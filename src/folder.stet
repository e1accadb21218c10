// The folder in which a museum is kept, and the rule for saving there: nothing is written while
// museum.json holds somebody else's work.
import file_changes { Snapshot }
import io
import ./catalog { PieceId }
import ./months { Today }
import ./museum { Museum }
import ./reports
import ./saved

// Two copies of the program would overwrite each other's changes, so the second is turned away.
pub fn claim_for_this_run(folder: Path) -> io.Lock {
  claim if succeeds { io.lock(shared: false) returned _ }

  io.make_folders(folder)
  io.lock("{folder}/", 0s)
}

// What this window knows of museum.json. The lock isn't enough, since an editor ignores it, and it
// stays with a folder that's moved away. The bytes are frozen, as the state is copied for each key.
pub type Seen {
  // What it last read or saved.
  held: Frozen<List<u8>>? = none,
  // What it has tried to save since. A save that fails may still have replaced the file.
  tried: Frozen<List<u8>>? = none,
  // How many changes the window had made by its last save that succeeded.
  revision: Int = 0,
}

pub fn Seen.new() -> Seen { Seen {} }

// Whether nobody else's work is in a file that has these bytes, or is missing.
fn Seen.may_replace(self, found: List<u8>?) -> Bool {
  bytes = found else return true
  (@held is some(held) and held.value == bytes) or (@tried is some(tried) and tried.value == bytes)
}

// Whether a file that may be replaced already has this revision. After a failed save, it may have
// either of two.
fn Seen.is_up_to_date(self, found: List<u8>?, revision: Int) -> Bool {
  found is not none and @tried is none and @revision == revision
}

pub data ChangedElsewhere {}

pub ChangedElsewhere is Shown {
  fn text(self) -> LogLine { "museum.json was changed outside this window" }
}

fn museum_file(folder: Path) -> Path { "{folder}/museum.json" }

// Returns none only if no museum has been saved here.
pub fn load(folder: Path, edit seen: Seen) -> Museum? {
  claim if succeeds and result is none { io.read failed io.Error { reason: :missing, .. } }

  bytes = io.read(museum_file(folder)) catch io.Error { reason: :missing, .. } { return none }
  museum = saved.decode(bytes)
  seen = Seen { held: Frozen.of(bytes) }
  museum
}

// Returns museum.json as it is now, or fails if it has somebody else's work.
fn check_unchanged(folder: Path, seen: Seen) -> Snapshot {
  claim if succeeds { seen.may_replace(result.bytes) }

  found = file_changes.snapshot(museum_file(folder))
  if not seen.may_replace(found.bytes) { fail ChangedElsewhere {} }
  found
}

// Saves the museum, unless the file has it already. `revision` counts the changes that the window
// has made to it. A file that was changed elsewhere is a failure even if there's nothing to save.
pub fn save(folder: Path, edit seen: Seen, museum: Museum, revision: Int) {
  claim before Snapshot.replace_if_unchanged(replaced, _, _) {
    (old seen).may_replace(replaced.bytes)
  }

  // A change only counts as saved once a save has succeeded.
  claim seen.revision == (old seen).revision or Snapshot.replace_if_unchanged returned _
  claim never uses files except [files.read, Snapshot.replace_if_unchanged]

  found = check_unchanged(folder, seen)
  if seen.is_up_to_date(found.bytes, revision) { return }

  // The file may hold what an earlier save tried, which is about to be forgotten. If this save
  // fails too, those bytes must still count as the window's own.
  if found.bytes is some(bytes) { seen.held = Frozen.of(copy bytes) }

  encoded = Frozen.of(saved.encode(museum).into_bytes())
  seen.tried = encoded
  found.replace_if_unchanged(museum_file(folder), encoded.value)
  seen = Seen { held: encoded, revision }
}

// Whether there's any file that `write_reports` could replace or delete.
pub fn has_reports(folder: Path) -> Bool {
  records: Path = "{folder}/light-records"
  names = io.list_names(records) catch io.Error { reason: :missing | :not_folder, .. } { [] }
  io.exists("{folder}/changeovers.csv") or names.any(name => record_owner(name) is not none)
}

// Brings changeovers.csv and the folder light-records up to date.
pub fn write_reports(folder: Path, seen: Seen, museum: Museum, today: Today) {
  _ = check_unchanged(folder, seen)
  write_report("{folder}/changeovers.csv", reports.changeovers(museum, today))

  records: Path = "{folder}/light-records"
  io.make_folders(records)
  for id, piece in museum.pieces {
    write_report("{records}/{record_name(id)}", reports.light_record(museum, piece, today))
  }

  for name in io.list_names(records) {
    if record_owner(name) is some(id) and not museum.pieces.has(id) {
      io.remove("{records}/{name}")
    }
  }
}

// There can be thousands of reports, and each can be made again, so they aren't synced one by one.
fn write_report(path: Path, text: Str) {
  if io.exists(path) and io.read(path) == text.bytes { return }
  io.save(path, text, durable: false)
}

fn record_name(id: PieceId) -> Text { "piece-{id}.csv" }

// Returns none for any file that this program wouldn't have written.
fn record_owner(name: Str) -> PieceId? {
  id = try PieceId.of(try name.trim_prefix("piece-").trim_suffix(".csv").to_int())
  if record_name(id) == name { id } else { none }
}
