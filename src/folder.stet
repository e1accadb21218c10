// The folder in which a museum is kept.
import file_changes
import io
import ./catalog { PieceId }
import ./months { Today }
import ./museum { Museum }
import ./reports
import ./saved

// Two copies of the program would overwrite each other's changes, so the second is turned away.
pub fn claim_for_this_run(folder: Path) -> io.Lock {
  claim if succeeds { io.lock(shared: false) returned _ }

  io.make_folders(folder)
  io.lock("{folder}/", 0s)
}

// What this window knows of museum.json. The lock isn't enough, since an editor ignores it, and it
// stays with a folder that's moved away. The bytes are frozen, as the state is copied for each key.
pub type Seen {
  // What it last read or saved.
  held: Frozen<List<u8>>? = none,
  // What it has tried to save since. A save that fails may still have replaced the file.
  tried: Frozen<List<u8>>? = none,
}

pub fn Seen.new() -> Seen { Seen {} }

// Whether nobody else's work is in a file that has these bytes, or is missing.
fn Seen.may_replace(self, found: List<u8>?) -> Bool {
  bytes = found else return true
  (@held is some(held) and held.value == bytes) or (@tried is some(tried) and tried.value == bytes)
}

pub data ChangedElsewhere {}

pub ChangedElsewhere is Shown {
  fn text(self) -> LogLine { "museum.json was changed outside this window" }
}

// Returns none only if no museum has been saved here.
pub fn load(folder: Path, edit seen: Seen) -> Museum? {
  claim if succeeds and result is none { io.read failed io.Error { reason: :missing, .. } }

  bytes = io.read("{folder}/museum.json") catch io.Error { reason: :missing, .. } { return none }
  museum = saved.decode(bytes)
  seen = Seen { held: Frozen.of(bytes) }
  museum
}

// Whether the file is still as this window read it, or as its last save left it.
pub fn is_intact(folder: Path, seen: Seen) -> Bool {
  found = file_changes.snapshot("{folder}/museum.json")
  seen.tried is none and found.bytes is not none and seen.may_replace(found.bytes)
}

pub fn save(folder: Path, edit seen: Seen, museum: Museum) {
  claim before file_changes.Snapshot.replace_if_unchanged(replaced, _, _) {
    (old seen).may_replace(replaced.bytes)
  }

  claim never uses files except [files.read, file_changes.Snapshot.replace_if_unchanged]

  path: Path = "{folder}/museum.json"
  found = file_changes.snapshot(path)
  if not seen.may_replace(found.bytes) { fail ChangedElsewhere {} }
  if found.bytes is some(bytes) { seen.held = Frozen.of(copy bytes) }

  encoded = Frozen.of(saved.encode(museum).into_bytes())
  seen.tried = encoded
  found.replace_if_unchanged(path, encoded.value)
  seen = Seen { held: encoded }
}

// Whether there's any file that `write_reports` could replace or delete.
pub fn has_reports(folder: Path) -> Bool {
  records: Path = "{folder}/light-records"
  names = io.list_names(records) catch io.Error { reason: :missing | :not_folder, .. } { [] }
  io.exists("{folder}/changeovers.csv") or names.any(name => record_owner(name) is not none)
}

// Brings changeovers.csv and the folder light-records up to date.
pub fn write_reports(folder: Path, seen: Seen, museum: Museum, today: Today) {
  found = file_changes.snapshot("{folder}/museum.json")
  if not seen.may_replace(found.bytes) { fail ChangedElsewhere {} }

  write_report("{folder}/changeovers.csv", reports.changeovers(museum, today))

  records: Path = "{folder}/light-records"
  io.make_folders(records)
  for id, piece in museum.pieces {
    write_report("{records}/{record_name(id)}", reports.light_record(museum, piece, today))
  }

  for name in io.list_names(records) {
    if record_owner(name) is some(id) and not museum.pieces.has(id) {
      io.remove("{records}/{name}")
    }
  }
}

// There can be thousands of reports, and each can be made again, so they aren't synced one by one.
fn write_report(path: Path, text: Str) {
  if io.exists(path) and io.read(path) == text.bytes { return }
  io.save(path, text, durable: false)
}

fn record_name(id: PieceId) -> Text { "piece-{id}.csv" }

// Returns none for any file that this program wouldn't have written.
fn record_owner(name: Str) -> PieceId? {
  id = try PieceId.of(try name.trim_prefix("piece-").trim_suffix(".csv").to_int())
  if record_name(id) == name { id } else { none }
}
