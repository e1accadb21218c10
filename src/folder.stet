// The folder in which a museum is kept.
import io
import ./museum { Museum }
import ./saved

// Two copies of the program would overwrite each other's changes, so the second is turned away.
pub fn claim_for_this_run(folder: Path) -> io.Lock {
  io.make_folders(folder)
  io.lock("{folder}/", 0s)
}

// Returns none only if no museum has been saved here.
pub fn load(folder: Path) -> Museum? {
  saved.decode(io.read("{folder}/museum.json") catch io.Error { reason: :missing, .. } {
    return none
  })
}

pub fn save(folder: Path, museum: Museum) { io.save("{folder}/museum.json", saved.encode(museum)) }
