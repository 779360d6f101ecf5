// The files in a circle's folder.
import error
import io
import json
import ./circle { Circle }

// Tickets go up by one at each turn, so only a damaged file has one that's near overflowing.
const max_saved_ticket = 1 << 53

fn requests_path(folder: Path) -> Path { "{folder}/requests.json" }

// Keeps other copies of the program out until the lock is dropped, since each would save over the
// other's changes.
pub fn open(folder: Path) -> io.Lock {
  io.make_private_folders(folder)
  io.lock("{folder}/", 0s) catch io.Error { reason: :busy, .. } {
    fail error.other("this circle is already open in another window")
  }
}

// Returns none if nothing has been saved here.
pub fn load(folder: Path) -> Circle? {
  saved = io.read(requests_path(folder)) catch io.Error { reason: :missing, .. } { return none }
  loaded = json.decode_saved<Circle>(saved) catch e {
    fail error.other("requests.json is damaged, and has been left as it is: {e}")
  }

  if loaded.requests.any(held => held.standing.ticket > max_saved_ticket) {
    fail error.other("requests.json is damaged, and has been left as it is: a ticket is too large")
  }

  loaded
}

pub fn save(folder: Path, requests: Circle) {
  io.save_private(requests_path(folder), json.pretty(json.encode(requests)) + "\n")
}

// What's saved reads back the same.
claim every requests: Circle { json.try_decode<Circle>(json.encode(requests)) == requests }
