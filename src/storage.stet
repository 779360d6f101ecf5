// The files in a circle's folder.
import error
import io
import json
import time { Date }
import ./circle { Circle }
import ./sheet

// Tickets go up by one at each turn, so only a damaged file has one that's near overflowing.
const max_saved_ticket = 1 << 53

fn requests_path(folder: Path) -> Path { "{folder}/requests.json" }
pub fn sheet_path(folder: Path) -> Path { "{folder}/take-home-sheet.txt" }

// Keeps other copies of the program out until the lock is dropped, since each would save over the
// other's changes.
pub fn open(folder: Path) -> io.Lock {
  io.make_private_folders(folder)
  io.lock("{folder}/", 0s) catch io.Error { reason: :busy, .. } {
    fail error.other("this circle is already open in another window")
  }
}

// Returns none if nothing has been saved here.
pub fn load(folder: Path) -> Circle? {
  saved = io.read(requests_path(folder)) catch io.Error { reason: :missing, .. } { return none }
  loaded = json.decode_saved<Circle>(saved) catch e {
    fail error.other("requests.json is damaged, and has been left as it is: {e}")
  }

  if loaded.requests.any(held => held.standing.ticket > max_saved_ticket) {
    fail error.other("requests.json is damaged, and has been left as it is: a ticket is too large")
  }

  loaded
}

pub fn save(folder: Path, requests: Circle) {
  io.save_private(requests_path(folder), json.pretty(json.encode(requests)) + "\n")
}

// What's saved reads back the same.
claim every requests: Circle { json.try_decode<Circle>(json.encode(requests)) == requests }

pub fn save_sheet(folder: Path, requests: Circle, today: Date) {
  claim before io.save_private(_, page) { page == sheet.text(requests, today).bytes }

  io.save_private(sheet_path(folder), sheet.text(requests, today))
}

// A sheet that was saved earlier could be printed after a permission has ended, so this brings it
// up to date. The old one is removed first, so that it's gone even if the disk is full.
pub fn refresh_sheet(folder: Path, requests: Circle, today: Date) {
  earlier = io.read(sheet_path(folder)) catch io.Error { reason: :missing, .. } { return }
  if earlier == sheet.text(requests, today).bytes { return }

  io.remove(sheet_path(folder))
  save_sheet(folder, requests, today)
}
