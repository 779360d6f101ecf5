// The files in a circle's folder.
import error
import file_changes
import io
import json
import time { Date }
import ./circle { Circle }
import ./sheet

// Tickets go up by one at each turn, so only a damaged file has one that's near overflowing.
const max_saved_ticket = 1 << 53

// How long opening a circle waits for a --sheet that's under way.
const time_to_print = 2s

// Without the slash, locking a missing folder would make a file in its place.
pub fn lock_path(folder: Path) -> Path { "{folder}/" }
fn requests_path(folder: Path) -> Path { "{folder}/requests.json" }
pub fn sheet_path(folder: Path) -> Path { "{folder}/take-home-sheet.txt" }

// Keeps other copies of the program out until the lock is dropped, since each would save over the
// other's changes.
pub fn open(folder: Path) -> io.Lock {
  claim never uses files except [io.make_private_folders, io.lock]

  io.make_private_folders(folder)

  // A shared lock is kept out by an open circle, but not by a --sheet, which is worth waiting for.
  trial = io.lock(lock_path(folder), 0s, shared: true) catch io.Error { reason: :busy, .. } {
    fail error.other("this circle is already open in another window")
  }

  _ = take trial
  io.lock(lock_path(folder), time_to_print) catch io.Error { reason: :busy, .. } {
    fail error.other("this circle is already open, or --sheet is still printing it")
  }
}

// Keeps the circle closed until the lock is dropped, but lets other readers in. Returns none if
// there's no such folder.
pub fn keep_closed(folder: Path) -> io.Lock? {
  claim never uses files except [io.lock]

  io.lock(lock_path(folder), 0s, shared: true) catch e {
    match e.reason {
      :missing => return none
      :busy =>
        fail error.other("this circle is open in another window: press t there, or quit first")
      else => fail e
    }
  }
}

// A crash during a save leaves a hidden draft, whose words would outlast their permission.
pub fn remove_drafts(folder: Path) {
  claim never uses files except [file_changes.remove_temps]

  _ = file_changes.remove_temps(folder)
}

// What this program last read from requests.json, or wrote there. The lock doesn't keep out a
// restore or a sync, so anything else in the file is taken to be someone else's work.
pub type LastSeen {
  contents: Frozen<List<u8>>? = none,
  // A save that failed may have landed all the same.
  attempt: Frozen<List<u8>>? = none,
}

pub fn LastSeen.new() -> LastSeen { LastSeen {} }

fn LastSeen.matches(self, found: [u8]) -> Bool {
  (@contents is some(known) and known.value == found)
    or (@attempt is some(tried) and tried.value == found)
}

pub data ChangedElsewhere {}

pub ChangedElsewhere is Shown {
  fn text(self) -> LogLine { "the circle was changed elsewhere" }
}

// Fails unless the folder has the requests that were last seen there, or has none.
pub fn check_unchanged(folder: Path, edit seen: LastSeen) {
  claim before io.read(path, _) { path == requests_path(folder) }
  claim succeeds
    == (io.read failed io.Error { reason: :missing | :not_folder | :is_folder, .. }
      or any io.read(_, _) returned found { (old seen).matches(found) })

  // It never comes to accept contents that it didn't before.
  claim every other: List<u8> {
    if seen.matches(other) { (old seen).matches(other) }
  }

  claim never uses files except [files.read]

  found = io.read(requests_path(folder)) catch e {
    if e.reason is :missing | :not_folder | :is_folder { return }
    fail e
  }

  if not seen.matches(found) { fail ChangedElsewhere {} }
  seen = LastSeen { contents: Frozen.of(found) }
}

pub data Loaded { circle: Circle, seen: LastSeen }

// Returns none if nothing has been saved here.
pub fn load(folder: Path) -> Loaded? {
  claim if succeeds and result is some(loaded) {
    any io.read(path, _) returned saved {
      path == requests_path(folder)
        and decode(saved) returns found
        and found == loaded.circle
        and every other: List<u8> { loaded.seen.matches(other) == (other == saved) }
    }
  }

  // A file that can't be read is never taken for an empty circle, which would be saved over it.
  claim if succeeds and result is none { io.read failed io.Error { reason: :missing, .. } }
  claim never uses files except [files.read]

  saved = io.read(requests_path(folder)) catch io.Error { reason: :missing, .. } { return none }
  Loaded { circle: decode(saved), seen: LastSeen { contents: Frozen.of(saved) } }
}

fn has_huge_ticket(circle: Circle) -> Bool {
  circle.requests.any(held => held.standing.ticket > max_saved_ticket)
}

fn decode(saved: [u8]) -> Circle {
  loaded = json.decode_saved<Circle>(saved) catch e {
    fail error.other("requests.json is damaged, and has been left as it is: {e}")
  }

  if has_huge_ticket(loaded) {
    fail error.other("requests.json is damaged, and has been left as it is: a ticket is too large")
  }

  loaded
}

fn encode(circle: Circle) -> Text {
  // What's saved is accepted when it's loaded, and reads back the same.
  claim if succeeds { decode(result) == circle }
  claim succeeds == every held in circle.requests { held.standing.ticket <= 1 << 53 }

  if has_huge_ticket(circle) { fail error.other("a ticket in requests.json is too large") }
  json.pretty(json.encode(circle)) + "\n"
}

pub fn save(folder: Path, circle: Circle, edit seen: LastSeen) {
  claim before io.save_private { check_unchanged(folder, _) returned _ }
  claim before check_unchanged(_, against) { against == old seen }
  claim before io.save_private(path, saved) {
    path == requests_path(folder)
      and any encode(given) returned text { given == circle and text.bytes == saved }
  }

  // From then on it accepts just what it wrote, or after a failure, what was there before too.
  claim every other: List<u8> {
    if succeeds { seen.matches(other) == (encode(circle).bytes == other) }
  }

  claim every other: List<u8> {
    if seen.matches(other) { (old seen).matches(other) or encode(circle).bytes == other }
  }

  claim if succeeds { io.save_private returned _ }
  claim never uses files except [files.read, io.save_private]

  // This comes first, to leave as little time as possible between the check and the save.
  contents = Frozen.of(encode(circle).into_bytes())
  check_unchanged(folder, edit seen)
  seen.attempt = contents
  io.save_private(requests_path(folder), contents.value)
  seen = LastSeen { contents }
}

// It's also true if the disk can't say.
pub fn may_have_moved(folder: Path) -> Bool {
  claim not result
    == any io.stat(path) returned some(found) { path == folder and found.kind is :folder }

  (io.stat(folder)?.kind != :folder) catch _ { true }
}

// It's also true if the disk can't say.
pub fn may_have_sheet(folder: Path) -> Bool {
  io.exists(sheet_path(folder)) catch _ { true }
}

pub fn save_sheet(folder: Path, circle: Circle, today: Date) {
  claim before io.save_private(_, page) { page == sheet.text(circle, today).bytes }
  claim before io.save_private(path, _) { path == sheet_path(folder) }
  claim if succeeds { io.save_private returned _ }
  claim never uses files except [io.save_private]

  io.save_private(sheet_path(folder), sheet.text(circle, today))
}

// A sheet that was saved earlier could be printed after a permission has ended, so this brings it
// up to date. The old one is removed first, so that it's gone even if the disk is full.
pub fn refresh_sheet(folder: Path, circle: Circle, today: Date) {
  claim before io.read(path, _) { path == sheet_path(folder) }
  claim before io.remove(path, _) { path == sheet_path(folder) }
  claim before save_sheet(into, given, day) { into == folder and given == circle and day == today }

  claim never uses files except [files.read, io.sync_parent, io.remove, save_sheet]

  // It leaves the file alone only if it's missing or already right.
  claim io.remove called
    or io.read failed io.Error { reason: :missing, .. }
    or any io.read(path, _) returned page {
      path == sheet_path(folder) and page == sheet.text(circle, today).bytes
    }

  claim if succeeds { io.remove never failed }
  claim if succeeds {
    after io.remove(_, _) returned _ { save_sheet returned _ }
  }

  is_current = (io.read(sheet_path(folder)) == sheet.text(circle, today).bytes) catch e {
    // If an earlier removal failed to sync, a power cut could still bring the old sheet back.
    if e.reason is :missing { return io.sync_parent(sheet_path(folder)) }
    false
  }

  if is_current { return }

  io.remove(sheet_path(folder))
  save_sheet(folder, circle, today)
}

// No sheet is found in a folder that has been moved, though it may still have one.
pub type Removal = removed | not_found

pub fn remove_sheet(folder: Path) -> Removal {
  claim before file_changes.remove_file(path, _) { path == sheet_path(folder) }
  claim never uses files except [files.read, file_changes.remove_file, io.sync_parent]

  // It fails just if the file may still be there.
  claim succeeds
    == (file_changes.remove_file returned _
      or file_changes.remove_file failed io.Error { reason: :missing | :not_folder, .. }
      or io.exists(sheet_path(folder)) returned false)
  claim if succeeds {
    (result is :removed)
      == (file_changes.remove_file never failed io.Error { reason: :missing | :not_folder, .. })
  }

  var was_found = true
  file_changes.remove_file(sheet_path(folder), durable: false) catch e {
    was_found = e.reason is not :missing | :not_folder

    // On a read-only disk, it can fail even with nothing there to remove.
    if was_found and io.exists(sheet_path(folder)) { fail e }
  }

  // The sheet is gone even if this fails. Only a power cut could then bring it back.
  io.sync_parent(sheet_path(folder)) catch _ {}
  if was_found { :removed } else { :not_found }
}
