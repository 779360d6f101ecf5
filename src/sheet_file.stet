// What this window knows about take-home-sheet.txt, and what it can do to that file.
import time { Date }
import ./circle { Circle }
import ./storage

// `checked` is the day on which the folder was found to have the right sheet for the requests as
// they are now, or no sheet. It's none until then.
type Status =
  | absent(checked: Date?)  // This window has no sheet, though another may have saved one.
  | kept(checked: Date?)  // It has saved one, or taken over one that it found.
  | ready(checked: Date, path: Text)  // The leader asked for one, and nothing has changed since.

pub type SheetFile {
  status: Status = :absent(none),
  // Whether the leader has asked for a sheet that hasn't been saved yet.
  pub readonly is_wanted: Bool = false,
}
  claim not (@is_wanted and @status is :ready(_, _))

pub fn SheetFile.new() -> SheetFile { SheetFile {} }

// Whether it's this window's job to remove the file.
pub fn SheetFile.is_own(self) -> Bool { @status is not :absent(_) }

pub fn SheetFile.checked_on(self) -> Date? {
  match @status {
    :absent(checked) | :kept(checked) => checked
    :ready(checked, _) => checked
  }
}

// Returns none unless the sheet is ready to print.
pub fn SheetFile.ready_path(self) -> Text? {
  if @status is :ready(_, path) { path } else { none }
}

// The view asks for the file, and the next save writes it.
pub fn SheetFile.ask(edit self) {
  @set_checked(@checked_on())
  @is_wanted = true
}

// Call this when the requests change.
pub fn SheetFile.mark_unchecked(edit self) { @set_checked(none) }

// A sheet that was ready to print no longer is.
fn SheetFile.set_checked(edit self, checked: Date?) {
  @status = if @is_own() { :kept(checked) } else { :absent(checked) }
}

fn SheetFile.take_over_any(edit self, folder: Path) {
  if @is_own() or storage.may_have_sheet(folder) { @status = :kept(@checked_on()) }
}

// Brings any sheet in the folder up to date, even one that a crash left.
pub fn SheetFile.refresh(edit self, folder: Path, circle: Circle, today: Date) {
  @take_over_any(folder)
  storage.refresh_sheet(folder, circle, today)
  @set_checked(today)
}

// Saves the sheet that the leader asked for. After a failure, it's still wanted.
pub fn SheetFile.save(edit self, folder: Path, circle: Circle, today: Date) {
  storage.save_sheet(folder, circle, today) catch e {
    // A save that failed may have landed all the same.
    @take_over_any(folder)
    fail e
  }

  self = SheetFile { status: :ready(today, "{storage.sheet_path(folder).display()}") }
}

// Removes a sheet that can no longer be trusted. One that isn't this window's may be another's.
pub fn SheetFile.withdraw(edit self, folder: Path) {
  @is_wanted = false
  @mark_unchecked()
  if @is_own() { _ = storage.remove_sheet(folder) }
  @status = :absent(none)
}

pub type Discarded = gone | may_be_left

// Nothing keeps the sheet up to date once the program has ended, so this removes it, whoever saved
// it. If one may be left, it says so on standard error.
pub fn SheetFile.discard(self, folder: Path) -> Discarded {
  claim (result is :gone)
    == (storage.remove_sheet(folder) returned _
      and (not @is_own()
        or storage.remove_sheet returned :removed
        or storage.may_have_moved(folder) returned false))
  claim result is :gone or Log.line called

  removal = as_cleanup(() => storage.remove_sheet(folder)) catch e {
    Log.line(
      "prayers: the sheet couldn't be removed. It's still there, and shouldn't be printed: {e}"
    )
    return :may_be_left
  }

  if @is_own() and removal is :not_found and storage.may_have_moved(folder) {
    Log.line(
      "prayers: the circle's folder is gone. A sheet may be left in the moved folder, and shouldn't be printed."
    )
    return :may_be_left
  }

  :gone
}
