// Keeps the folder in step with a circle that's open.
import io
import time { Date }
import extra/term_ui as ui
import ./app { App }
import ./circle { Circle }
import ./storage

const retry_interval = 2s

pub type OpenCircle {
  pub app: App,
  // What the folder holds. It's none after a failed save, which may or may not have landed.
  saved: Circle?,
  seen: storage.LastSeen,
  // The requests and the day of a save that failed, until it's time to try them again.
  failed: (Circle, Date)? = none,
}

pub fn OpenCircle.new(take loaded: storage.Loaded) -> OpenCircle {
  OpenCircle { app: App(loaded.circle), saved: loaded.circle, seen: loaded.seen }
}

pub fn OpenCircle.has_unsaved_changes(self) -> Bool { @app.circle != @saved }

pub fn OpenCircle.save_requests(edit self, folder: Path) {
  @saved = none
  storage.save(folder, @app.circle, edit @seen)
  @saved = @app.circle
}

// Requests that can't be read may have been changed, so no sheet is kept from them.
fn OpenCircle.check_requests(edit self, folder: Path) {
  storage.check_unchanged(folder, edit @seen) catch io.Error(e) {
    @app.sheet_file.withdraw(folder)
    fail e
  }
}

fn OpenCircle.update_sheet(edit self, folder: Path, today: Date) {
  is_unchecked = @app.sheet_file.checked_on() != today
  is_wanted = @app.sheet_file.is_wanted
  if is_unchecked or is_wanted { @check_requests(folder) }
  if is_unchecked { @app.sheet_file.refresh(folder, @app.circle, today) }
  if is_wanted { @app.sheet_file.save(folder, @app.circle, today) }
}

// Each file is tried even if the other fails. The sheet goes first, so that a crash between the two
// can't leave a request on it that's been saved as private.
fn OpenCircle.save_changes(edit self, folder: Path, today: Date) {
  claim @app.circle == old @app.circle

  // It only believes that the folder holds what it held before, or what a save has just put there.
  claim if @saved is some(held) {
    (held == old @saved and storage.save never called) or storage.save(folder, held) returned _
  }

  claim if @app.sheet_file.checked_on() == today {
    (@app.circle == old @saved and (old @app.sheet_file).checked_on() == today)
      or storage.refresh_sheet(folder, @app.circle, today) returned _
  }

  claim before storage.save_sheet(_, circle, day) { circle == old @app.circle and day == today }

  // If either file is behind, there's a warning about that file.
  claim @app.warnings.has(:not_saved) or @saved == @app.circle
  claim @app.warnings.has(:sheet_behind)
    or @app.sheet_file.checked_on() == today
    or (@app.warnings.has(:changed_elsewhere) and not @app.sheet_file.is_own())

  // No sheet is written from requests that have been replaced.
  claim before storage.save_sheet {
    last storage.check_unchanged(from, _) returned _ and from == folder
  }

  // The leader is told exactly when it has held back, and this window's sheet is then removed.
  claim @app.warnings.has(:changed_elsewhere)
    == (storage.check_unchanged failed storage.ChangedElsewhere(_))
  claim if @app.warnings.has(:changed_elsewhere) and (old @app.sheet_file).is_own() {
    storage.remove_sheet(folder) returned _ or @app.warnings.has(:sheet_behind)
  }

  // The leader is told that the requests aren't saved exactly when saving them failed.
  claim @app.warnings.has(:not_saved) == (storage.save failed _)

  has_changed = @has_unsaved_changes()
  if has_changed { @app.sheet_file.mark_unchecked() }

  @app.warnings.clear()
  @update_sheet(folder, today) catch e {
    match e {
      storage.ChangedElsewhere(_) => @app.warnings[:changed_elsewhere] = "{e}"
      io.Error(problem) => @app.warnings[:sheet_behind] = "{problem}"
    }
  }

  if has_changed {
    @save_requests(folder) catch e {
      @app.warnings[:not_saved] = "{e}"
      if e is storage.ChangedElsewhere(_) { @app.warnings[:changed_elsewhere] = "{e}" }
    }
  }

  if @app.warnings.has(:changed_elsewhere) {
    @app.sheet_file.withdraw(folder) catch e { @app.warnings[:sheet_behind] = "{e}" }
  }
}

// Saves a change before it's drawn. After a failure the sitting can go on, and the save is tried
// again on a timer. A further change doesn't wait for that, since it may take words off the sheet.
pub fn OpenCircle.autosave(edit self, folder: Path, today: Date) {
  // It only waits for the timer if these very requests have already failed to save today.
  claim OpenCircle.save_changes called or old @failed == (old @app.circle, today)
  claim before OpenCircle.save_changes(_, into, day) { into == folder and day == today }

  is_repeat = @failed is some((circle, day)) and circle == @app.circle and day == today
  if not is_repeat {
    @save_changes(folder, today)
    @failed = if @app.warnings.is_empty() { none } else { (@app.circle, today) }
  }

  if @failed is not none and ui.every("retry", retry_interval) { @failed = none }
}
