// prayers FOLDER [--sheet]
//
// Shows a prayer circle's requests on the terminal, and saves each change in FOLDER.
import cli
import error
import io
import screen_io { ScreenIo }
import sockets
import system
import tasks
import terminal
import time { Date }
import zone { Zone }
import extra/term_ui as ui
import ./app { App }
import ./circle { Circle }
import ./sheet
import ./sheet_file { SheetFile }
import ./storage
import ./view

// Plans a prayer circle's sittings. The requests are kept in FOLDER, which is made if it's missing.
data Options {
  folder: cli.File,
  sheet: Bool,  // print today's take-home sheet for a circle that's closed, and exit
}

Options is cli.Cli { folder as "FOLDER" }

// Nothing writes a file but these, which claim what they write.
claim never uses files except [
  files.read,
  storage.open,
  storage.keep_closed,
  storage.remove_drafts,
  storage.save,
  storage.save_sheet,
  storage.refresh_sheet,
  storage.remove_sheet,
]

// An open circle may have wishes that aren't in the file yet, so nothing reads that without a lock.
claim before storage.load(from) { io.lock(storage.lock_path(from)) returned _ }

// How long the program has to finish after a signal such as SIGTERM.
const time_to_stop = 5s
const retry_interval = 2s
const clock_interval = 1s

type State {
  app: App,
  // What the folder holds. It's none after a failed save, which may or may not have landed.
  saved: Circle?,
  seen: storage.LastSeen,
  // The requests and the day of a save that failed, until it's time to try them again.
  failed: (Circle, Date)? = none,
}

fn save_requests(folder: Path, edit state: State) {
  state.saved = none
  storage.save(folder, state.app.circle, edit state.seen)
  state.saved = state.app.circle
}

// Requests that can't be read may have been changed, so no sheet is kept from them.
fn check_requests(folder: Path, edit state: State) {
  storage.check_unchanged(folder, edit state.seen) catch io.Error(e) {
    state.app.sheet_file.withdraw(folder)
    fail e
  }
}

fn update_sheet(folder: Path, edit state: State, today: Date) {
  is_unchecked = state.app.sheet_file.checked_on() != today
  is_wanted = state.app.sheet_file.is_wanted
  if is_unchecked or is_wanted { check_requests(folder, edit state) }
  if is_unchecked {
    state.app.sheet_file.refresh(folder, state.app.circle, today)
  }

  if is_wanted { state.app.sheet_file.save(folder, state.app.circle, today) }
}

// Each file is tried even if the other fails. The sheet goes first, so that a crash between the two
// can't leave a request on it that's been saved as private.
fn save_changes(folder: Path, edit state: State, today: Date) {
  claim state.app.circle == old state.app.circle

  // It only believes that the folder holds what it held before, or what a save has just put there.
  claim if state.saved is some(held) {
    (held == old state.saved and storage.save never called) or storage.save(folder, held) returned _
  }

  claim if state.app.sheet_file.checked_on() == today {
    (state.app.circle == old state.saved and (old state.app.sheet_file).checked_on() == today)
      or storage.refresh_sheet(folder, state.app.circle, today) returned _
  }

  claim before storage.save_sheet(_, requests, day) {
    requests == old state.app.circle and day == today
  }

  // If either file is behind, there's a warning about that file.
  claim state.app.warnings.has(:not_saved) or state.saved == state.app.circle
  claim state.app.warnings.has(:sheet_behind)
    or state.app.sheet_file.checked_on() == today
    or (state.app.warnings.has(:changed_elsewhere) and not state.app.sheet_file.is_own())

  // No sheet is written from requests that have been replaced.
  claim before storage.save_sheet {
    last storage.check_unchanged(from, _) returned _ and from == folder
  }

  // The leader is told exactly when it has held back, and this window's sheet is then removed.
  claim state.app.warnings.has(:changed_elsewhere)
    == (storage.check_unchanged failed storage.ChangedElsewhere(_))
  claim if state.app.warnings.has(:changed_elsewhere) and (old state.app.sheet_file).is_own() {
    storage.remove_sheet(folder) returned _ or state.app.warnings.has(:sheet_behind)
  }

  // The leader is told that the requests aren't saved exactly when saving them failed.
  claim state.app.warnings.has(:not_saved) == (storage.save failed _)

  has_changed = state.app.circle != state.saved
  if has_changed { state.app.sheet_file.mark_unchecked() }

  state.app.warnings.clear()
  update_sheet(folder, edit state, today) catch e {
    match e {
      storage.ChangedElsewhere(_) => state.app.warnings[:changed_elsewhere] = "{e}"
      io.Error(problem) => state.app.warnings[:sheet_behind] = "{problem}"
    }
  }

  if has_changed {
    save_requests(folder, edit state) catch e {
      state.app.warnings[:not_saved] = "{e}"
      if e is storage.ChangedElsewhere(_) { state.app.warnings[:changed_elsewhere] = "{e}" }
    }
  }

  if state.app.warnings.has(:changed_elsewhere) {
    state.app.sheet_file.withdraw(folder) catch e { state.app.warnings[:sheet_behind] = "{e}" }
  }
}

// Saves a change before it's drawn. After a failure the sitting can go on, and the save is tried
// again on a timer. A further change doesn't wait for that, since it may take words off the sheet.
fn autosave(folder: Path, edit state: State, today: Date) {
  // It only holds back if these very requests have already failed to save today.
  claim save_changes called or old state.failed == (old state.app.circle, today)
  claim before save_changes(into, _, day) { into == folder and day == today }

  is_repeat =
    state.failed is some((requests, day)) and requests == state.app.circle and day == today
  if not is_repeat {
    save_changes(folder, edit state, today)
    state.failed = if state.app.warnings.is_empty() { none } else { (state.app.circle, today) }
  }

  if state.failed is not none and ui.every("retry", retry_interval) { state.failed = none }
}

fn today_in(local: Zone) -> Date { local.to_local(Clock.now()).date }

// This keeps looking at the clock, since a timer for midnight would stop while the computer sleeps.
fn watch_date(local: Zone, new_day: tasks.Notify) {
  var seen = today_in(local)
  while tasks.sleep(clock_interval) is :woke {
    today = today_in(local)
    if today != seen { new_day.wake_all() }
    seen = today
  }
}

// After a signal, a stalled terminal can block the program as the view ends, until it's too late
// for `run` to remove the sheet. So this doesn't wait for the view, but leaves any failure for
// `run` to report.
fn run_beside_view(folder: Path, local: Zone, new_day: tasks.Notify, view_ended: tasks.Watch) {
  watch_date(local, new_day)
  if not view_ended.was_woken() {
    as_cleanup(() => { _ = storage.remove_sheet(folder) }) catch _ {}
  }
}

fn run_view(folder: Path, edit state: State, local: Zone) -> ui.Ending {
  // The first frame saves this, like any other change.
  state.app.circle.start_undated_urgency(today_in(local))

  new_day = tasks.Notify.new()
  view_ended = tasks.Notify.new()
  options = ui.Options { redraw_on: new_day }
  (ending, _) = tasks.race(
    () => {
      how = ui.run(
        edit state,
        options,
        (edit draft, edit provider) => with ui.View = edit provider {
          // This runs several times for a key, but just once for a new day. So the save comes
          // first, or its warning could go unseen.
          today = today_in(local)
          autosave(folder, edit draft, today)
          view.show(edit draft.app, today)
        },
      )

      view_ended.wake_all()
      how
    },
    () => view_ended.watch(watch => run_beside_view(folder, local, new_day, watch)),
  )

  ending
}

// Returns the exit code.
fn run_on_screen(folder: Path, edit state: State, local: Zone) -> u8 {
  (ending, _) = terminal.full_screen(time_to_stop, screen => with ScreenIo = screen.io() {
    run_view(folder, edit state, local)
  }) catch e {
    return io.report(1, "prayers: can't use the terminal: {e}")
  }

  match ending {
    :quit => 0
    :interrupted => 130  // as a shell reports Ctrl-C
  }
}

fn run(folder: Path) -> u8 {
  // It reads under the lock, and can't get as far as saving over a file that it couldn't read.
  claim before storage.load(from) { from == folder and storage.open(folder) returned _ }
  claim before run_on_screen { storage.load returned _ }
  claim before save_requests { storage.load returned _ }

  // However it ends, it discards the sheet and saves no other, unless another copy has the circle.
  claim after storage.open returned _ { SheetFile.discard(_, folder) called }
  claim before storage.save_sheet { SheetFile.discard never called }
  claim before storage.remove_sheet { storage.open(folder) returned _ }

  local = zone.local(system.time_zone())
  _lock = storage.open(folder)
  empty = storage.Loaded { requests: Circle(), seen: storage.LastSeen() }
  loaded = (storage.load(folder) else empty) catch e {
    _ = SheetFile().discard(folder)
    fail e
  }

  // This comes after the load, since a draft could be the only good copy of a damaged file.
  as_cleanup(() => storage.remove_drafts(folder)) catch e {
    Log.line("prayers: can't remove an unfinished save: {e}")
  }

  var state = State { app: App(loaded.requests), saved: loaded.requests, seen: loaded.seen }
  exit_code = run_on_screen(folder, edit state, local)

  // The sheet goes first, since a slow save could use up the time that a signal allows.
  discarded = state.app.sheet_file.discard(folder)
  if state.app.circle != state.saved {
    as_cleanup(() => save_requests(folder, edit state)) catch e {
      fail error.other("the latest changes weren't saved: {e}")
    }
  }

  if exit_code == 0 and discarded is :may_be_left { 1 } else { exit_code }
}

// Signals are caught before and after the screen is shown too, so that none leaves a sheet behind.
fn run_until_signal(folder: Path) -> u8 {
  (exit_code, received) =
    sockets.until_signal([:term, :int, :hup, :quit], time_to_stop, () => run(folder))

  // If a signal stopped the program, it exits by that signal once main has returned.
  if received is some(signal) { Signals.exit_with_signal(signal) }
  exit_code
}

fn print_sheet(folder: Path) -> u8 {
  // All that it prints is today's sheet for the requests in this folder.
  claim before io.write_stdout(page) {
    last storage.load(from) returned some(loaded)
      and from == folder
      and last today_in returned today
      and page == sheet.text(loaded.requests, today).bytes
  }

  claim if succeeds {
    io.write_stdout.calls.size == 1 and io.write_stdout returned _
  }

  claim never uses Stdout except [io.write_stdout]

  no_circle = error.other("no requests have been saved in that folder")
  _lock = storage.keep_closed(folder) else fail no_circle
  loaded = storage.load(folder) else fail no_circle
  io.write_stdout(sheet.text(loaded.requests, today_in(zone.local(system.time_zone()))))
  0
}

fn main() -> u8 {
  options = cli.read<Options>("prayers") catch e { return cli.report(e) }
  folder = options.folder.path()
  (if options.sheet { print_sheet(folder) } else { run_until_signal(folder) }) catch e {
    io.report(1, "prayers: {e}")
  }
}
