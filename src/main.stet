// prayers FOLDER [--sheet]
//
// Shows a prayer circle's requests on the terminal, and saves each change in FOLDER.
import cli
import error
import io
import screen_io { ScreenIo }
import sockets
import system
import tasks
import terminal
import time { Date }
import zone { Zone }
import extra/term_ui as ui
import ./circle { Circle }
import ./saving { OpenCircle }
import ./sheet
import ./sheet_file { SheetFile }
import ./storage
import ./view

// Plans a prayer circle's sittings. The requests are kept in FOLDER, which is made if it's missing.
data Options {
  folder: cli.File,
  sheet: Bool,  // print today's take-home sheet for a circle that's closed, and exit
}

Options is cli.Cli { folder as "FOLDER" }

// Nothing writes a file but these, which claim what they write.
claim never uses files except [
  files.read,
  storage.open,
  storage.keep_closed,
  storage.remove_drafts,
  storage.save,
  storage.save_sheet,
  storage.refresh_sheet,
  storage.remove_sheet,
]

// An open circle may have wishes that aren't in the file yet, so nothing reads that without a lock.
claim before storage.load(from) { io.lock(storage.lock_path(from)) returned _ }

// How long the program has to finish after a signal such as SIGTERM.
const time_to_stop = 5s
const clock_interval = 1s

fn today_in(local: Zone) -> Date { local.to_local(Clock.now()).date }

// This keeps looking at the clock, since a timer for midnight would stop while the computer sleeps.
fn watch_date(local: Zone, new_day: tasks.Notify) {
  var seen = today_in(local)
  while tasks.sleep(clock_interval) is :woke {
    today = today_in(local)
    if today != seen { new_day.wake_all() }
    seen = today
  }
}

// After a signal, a stalled terminal can block the program as the view ends, until it's too late
// for `run` to remove the sheet. So this doesn't wait for the view, but leaves any failure for
// `run` to report.
fn run_beside_view(folder: Path, local: Zone, new_day: tasks.Notify, view_ended: tasks.Watch) {
  watch_date(local, new_day)
  if not view_ended.was_woken() {
    as_cleanup(() => { _ = storage.remove_sheet(folder) }) catch _ {}
  }
}

fn run_view(folder: Path, edit state: OpenCircle, local: Zone) -> ui.Ending {
  // The first frame saves this, like any other change.
  state.app.circle.start_undated_urgency(today_in(local))

  new_day = tasks.Notify.new()
  view_ended = tasks.Notify.new()
  options = ui.Options { redraw_on: new_day }
  (ending, _) = tasks.race(
    () => {
      how = ui.run(
        edit state,
        options,
        (edit draft, edit provider) => with ui.View = edit provider {
          // This runs several times for a key, but just once for a new day. So the save comes
          // first, or its warning could go unseen.
          today = today_in(local)
          draft.autosave(folder, today)
          view.show(edit draft.app, today)
        },
      )

      view_ended.wake_all()
      how
    },
    () => view_ended.watch(watch => run_beside_view(folder, local, new_day, watch)),
  )

  ending
}

// Returns the exit code.
fn run_on_screen(folder: Path, edit state: OpenCircle, local: Zone) -> u8 {
  (ending, _) = terminal.full_screen(time_to_stop, screen => with ScreenIo = screen.io() {
    run_view(folder, edit state, local)
  }) catch e {
    return io.report(1, "prayers: can't use the terminal: {e}")
  }

  match ending {
    :quit => 0
    :interrupted => 130  // as a shell reports Ctrl-C
  }
}

fn run(folder: Path) -> u8 {
  // It reads under the lock, and can't get as far as saving over a file that it couldn't read.
  claim before storage.load(from) { from == folder and storage.open(folder) returned _ }
  claim before run_on_screen { storage.load returned _ }
  claim before OpenCircle.save_requests { storage.load returned _ }

  // However it ends, it discards the sheet and saves no other, unless another copy has the circle.
  claim after storage.open returned _ { SheetFile.discard(_, folder) called }
  claim before storage.save_sheet { SheetFile.discard never called }
  claim before storage.remove_sheet { storage.open(folder) returned _ }

  local = zone.local(system.time_zone())
  _lock = storage.open(folder)
  empty = storage.Loaded { circle: Circle(), seen: storage.LastSeen() }
  loaded = (storage.load(folder) else empty) catch e {
    _ = SheetFile().discard(folder)
    fail e
  }

  // This comes after the load, since a draft could be the only good copy of a damaged file.
  as_cleanup(() => storage.remove_drafts(folder)) catch e {
    Log.line("prayers: can't remove an unfinished save: {e}")
  }

  var state = OpenCircle(loaded)
  exit_code = run_on_screen(folder, edit state, local)

  // The sheet goes first, since a slow save could use up the time that a signal allows.
  discarded = state.app.sheet_file.discard(folder)
  if state.has_unsaved_changes() {
    as_cleanup(() => state.save_requests(folder)) catch e {
      fail error.other("the latest changes weren't saved: {e}")
    }
  }

  if exit_code == 0 and discarded is :may_be_left { 1 } else { exit_code }
}

// Signals are caught before and after the screen is shown too, so that none leaves a sheet behind.
fn run_until_signal(folder: Path) -> u8 {
  (exit_code, received) =
    sockets.until_signal([:term, :int, :hup, :quit], time_to_stop, () => run(folder))

  // If a signal stopped the program, it exits by that signal once main has returned.
  if received is some(signal) { Signals.exit_with_signal(signal) }
  exit_code
}

fn print_sheet(folder: Path) -> u8 {
  // All that it prints is today's sheet for the requests in this folder.
  claim before io.write_stdout(page) {
    last storage.load(from) returned some(loaded)
      and from == folder
      and last today_in returned today
      and page == sheet.text(loaded.circle, today).bytes
  }

  claim if succeeds {
    io.write_stdout.calls.size == 1 and io.write_stdout returned _
  }

  claim never uses Stdout except [io.write_stdout]

  no_circle = error.other("no requests have been saved in that folder")
  _lock = storage.keep_closed(folder) else fail no_circle
  loaded = storage.load(folder) else fail no_circle
  io.write_stdout(sheet.text(loaded.circle, today_in(zone.local(system.time_zone()))))
  0
}

fn main() -> u8 {
  options = cli.read<Options>("prayers") catch e { return cli.report(e) }
  folder = options.folder.path()
  (if options.sheet { print_sheet(folder) } else { run_until_signal(folder) }) catch e {
    io.report(1, "prayers: {e}")
  }
}
