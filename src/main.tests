// Runs the real main on a simulated machine, for the tests in tests/.
import file_details
import json
import extra/tui
import server/scenarios {
  HostProcess, becomes_true, main_host, read_file, run_command, start_command, write_file,
}
import ./samples { circle_of, names, quiet, share }

pub const requests_path = "circle/requests.json"
pub const sheet_path = "circle/take-home-sheet.txt"

// The simulated clock starts on 1 March 2027, which is this day of the samples'.
pub const first_day = 52

pub const sheet_warning = "sheet couldn't be updated"
pub const both_wordings = "For your prayers\n1 March 2027\n\n* Ann's knee\n\n* Bo's job\n"

// This was saved before urgency could lapse. Cy was added 100 days ago, and prayed for 7 days ago.
pub const older_circle = `{"requests":[{"details":{"who":"Cy","need":"Work","topic":"Jobs","event":null,"is_urgent":true},"standing":{"ticket":4,"added":"2026-11-21","last_turn":"2027-02-22","status":"open","needs_call":true},"permission":{"wording":"A friend","given":"2027-02-22","last_day":"2027-05-23"}}],"places":3,"rhythm":"weekly"}`

pub fn on_machine(scene: fn()) { scenarios.run(main, autostart: false, scene) }

pub fn screen(program: HostProcess) -> Text {
  var pane = tui.Pane.new(80, 24, 0)
  _ = pane.push(program.terminal_output().bytes)
  pane.frame(0).text()
}

// Types the keys, and waits for the screen to show the text.
pub fn press(program: HostProcess, keys: Str, expected: Str) {
  program.type_text(keys)
  expect becomes_true(3s, () => screen(program).contains(expected))
}

pub fn launch() -> HostProcess {
  program = start_command("circle", has_terminal: true)
  press(program, "", "Nobody Is Forgotten")
  program
}

pub fn add_request(program: HostProcess, who: Str) {
  press(program, "n{who}\tWork\r\r", "{who}   ")
}

// Saves the sheet, and goes back to the first screen.
pub fn save_sheet(program: HostProcess) {
  press(program, "tp", "Ready to print")
  press(program, "\x1b", "The next sitting")
}

// Adds Ann, who allows "A friend", and Bo, who is private, and saves the sheet.
pub fn put_friend_on_sheet(program: HostProcess) {
  program.type_text("nAnn\tWork\rA friend\rnBo\tDebt\r\r")
  save_sheet(program)
  expect saved_sheet().ends_with("\n\n* A friend\n")
}

pub fn quit(program: HostProcess) {
  program.type_text("q")
  expect program.wait_for_exit(1s) == 0
}

// The orderly ways to end the program, and how each exits if nothing has gone wrong.
pub table WayOut | exit_code: Int {
  quit_key       | 0
  ctrl_c         | 130
  no_input       | 130
  sigint         | 130
  sigterm        | 143
  sighup         | 129
}

// Returns the exit code.
pub fn end(program: HostProcess, way: WayOut) -> Int? {
  match way {
    :quit_key => program.type_text(if screen(program).contains("Q quit") { "Q" } else { "q" })
    :ctrl_c => program.type_text("\x03")
    :no_input => program.close_input()
    :sigint => program.signal(:int)
    :sigterm => program.signal(:term)
    :sighup => program.signal(:hup)
  }

  program.wait_for_exit(10s)
}

pub fn warns_of_sheet(program: HostProcess) -> Bool {
  program.terminal_output()
    .contains("couldn't be removed. It's still there, and shouldn't be printed")
}

pub fn expect_warnings(program: HostProcess, is_unsaved: Bool, is_sheet_stuck: Bool) {
  shown = screen(program)
  expect shown.contains("Not saved") == is_unsaved
  expect shown.contains("Q quit without saving") == is_unsaved
  expect shown.contains("q quit") != is_unsaved
  expect shown.contains(sheet_warning) == is_sheet_stuck
  expect shown.contains("The requests are saved") == (is_sheet_stuck and not is_unsaved)
}

pub fn expect_sheet_is_refused() {
  printed = run_command("circle --sheet")
  expect printed.stdout == "" and printed.exit_code == 1
  expect printed.stderr.contains("circle is open")
  expect printed.stderr.contains("press t there, or quit first")
}

pub fn saved_text() -> Text { read_file(requests_path) else panic("the requests are gone") }

pub fn saved_circle() -> Circle { json.decode_saved<Circle>(saved_text()) }

pub fn saved_names() -> Text { names(saved_circle().requests) }

pub fn saved_sheet() -> Text { read_file(sheet_path) else "" }

pub fn has_sheet() -> Bool { read_file(sheet_path) is not none }

pub fn whole_disk() -> (Map<Text, List<u8>>, Map<Text, Bool>) {
  main_host().edit_disk(disk => (disk.files, disk.folders))
}

pub fn write_circle(circle: Circle) { write_file(requests_path, json.encode(circle)) }

// Saves a circle in which each person allows these words, until this many days from today.
pub fn write_wishes(wishes: [(Str, Str, Int)]) {
  var circle = circle_of(wishes.map(wish => quiet(wish.0)))
  for index, (_, wording, days_left) in wishes {
    share(edit circle, index, wording, last_day: first_day + days_left)
  }

  write_circle(circle)
}

pub fn write_ann() { write_wishes([("Ann", "Ann knee", 90)]) }

pub fn write_ann_and_bo(ann_days_left: Int = 90, bo_days_left: Int = 90) {
  write_wishes([("Ann", "Ann's knee", ann_days_left), ("Bo", "Bo's job", bo_days_left)])
}

// Puts a folder in the file's place, so that it can't be written or removed.
pub fn block(path: Str) {
  if read_file(path) is not none { scenarios.remove_file(path) }
  write_file("{path}/rota.txt", "The leader's own")
}

// Does something to a file as another program on the machine would.
fn at_path<T: Owned>(path: Str, action: concurrent fn(Path) -> T fails io.Error) -> T {
  main_host().run_function(() => {
    action(Path.inside(".", path) else panic("the path is a plain one")) catch e { panic("{e}") }
  })
}

pub fn unblock(path: Str) { at_path(path, folder => io.remove_tree(folder)) }

pub fn rename_folder(from: Str, to: Str) { at_path(from, folder => io.rename(folder, "./{to}")) }

pub fn set_mode(path: Str, mode: Int) { at_path(path, file => file_details.chmod(file, mode)) }

pub fn mode_of(path: Str) -> Int? {
  at_path(path, file => file_details.metadata(file, follow: false)?.mode)
}
