import file_details
import system { FakeDisk }
import tasks
import ./samples { circle_of, day, quiet, share }

with Fs, Disk, FileInfo, FileControl = FakeDisk.new()

test "expired words leave a saved sheet that can't be read" {
  var circle = circle_of([quiet("Ann")])
  share(edit circle, 0, "A friend", last_day: 0)
  _lock = open("circle")
  save_sheet("circle", circle, day(0))
  file_details.chmod(sheet_path("circle"), 0)

  refresh_sheet("circle", circle, day(1))
  expect io.read_text(sheet_path("circle")).contains("no requests to take home")
}

test "readers don't keep each other out, and opening the circle waits for them" {
  io.make_private_folders("circle")
  began = Clock.monotonic()
  (_, waited) = tasks.all(
    () => {
      _first = keep_closed("circle") else panic("the folder is there")
      _second = keep_closed("circle") else panic("the folder is there")
      _ = tasks.sleep(1s)
    },
    () => {
      _ = tasks.sleep(100ms)
      _lock = open("circle")
      Clock.monotonic() - began
    },
  )

  expect waited >= 1s
}
