// An orderly end leaves no sheet behind without telling the leader.
import server/scenarios {
  HostProcess, main_host, move_clock, power_loss, read_file, run_command, set_disk_fault, wait,
  write_file,
}
import /src/main {
  WayOut, block, both_wordings, end, expect_sheet_is_refused, has_sheet, launch, on_machine, press,
  quit, rename_folder, requests_path, save_sheet, screen, sheet_path, warns_of_sheet, write_ann,
  write_ann_and_bo,
}

test "a saved sheet doesn't outlive its permissions, since quitting removes it" with scenarios {
  on_machine(() => {
    write_ann_and_bo(ann_days_left: 3)
    program = launch()
    save_sheet(program)
    quit(program)
    move_clock(24h * 4)
    expect not has_sheet()
  })
}

test "every orderly end removes the sheet for good" with scenarios {
  way = each(WayOut.all)
  on_machine(() => {
    write_ann_and_bo()
    program = launch()
    save_sheet(program)
    expect end(program, way) == way.exit_code and not warns_of_sheet(program)
    power_loss()
    expect not has_sheet()
    expect run_command("circle --sheet").stdout == both_wordings
  })
}

test "a signal while the sheet is being saved leaves no copy of it" with scenarios {
  pause = 250ms * each(1..6)
  on_machine(() => {
    write_ann_and_bo()
    program = launch()
    set_disk_fault(:slow(400ms))
    program.type_text("tp")
    wait(pause)
    expect end(program, :sigterm) == 143
    expect scenarios.count_files_containing("For your prayers") == 0
  })
}

test "the sheet is removed even if the requests can't be saved" with scenarios {
  way = each(WayOut.all)
  on_machine(() => {
    write_ann_and_bo()
    program = launch()
    save_sheet(program)
    block(requests_path)
    press(program, "\rw\x15\r", "Not saved")
    expect_sheet_is_refused()
    press(program, "\x1b", "Q quit without saving")
    expect end(program, way) == if way is :sigint | :sigterm | :sighup { way.exit_code } else { 1 }
    expect program.terminal_output().contains("the latest changes weren't saved")
    expect not has_sheet()
  })
}

test "a sheet that can't be removed is reported at every orderly end" with scenarios {
  way = each(WayOut.all)
  on_machine(() => {
    program = launch()
    save_sheet(program)
    block(sheet_path)
    expect end(program, way) == if way is :quit_key { 1 } else { way.exit_code }
    expect warns_of_sheet(program)
  })
}

test "whatever fails while quitting, the leader is warned just if the sheet is still there"
    with scenarios {
  on_machine(() => {
    program = launch()
    save_sheet(program)

    // These two aren't orderly ends, and leave no chance to warn.
    simulate(except: [:crash, :power_loss], () => {
      program.type_text("q")
      wait(1s)
    })

    expect program.wait_for_exit(1h) == if has_sheet() { 1 } else { 0 }
    expect warns_of_sheet(program) == has_sheet()
  })
}

test "with no sheet, a failing disk is only reported if it can't say that there's none"
    with scenarios {
  can_look = each(true, false)
  on_machine(() => {
    program = launch()
    if can_look {
      set_disk_fault(:error)
    } else {
      main_host().edit_disk(disk => disk.denied.push(sheet_path))
    }

    expect end(program, :quit_key) == if can_look { 0 } else { 1 }
    expect warns_of_sheet(program) != can_look
  })
}

fn warns_of_moved_sheet(program: HostProcess) -> Bool {
  program.terminal_output()
    .contains("A sheet may be left in the moved folder, and shouldn't be printed")
}

test "every orderly end warns of a sheet in a folder that was renamed" with scenarios {
  way = each(WayOut.all)
  on_machine(() => {
    write_ann()
    program = launch()
    save_sheet(program)
    rename_folder("circle", "moved")
    code = end(program, way)
    expect warns_of_moved_sheet(program)
    expect code == if way is :quit_key { 1 } else { way.exit_code }
  })
}

test "q says nothing if no sheet was saved, or if the leader has deleted it" with scenarios {
  on_machine(() => {
    write_ann()
    is_saved = each(false, true)
    program = launch()
    if is_saved {
      save_sheet(program)
      scenarios.remove_file(sheet_path)
    } else {
      rename_folder("circle", "moved")
    }

    quit(program)
    expect not program.terminal_output().contains("prayers:")
  })
}

type Errand = lengthen | withdraw | save_sheet | new_day | move_folder

test "wherever the folder has gone, an orderly end warns just if it leaves a sheet" (
  starts_with_sheet: Bool,
  errands: List<Errand>,
  way: WayOut,
) with scenarios {
  on_machine(() => {
    write_ann()
    if starts_with_sheet { write_file(sheet_path, "* Ann knee") }
    program = launch()
    var here = "circle", there = "moved"
    for errand in errands.first_items(8) {
      match errand {
        :lengthen => program.type_text("+")
        :withdraw => program.type_text("lw\x15\r\x1b")
        :save_sheet => program.type_text("tp\x1b")
        :new_day => move_clock(24h)
        :move_folder => {
          rename_folder(here, there)
          swap(edit here, edit there)
        }
      }

      wait(3s)
    }

    is_unsaved = screen(program).contains("Not saved")
    code = end(program, way)
    is_left = read_file("{here}/take-home-sheet.txt") is not none
    expect warns_of_moved_sheet(program) == is_left and not has_sheet()
    expect code == match way {
      :quit_key if is_left or is_unsaved => 1
      :ctrl_c | :no_input if is_unsaved => 1
      else => way.exit_code
    }
  })
}
