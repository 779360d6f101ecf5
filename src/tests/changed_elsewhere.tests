// Requests that were changed elsewhere aren't saved over, and the leader is told.
import json
import server/scenarios {
  becomes_true, move_clock, read_file, run_command, set_disk_fault, wait, write_file,
}
import /src/main {
  WayOut, add_request, block, end, expect_warnings, has_sheet, launch, on_machine, press, quit,
  rename_folder, requests_path, save_sheet, saved_circle, saved_names, saved_sheet, saved_text,
  screen, set_mode, sheet_path, sheet_warning, write_ann,
}
import /src/samples { circle_of, quiet }

const changed_warning = "The circle was changed elsewhere, so quit and open it again."

fn with_di_and_no_wording() -> Text { json.encode(circle_of([quiet("Ann"), quiet("Di")])) }

// Renames the folder, and puts a copy of its requests in its place.
fn swap_folder_for_copy() {
  same = saved_text()
  rename_folder("circle", "moved")
  write_file(requests_path, same)
}

test "requests that were replaced are left alone, and the sheet is removed" with scenarios {
  replacement = each(with_di_and_no_wording(), `{"requests":[`, "")
  on_machine(() => {
    write_ann()
    program = launch()
    save_sheet(program)
    write_file(requests_path, replacement)
    press(program, "tp", changed_warning)
    expect not has_sheet() and not screen(program).contains("Ready to print")
    press(program, "\x1b", "q quit")

    press(program, "+", "Not saved")
    program.type_text("Q")
    expect program.wait_for_exit(1s) == 1 and saved_text() == replacement
  })
}

test "a window doesn't save over what a second one saved in a copy of its folder" with scenarios {
  on_machine(() => {
    write_ann()
    first = launch()
    swap_folder_for_copy()
    second = launch()
    add_request(second, "Di")
    press(second, "lw\x15\r", "Private.")
    press(second, "\x1b", "The next sitting")

    press(first, "+", "Not saved")
    expect screen(first).contains(changed_warning)
    first.type_text("Q")
    expect first.wait_for_exit(1s) == 1
    quit(second)
    expect saved_names() == "Ann Di" and saved_circle().places == 6
    expect saved_circle().requests.all(held => held.permission is none)
    expect run_command("circle --sheet").stdout.contains("no requests to take home")
  })
}

test "no orderly end saves a held-back change over the requests" with scenarios {
  way = each(WayOut.all)
  on_machine(() => {
    write_ann()
    program = launch()
    set_disk_fault(:full)
    press(program, "+", "Not saved")
    set_disk_fault(:ok)
    write_file(requests_path, with_di_and_no_wording())
    code = end(program, way)
    expect saved_text() == with_di_and_no_wording()
    expect code == if way is :sigint | :sigterm | :sighup { way.exit_code } else { 1 }
    expect program.terminal_output().contains("weren't saved: the circle was changed elsewhere")
  })
}

test "requests that can't be read aren't saved over, and no sheet is kept from them"
    with scenarios {
  on_machine(() => {
    write_ann()
    before = saved_text()
    program = launch()
    save_sheet(program)
    set_mode(requests_path, 0)
    press(program, "+", "Not saved")
    expect saved_text() == before and not has_sheet() and screen(program).contains(sheet_warning)

    set_mode(requests_path, 0o600)
    press(program, "", "q quit")
    expect saved_circle().places == 7 and not program.terminal_output().contains("elsewhere")
  })
}

test "requests that are replaced while the sheet is being rewritten aren't saved over"
    with scenarios {
  on_machine(() => {
    write_ann()
    program = launch()
    save_sheet(program)
    set_disk_fault(:slow(400ms))
    program.type_text("lw!\r")
    expect becomes_true(3s, () => not has_sheet())
    write_file(requests_path, with_di_and_no_wording())
    wait(5s)
    expect saved_text() == with_di_and_no_wording() and not has_sheet()
    expect screen(program).contains(changed_warning)
  })
}

test "an identical copy of the requests isn't a change, and nor is a missing file" with scenarios {
  on_machine(() => {
    write_ann()
    program = launch()
    same = saved_text()
    scenarios.remove_file(requests_path)
    write_file(requests_path, same)
    press(program, "+", "room for 7")
    scenarios.remove_file(requests_path)
    press(program, "+", "room for 8")
    for warning in ["Not saved", "elsewhere", sheet_warning] {
      expect not program.terminal_output().contains(warning)
    }

    quit(program)
    expect screen(launch()).contains("room for 8") and saved_names() == "Ann"
  })
}

test "a save that fails, whether or not it lands, isn't taken for a change from elsewhere"
    with scenarios {
  on_machine(() => {
    write_ann()
    program = launch()

    // None of these is a save that fails: each ends the program, or undoes the key.
    simulate(except: [:crash, :power_loss, :task_panic], () => {
      program.type_text("++")
      wait(1s)
    })

    wait(1m)
    press(program, "", "q quit")
    expect saved_circle().places == 8 and not program.terminal_output().contains("elsewhere")
  })
}

test "a sheet that a crash left is withdrawn too, and one that can't be is reported"
    with scenarios {
  is_stuck = each(false, true)
  on_machine(() => {
    write_ann()
    write_file(sheet_path, "* Ann knee")
    program = launch()
    if is_stuck { block(sheet_path) }
    write_file(requests_path, with_di_and_no_wording())
    press(program, "tp", changed_warning)
    expect not has_sheet() and screen(program).contains(sheet_warning) == is_stuck
    expect not screen(program).contains("The requests are saved")
  })
}

test "a window that has held back leaves alone a sheet that another window saves" with scenarios {
  had_sheet = each(false, true)
  on_machine(() => {
    write_ann()
    first = launch()
    if had_sheet { save_sheet(first) }
    swap_folder_for_copy()
    second = launch()
    add_request(second, "Di")
    if had_sheet { press(first, "+", changed_warning) }
    press(second, "tp", "Ready to print")
    press(first, "+tp", changed_warning)
    wait(5s)
    expect saved_sheet().contains("Ann knee")
  })
}

// What the leader does, and what something else does to the requests' file meanwhile.
type Happening = lengthen | save_sheet | new_day | edited | damaged | deleted | put_back

test "whatever happens to the file, only what the program last read or wrote is saved over" (
  happenings: List<Happening>,
) with scenarios {
  on_machine(() => {
    write_ann()
    program = launch()
    var own = saved_text(), places = 6, is_unsaved = false, is_told = false, is_printable = false
    for number, happening in happenings.first_items(12) {
      match happening {
        :edited => write_file(requests_path, own.replace("Ann knee", "Ann {number.zero_pad(4)}"))
        :damaged => write_file(requests_path, own[..number])
        :deleted => if read_file(requests_path) is not none { scenarios.remove_file(requests_path) }
        :put_back => write_file(requests_path, own)
        :lengthen | :save_sheet | :new_day => {}
      }

      found = read_file(requests_path)
      match happening {
        :lengthen => program.type_text("+")
        :save_sheet => program.type_text("tp\x1b")
        :new_day => move_clock(24h)
        :edited | :damaged | :deleted | :put_back => {}
      }

      wait(3s)
      if happening is :lengthen { (places, is_unsaved) = (places + 1, true) }
      if happening is :save_sheet { is_printable = true }
      if is_told or happening is :lengthen | :save_sheet | :new_day {
        is_told = found is some(text) and text != own
      }

      if is_told { is_printable = false }
      if is_unsaved and not is_told {
        (own, is_unsaved) = (saved_text(), false)
        expect saved_circle().places == places and own.contains("Ann knee")
      } else {
        expect read_file(requests_path) == found
      }

      expect has_sheet() == is_printable and screen(program).contains(changed_warning) == is_told
      expect_warnings(program, is_unsaved, is_sheet_stuck: false)
    }

    last = read_file(requests_path)
    expect end(program, :quit_key) == if is_unsaved { 1 } else { 0 }
    expect read_file(requests_path) == last and not has_sheet()
  })
}
