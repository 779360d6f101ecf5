// A preview of the take-home sheet.
part of view

fn sheet_screen(edit state: App, today: Date) {
  claim state.circle == old state.circle

  page = sheet.text(state.circle, today)
  rows = page.lines()
  ui.panel("Take-home sheet", height: :fill, padding: (1, 0), () => {
    ui.scroll_list("sheet", rows.size, row => ui.text(rows[row]))
  })

  permission_reminder(edit state, today)
  if state.sheet_file.ready_path() is some(path) {
    ui.text("Ready to print: {path}", style: allowed)
    ui.text("Print it before you quit, since quitting removes it.", style: caution)
  }

  key_row(() => {
    if key(:char('p'), "save it for printing") { state.sheet_file.ask() }
    if key(:escape, "back") { state.screen = :home }
  })
}
