// The first screen.
part of view

fn home_screen(edit state: App) {
  if state.circle.requests.is_empty() { ui.text("Nobody is waiting. Press n to add a request.") }
  for held in state.circle.requests { ui.label("{held.details.who}: {held.details.need}") }
  ui.spacer()

  if ui.is_pressed(:char('n'), help: "new request") { state.dialog = :details(DetailsForm {}) }
  if ui.is_pressed(:char('q'), help: "quit") { ui.quit() }
}
