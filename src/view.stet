// What the screen shows, and what each key does. This file has what all of the screens share.
part home_view, dialogs_view

import time { Date }
import extra/term_ui as ui
import extra/tui { Style }
import ./app { App }
import ./forms { DetailsForm }

const strong = Style { bold: true }
const muted = Style { dim: true }
const alarm = Style { color: :red, bold: true }

// This runs again after every key or timer, so change the state only inside a handler.
pub fn show(edit state: App, today: Date) {
  ui.column(height: :fill, padding: (2, 0), () => {
    ui.label("Nobody Is Forgotten", style: strong)
    ui.separator()
    home_screen(edit state)
    ui.separator()
    ui.key_help()
  })

  open_dialog(edit state, today)
}
