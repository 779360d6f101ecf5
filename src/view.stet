// What the screen shows, and what each key does. This file has what all of the screens share.
part home_view
part sitting_view
part list_view
part sheet_view
part permission_view
part follow_up_view
part dialogs_view
part news_view

import time { Date }
import extra/term_ui as ui
import extra/tui { Style }
import ./app { App, Warning }
import ./circle { Circle }
import ./follow_up
import ./forms { DetailsForm, NewsForm, SharingForm }
import ./listing { Listing, Shelf }
import ./phrases
import ./plan
import ./request { Details, Mark, Request }
import ./sheet
import ./sitting { Sitting }

const strong = Style { bold: true }
const muted = Style { dim: true }
const accent = Style { color: :cyan, bold: true }
const allowed = Style { color: :green }
const caution = Style { color: :yellow }
const alarm = Style { color: :red, bold: true }

// This runs again after every key or timer, so change the state only inside a handler.
pub fn show(edit state: App, today: Date) {
  // No key can change a permission but by these three, which claim just what they store.
  claim never uses Circle.set_permission except [App.submit_sharing, App.renew, App.keep_private]

  // Only the screen that asks for fresh permission offers another 90 days.
  claim never uses App.renew except [permission_screen]
  claim never uses App.open_renewal except [permission_screen]

  // The questions begin only when the leader presses f.
  claim if state.screen is :asking_permission(_) {
    (old state.screen) is :asking_permission(_) or ui.is_pressed(:char('f')) returned true
  }

  // Outside them, a permission changes only in a dialog, and it takes w or x to open one of those.
  claim circle.keeps_permissions(old state.circle.requests, state.circle.requests)
    or (old state.screen) is :asking_permission(_)
    or (old state.dialog) is some(:sharing(_, _) | :erase(_))
    or any key(pressed, _) returned is_down { is_down and pressed is :char('w' | 'x') }

  // The follow-ups begin only when the leader presses o.
  claim if state.screen is :following_up(_) {
    (old state.screen) is :following_up(_) or ui.is_pressed(:char('o')) returned true
  }

  // Outside a sitting, no key loses a request or changes a wait, unless it confirms an erasure.
  claim (old state.screen) is :sitting(_)
    or Circle.erase called
    or circle.keeps_waiting_times(old state.circle.requests, state.circle.requests)

  // Anywhere, it takes one of the sitting's keys.
  claim Circle.erase called
    or circle.keeps_waiting_times(old state.circle.requests, state.circle.requests)
    or any key(pressed, _) returned is_down { is_down and pressed is :char('p' | 'c' | 'u') }

  // No choice is made or ended but by i, a mark, an undo or an erasure. A skip leaves it.
  claim Circle.erase called
    or circle.keeps_choices(old state.circle.requests, state.circle.requests)
    or any key(pressed, _) returned is_down {
      is_down and pressed is :char('i' | 'p' | 'c' | 'a' | 'r' | 'u')
    }

  claim never uses Circle.set_chosen except [choice_key]
  claim never uses Circle.erase except [erase_dialog]
  claim never uses Circle.remove_news except [remove_news_dialog]
  claim never uses Circle.restart_urgency except [urgency_keys]
  claim never uses request_card except [scrolling_card]

  ui.column(height: :fill, padding: (2, 0), () => {
    ui.row(() => {
      ui.label("Nobody Is Forgotten", style: strong)
      ui.spacer()
      ui.label(phrases.long_date(today), style: muted)
    })

    ui.separator()
    file_warnings(state.warnings)
    match state.screen {
      :home => home_screen(edit state, today)
      :sitting(current) => sitting_screen(edit state, current, today)
      :asking_permission(index) => permission_screen(edit state, index, today)
      :following_up(questions) => follow_up_screen(edit state, questions[0], today)
      :list(shown) => list_screen(edit state, shown, today)
      :sheet => sheet_screen(edit state, today)
    }
  })

  draw_dialog(edit state, today)
}

fn file_warnings(warnings: Map<Warning, Text>) {
  for warning in Warning.all {
    reason = warnings.get(warning) else continue
    ui.text(warning_text(warning, reason), style: alarm)
  }

  if warnings.keys() == [:sheet_behind] { ui.text("The requests are saved.") }
}

fn warning_text(warning: Warning, reason: Str) -> Text {
  match warning {
    :changed_elsewhere => "The circle was changed elsewhere, so quit and open it again."
    :not_saved => "Not saved: {reason}"
    :sheet_behind => "The take-home sheet couldn't be updated, so don't print it: {reason}"
  }
}

// Shows a key and what it does, and returns true when it's pressed.
fn key(pressed: tui.Key, does: Str) -> Bool {
  key_hint(pressed, does)
  ui.is_pressed(pressed)
}

fn key_hint(listed: tui.Key, does: Str) {
  name = match listed {
    :char(' ') => "Space"
    :char(letter) => "{letter}"
    :enter => "Enter"
    :escape => "Esc"
    else => panic("no screen uses this key")
  }

  ui.styled_text([tui.Run { text: name, style: accent }, tui.Run { text: " {does}" }], wraps: false)
}

// A row of `key` calls. The library's own help has one row, which is too few for these screens.
fn key_row(keys: fn()) { ui.row(gap: 3, keys) }

fn blank_row() { ui.label("") }

// Fills the room between a screen's heading and its keys.
fn framed_card(requests: [Request], index: Size, today: Date) {
  blank_row()
  ui.panel("", height: :fill, padding: (2, 1), () => scrolling_card(requests, index, today))
}

// A scroll keeps its place for as long as its name stays the same. An erasure gives an index to
// another request, so the name has the count too.
fn scrolling_card(requests: [Request], index: Size, today: Date, takes_focus: Bool = true) {
  ui.scroll(
    "card {index} of {requests.size}",
    takes_focus,
    () => request_card(requests[index], today),
  )
}

// Shows one request. The wishes come first, where no notes or news can push them out of sight.
fn request_card(held: Request, today: Date) {
  sharing_wishes(held.wishes(), today)
  blank_row()
  ui.text(held.details.who, style: strong)
  ui.text(held.details.need)
  blank_row()
  ui.text(phrases.facts(held, today).join(" · "), style: muted)
  if held.news.first() is some(latest) { ui.text(phrases.news(latest)) }
}

fn sharing_wishes(permission: request.Permission?, today: Date) {
  given =
    permission else return ui.text("Private. Pray without sharing the details.", style: caution)
  if given.holds_on(today) {
    ui.text(
      "May be shared until {phrases.long_date(given.last_day)}, in these words:",
      style: allowed,
    )
  } else {
    ui.text("Permission has run out. Ask before sharing these words again:", style: caution)
  }

  ui.text("“{given.wording}”")
}

// Shows a request on one row, with a remark at the right.
fn request_row(held: Request, remark: Str) {
  ui.row(gap: 2, () => {
    ui.label(held.details.who, style: strong, width: :fixed(18))
    ui.label(phrases.on_one_row(held.details.need), width: :fill)
    ui.label(remark, style: muted, width: :fixed(19))
  })
}
