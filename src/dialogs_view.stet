// The forms and questions that cover a screen.
part of view

const dialog_width: ui.Length = :fixed(72)
const caption_width: ui.Length = :fixed(10)

// A dialog changes no request but the one that it was opened for, and no form changes a wait.
spec fn may_change(dialog: app.Dialog?, was: [Request], now: [Request]) -> Bool {
  match dialog {
    none => now == was
    some(:details(none, _)) => was.is_prefix_of(now)
    some(:details(some(index), _) | :news(index, _) | :remove_news(index, _, _)) =>
      circle.keeps_others(was, now, index)
        and circle.keeps_waiting_times(was, now)
        and circle.keeps_permissions(was, now)
    some(:sharing(index, _)) =>
      circle.keeps_others(was, now, index) and circle.keeps_waiting_times(was, now)
    some(:erase(index)) => now == was or (index < was.size and now == was.without(index))
  }
}

fn draw_dialog(edit state: App, today: Date) {
  claim may_change(old state.dialog, old state.circle.requests, state.circle.requests)

  // These let `show` be proved without looking inside each dialog.
  claim app.begins_no_questions(old state.screen, state.screen)
  claim Circle.erase called
    or (circle.keeps_waiting_times(old state.circle.requests, state.circle.requests)
      and circle.keeps_choices(old state.circle.requests, state.circle.requests))

  dialog = state.dialog else return
  match dialog {
    :details(index, form) => details_dialog(edit state, index, form, today)
    :erase(index) => erase_dialog(edit state, index)
    :news(index, form) => news_dialog(edit state, index, form, today)
    :remove_news(index, position, form) => remove_news_dialog(edit state, index, position, form)
    :sharing(index, form) => sharing_dialog(edit state, index, form, today)
  }
}

fn editing_keys(edit state: App, index: Size, today: Date) {
  if key(:char('e'), "edit") { state.open_details(index) }
  if key(:char('w'), "what may be shared") { state.open_sharing(index, today) }
}

// Returns true when Enter is pressed.
fn field(caption: Str, edit value: Text, hint: Str, max_rows: Size = 1) -> Bool {
  var is_entered = false
  ui.row(() => {
    ui.label(caption, style: strong, width: caption_width)
    is_entered = ui.text_input(caption, edit value, placeholder: hint, max_rows: max_rows)
  })

  is_entered
}

fn form_footer(edit state: App) {
  blank_row()
  if state.mistake is some(mistake) { ui.text(mistake.message, style: alarm) }
  ui.label("Tab next field   Enter save   Esc cancel", style: muted)
  if ui.is_pressed(:escape) { state.close_dialog() }
}

fn details_dialog(edit state: App, index: Size?, take form: DetailsForm, today: Date) {
  title = if index is none { "New request" } else { "Edit the request" }
  ui.dialog("details", title, width: dialog_width, () => {
    ui.text("These notes are for you. They are never printed.", style: muted)
    blank_row()
    entered = [
      field("Who", edit form.who, "a person or a family"),
      field("Need", edit form.need, "what to pray for", max_rows: 4),
      field("Topic", edit form.topic, "optional: requests on one topic are read together"),
      field("Date", edit form.event, "optional: the day of an event, as {today}"),
    ]

    ui.checkbox("urgent", "Urgent (Space)", edit form.is_urgent)
    state.dialog = :details(index, form)
    form_footer(edit state)
    if entered.has(true) or ui.is_pressed(:enter) { state.submit_details(index, form, today) }
  })
}

fn sharing_dialog(edit state: App, index: Size, take form: SharingForm, today: Date) {
  title = "What may be shared for {state.circle.requests[index].details.who}?"
  ui.dialog("sharing", title, width: dialog_width, () => {
    ui.text(
      "Type the exact words that they allow on the take-home sheet. Nothing else is printed, not even their name.",
      style: muted,
    )
    blank_row()
    entered = [
      field(
        "Wording",
        edit form.wording,
        "leave this empty to keep the request private",
        max_rows: 4,
      ),
      field(
        "Last day",
        edit form.last_day,
        "{forms.usual_permission_days} days from now, or type a date, as {today}",
      ),
    ]

    state.dialog = :sharing(index, form)
    form_footer(edit state)
    if entered.has(true) { state.submit_sharing(index, form, today) }
  })
}

fn erase_dialog(edit state: App, index: Size) {
  claim before Circle.erase(_, erased) { erased == index and key(:char('y'), _) returned true }

  ui.dialog("erase", "Erase this request for good?", gap: 1, () => {
    details = state.circle.requests[index].details
    ui.label("{details.who}: {phrases.on_one_row(details.need)}")
    key_row(() => {
      if key(:char('y'), "erase it") {
        state.circle.erase(index)
        state.close_dialog()
      }

      if key(:escape, "keep it") { state.close_dialog() }
    })
  })
}
