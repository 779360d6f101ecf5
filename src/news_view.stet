// What the leader has heard about a request.
part of view

const passage_columns = 67
const passage_rows = 10

// Some or all of the entry at this position. A list can't scroll within an item, so an entry that's
// taller than the list is shown as several.
data Passage { position: Size, text: Text }

fn news_key(edit state: App, index: Size) {
  if key(:char('h'), "news") { state.dialog = :news(index, NewsForm {}) }
}

fn news_dialog(edit state: App, index: Size, take form: NewsForm, today: Date) {
  claim circle.keeps_waiting_times(old state.circle.requests, state.circle.requests)
  claim circle.keeps_permissions(old state.circle.requests, state.circle.requests)
  claim circle.keeps_others(old state.circle.requests, state.circle.requests, index)

  title = "News of {state.circle.requests[index].details.who}"
  passages = passages_of(state.circle.requests[index].news)
  ui.dialog("news", title, width: dialog_width, () => {
    is_entered = field("News", edit form.words, "what you've heard, which is never printed")
    blank_row()
    news_list(passages, edit form.selected)
    blank_row()
    ui.label("Enter save   Esc cancel   ↑ ↓ choose an entry   Ctrl-X remove it", style: muted)
    state.dialog = :news(index, form)
    if passages.get(form.selected) is some(passage) and ui.is_pressed(:char('x'), mods: :ctrl) {
      state.dialog = :remove_news(index, passage.position, form)
    }

    if ui.is_pressed(:escape) { state.close_dialog() }
    if is_entered { state.submit_news(index, form, today) }
  })
}

fn passages_of(entries: [request.News]) -> List<Passage> {
  var passages = List<Passage>()
  for position, entry in entries {
    rows = tui.wrap([tui.Run { text: phrases.news(entry) }], passage_columns)
    for some_rows in rows.chunks(passage_rows) {
      text = some_rows.flat_map(row => row.map(run => copy run.text)).join("")
      passages.push(Passage { position, text: text.trim_end() })
    }
  }

  passages
}

// The line keeps the focus, so that news is never taken for commands.
fn news_list(passages: [Passage], edit selected: Size) {
  if passages.is_empty() { return ui.label("There's no news yet.", style: muted) }

  selected = ui.list(
    "entries",
    passages.size,
    selected,
    takes_focus: false,
    height: :at_most(passage_rows),
    at => ui.text(passages[at].text),
  )
}

fn remove_news_dialog(edit state: App, index: Size, position: Size, form: NewsForm) {
  claim before Circle.remove_news(_, about, removed) {
    about == index and removed == position and key(:char('y'), _) returned true
  }

  ui.dialog("remove news", "Remove this entry for good?", width: dialog_width, gap: 1, () => {
    ui.label(phrases.news(state.circle.requests[index].news[position]))
    key_row(() => {
      if key(:char('y'), "remove it") {
        state.circle.remove_news(index, position)
        state.dialog = :news(index, form)
      }

      if key(:escape, "keep it") { state.dialog = :news(index, form) }
    })
  })
}
