// The take-home sheet.
import printf
import time { Date }
import unicode
import ./circle { Circle }
import ./phrases
import ./request { Request, looks_empty }

const text_columns = 68

// The words that a request puts on the sheet, if any.
spec fn printable(held: Request, today: Date) -> Text? {
  permission = held.permission else return none
  if looks_empty(permission.wording) { return none }

  is_current =
    permission.given.day_number() <= today.day_number() <= permission.last_day.day_number()
  if is_current and held.is_active(today) { permission.wording } else { none }
}

pub fn text(circle: Circle, today: Date) -> Text {
  claim result == lay_out(circle.requests.filter_map(held => printable(held, today)), today)

  lay_out(allowed_wordings(circle.requests, today), today)
}

// Choosing a request, or taking that back, changes no day's sheet. This is only here for its claim,
// which can't itself call methods that edit.
pub fn ignores_choice(was: Circle, index: Size, is_chosen: Bool, day: Date) -> Bool {
  require index < was.requests.size
  claim result

  var circle = copy was
  circle.set_chosen(index, is_chosen)
  text(circle, day) == text(was, day)
}

// These stay in the order that they were added. Grouping them would give away their topics.
fn allowed_wordings(requests: [Request], today: Date) -> List<Text> {
  claim result == requests.filter_map(held => printable(held, today))

  // Whatever is printed, someone has allowed, and their last day hasn't passed.
  claim every wording in result {
    any held in requests {
      held.permission is some(allowed) and allowed.wording == wording and today <= allowed.last_day
    }
  }

  claim every wording in result { not looks_empty(wording) }

  requests.filter_map(held => held.shared_wording(today))
}

fn heading(today: Date) -> Text { "For your prayers\n{phrases.long_date(today)}\n" }

// A blank line and a star set each entry apart, and its later rows are indented.
spec fn entry(rows: [Text]) -> [u8] {
  first = rows.first() else return "\n"
  "\n* " + first.bytes + "\n" + rows[1..].flat_map(row => "  " + row.bytes + "\n")
}

// This is given nothing but the wordings, so it can't print a name, a note or a status.
fn lay_out(wordings: [Text], today: Date) -> Text {
  claim result
    == heading(today)
      + if wordings.is_empty() {
        "\nThere are no requests to take home today.\n".bytes
      } else {
        wordings.flat_map(wording => entry(wrapped(wording)))
      }

  var page = heading(today)
  if wordings.is_empty() { page.add("\nThere are no requests to take home today.\n") }

  for wording in wordings { add_entry(edit page, wrapped(wording)) }
  page
}

fn add_entry(edit page: Text, rows: [Text]) {
  claim page == old page + entry(rows)

  page.add("\n")
  for number, row in rows { page.add("{if number == 0 { "*" } else { " " }} {row}\n") }
}

fn wrapped(wording: Str) -> List<Text> {
  // Every word is there, whole and in order, and no others are.
  claim result.flat_map(row => row.word_list())
    == wording.lines().flat_map(line => made_safe(line).word_list())

  // No row has a line break or a command for the printer, so none can pass for another entry.
  claim every row in result { is_plain(row) }

  wording.lines().flat_map(line => wrapped_line(made_safe(line)))
}

spec fn is_plain(row: [u8]) -> Bool {
  every byte in row { byte >= ' ' and byte != 127 }
}

fn made_safe(line: Str) -> Text {
  claim is_plain(result)
  claim result.chars.remaining()
    == line.replace("\t", " ").chars
      .remaining()
      .filter(char => not is_direction_mark(char))
      .map(char => if char.is_unsafe_to_print() { '\u{fffd}' } else { char })

  printf.replace_control_chars(without_direction_marks(line.replace("\t", " ")))
}

fn is_direction_mark(char: Char) -> Bool {
  char is '\u{61c}' | '\u{200e}' | '\u{200f}' | '\u{202a}'..='\u{202e}' | '\u{2066}'..='\u{2069}'
}

fn without_direction_marks(line: Str) -> Text {
  claim result.chars.remaining()
    == line.chars.remaining().filter(char => not is_direction_mark(char))

  var kept = ""
  for char in line.chars {
    invariant kept.chars.remaining()
        + _rest.chars.remaining().filter(each => not is_direction_mark(each))
      == line.chars.remaining().filter(each => not is_direction_mark(each))

    if not is_direction_mark(char) { kept.push_char(char) }
  }

  kept
}

// This does what `wrapping.at_spaces` does, which makes no claim about the words that it keeps.
fn wrapped_line(line: Str) -> List<Text> {
  claim result.flat_map(each => each.word_list()) == line.word_list()
  claim if is_plain(line) {
    every each in result { is_plain(each) }
  }

  var rows = List<Text>(), row = "", width = 0
  for word in line.words() {
    invariant rows.flat_map(each => each.word_list()) + row.word_list() + _rest.remaining()
      == line.word_list()
    invariant every each in _rest.remaining() {
      each.word_list() == [each] and (is_plain(each) or not is_plain(line))
    }

    word_width = unicode.display_width(word)
    if row.is_empty() {
      (row, width) = (word, word_width)
    } else if width + 1 + word_width <= text_columns {
      row.add(" {word}")
      width += 1 + word_width
    } else {
      rows.push(row)
      (row, width) = (word, word_width)
    }
  }

  rows.push(row)
  rows
}
