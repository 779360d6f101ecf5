import unicode/wrapping
import ./request { Details, Mark }
import ./samples { circle_of, day, quiet, share }

const top_lines = "For your prayers\n8 January 2027\n"

test "the sheet has the allowed words and nothing else" {
  var circle = circle_of([
    Details { who: "Ann", need: "Cancer", topic: "Health", event: day(1), is_urgent: true },
    quiet("Private"),
    quiet("Expired"),
    quiet("Answered"),
    quiet("Resting"),
    quiet("Bo"),
  ])

  share(edit circle, 0, "A friend who is unwell", last_day: 0)
  share(edit circle, 2, "Expired", last_day: -1)
  for index in 3..6 { share(edit circle, index, "Person {index}") }
  circle.mark(3, :answered, day(0))
  circle.mark(4, :resting, day(0))
  circle.mark(5, :needs_call, day(0))
  expect text(circle, day(0)) == top_lines + "\n* A friend who is unwell\n\n* Person 5\n"
}

test "a clock that's set far back doesn't revive an old permission" {
  var circle = circle_of([quiet("Ann")])
  share(edit circle, 0, "Ann", last_day: -1)
  expect text(circle, day(-20_000)).contains("no requests to take home")
}

test "long wording is wrapped, and can't send commands to a printer" {
  var circle = circle_of([quiet("Ann")])
  share(edit circle, 0, "word ".repeat(14) + "\nnext\tline")
  expect text(circle, day(0)) == top_lines + "\n*{" word".repeat(13)}\n  word\n  next line\n"
  share(edit circle, 0, "a\x1b[2Jb\x0c")
  expect text(circle, day(0)).chars.all(char => char == '\n' or not char.is_unsafe_to_print())
}

type Offset = Int where -2 <= it <= 2
data Entry { last_day: Offset?, mark: Mark }

test "only current permissions of active requests are printed" (entries: List<Entry>, on: Offset) {
  var circle =
    circle_of(entries.map(_ => Details { who: "secret", need: "secret", topic: "secret" }))
  for index, entry in entries {
    if entry.last_day is some(last_day) {
      share(edit circle, index, "<{index}>", last_day: last_day)
    }

    circle.mark(index, entry.mark, day(-2))
  }

  page = text(circle, day(on))
  expect not page.contains("secret")
  for index, entry in entries {
    is_allowed = entry.last_day is some(last_day) and on <= last_day
    expect page.contains("<{index}>") == (is_allowed and entry.mark is not :answered | :resting)
  }
}

test "a row is filled to exactly 68 columns, and a longer word is kept whole" {
  expect wrapped_line("x".repeat(66) + " a b") == ["x".repeat(66) + " a", "b"]
  expect wrapped_line("x".repeat(67) + " a") == ["x".repeat(67), "a"]
  expect wrapped_line("a " + "x".repeat(500) + " b") == ["a", "x".repeat(500), "b"]
}

table Piece  | text: Str {
  space      | " "
  tab        | "\t"
  line_break | "\n"
  star       | "*"
  short      | "Zoë"
  phrase     | "for strength and peace in the weeks ahead "
  wide       | "お祈りをお願いします"
}

fn spelled(pieces: [Piece]) -> Text { pieces.map(piece => piece.text).join("") }

test "rows break where the library breaks them" (pieces: List<Piece>, other: Text) {
  line = made_safe(spelled(pieces) + other)
  expect wrapped_line(line)
    == wrapping.at_spaces(line, 68.0, word => F64(unicode.display_width(word)))
}

fn squeezed(words: Str) -> Text { words.words().list().join(" ") }

test "a reader finds each wording whole, under a star of its own" (entries: List<List<Piece>>) {
  wordings = entries.map(pieces => spelled(pieces)).filter(wording => not wording.is_blank())
  var circle = circle_of(wordings.map(_ => quiet("Ann")))
  for index, wording in wordings { share(edit circle, index, wording) }

  found = text(circle, day(0)).split_text("\n* ").map(words => squeezed(words))
  expect found[1..] == wordings.map(wording => squeezed(wording))
}

test "just the direction marks are left off, and other unsafe characters are still replaced" {
  marks = "\u{61c}\u{200e}\u{200f}\u{202a}\u{202b}\u{202c}\u{202d}\u{202e}\u{2066}\u{2067}\u{2068}\u{2069}"
  for code in 11..0x2100 {
    char = Char.of(u32(code)) else panic("these are all characters")
    printed = if marks.chars.any(mark => mark == char) {
      ""
    } else if char.is_unsafe_to_print() {
      "\u{fffd}"
    } else {
      "{char}"
    }

    expect wrapped("a{char}b") == ["a{printed}b"]
  }
}
