# Reviews

## 8 January 2027, at c703714
Three bugs were found. The first two need the circle's folder to be moved or replaced while it's open,
and the third is cosmetic. None was found in the rules for planning, choosing, permission or follow-ups.

**Tried,** in the built program, on a terminal of 80 by 24:
- Choosing, with too little room, in a search, twice over, and around marks, undos and bringing back.
  All five reminders with both warnings. Midnight, with the sheet saved and a form open.
- Pasted tabs, line breaks, control characters, emoji and right-to-left text. A need and an entry of news
  of 200 KB each. With 100,000 requests, the slowest step was typing a search, at about a second.
- Files that were cut short, empty, doubled, unwritable, replaced or reached through links. Circles from
  two earlier versions, one circle inside another, `--sheet` piped into the program, Ctrl-Z and SIGKILL.
- 36,000 random keys, clicks and resizes. Nothing panicked, and each run's sheet matched its permissions.

### Bugs
**1. If the folder is replaced, two copies can open it, and one undoes the other's saved changes.**
- Input: `circle` has Ann, who allows "Ann knee", and is open. Put a copy in its place, as restoring a
  backup does: `mv circle circle.old; cp -r circle.old circle`. Open `circle` in a second window, add Di,
  and clear Ann's wording. Press `+` in the first window, quit both, and run `--sheet`.
- Right: the second copy is refused, or the first doesn't save over it and says so. NOTES.md says that only
  one copy can have a circle open, that what's entered isn't lost (rule 6), and that a private request is
  never on the sheet (rule 3).
- Seen: both copies ran with no warning, and exited with 0. Di was gone, and `--sheet` printed "Ann knee".
  `--sheet` also ran while the first copy was open, where it should be refused.

**2. If the folder is renamed, quitting leaves the saved sheet without a word.**
- Input: Ann allows "Ann knee". Press `t`, `p` and Esc. Run `mv circle renamed`, and press `q`.
- Right: the sheet is removed, or standard error says that it's still there and the exit is 1 (rule 8).
- Seen: the exit was 0, nothing was said, and renamed/take-home-sheet.txt still had "Ann knee".
  If Ann's wording is cleared after the move, "Not saved" shows. But there's no warning about the sheet,
  then or after `Q`, and it stays in the folder.

**3. A line break in a need is shown as a question mark on its row.**
- Input: `n`, "Ann", Tab, "Knee operation", Ctrl-J, "Tuesday", and Enter twice. Pasting two lines does the same.
- Right: the row separates the lines by a space or the like. The field accepts line breaks, and a question
  mark changes what the note says.
- Seen: "Knee operation?Tuesday" in the plan. The list's rows do the same. What's saved is right.

### For the owner to decide
Each of these was seen, and may be what you want.
- **Should the program notice that requests.json was replaced while it's open?** A backup or a syncing tool
  could do that. The next change saves over it with no warning. A request that only the new file had was
  lost, and a wording that it had withdrawn was back on the sheet.
- **Should Ctrl-C ask first while a form is open?** It ends the program, and what was typed there is lost.
- **Expired words can still be printed in the three ways that README.md gives,** which you've accepted before.
  The saved sheet kept them past midnight under Ctrl-Z, until `fg`. SIGKILL left the sheet behind. Going
  back a day put an expired wording on `--sheet` again, and a change of time zone was enough for that.
- **Should a chosen request take the reserved place?** This is the open question in NOTES.md. With room for
  2, only one chosen request gets in while an unchosen one has waited longest. The first screen says so.

## 8 January 2027, at c705743
A second look at the same code, where the first didn't go. Two small bugs were found, and neither loses data
or prints words that weren't allowed. The three above are still open.

**Tried,** in the built program, on a terminal of 80 by 24 unless it says otherwise:
- 150 random circles, at 80 by 50, against a separate model of what's only tested: the reading order, the
  grouping by topic, the reminders' counts but for calls, and the order of the questions at `o` and `f`.
  Their dates were at the edges of each rule. All agreed, and so did each `--sheet`.
- Job control with a saved sheet: Ctrl-Z and then `bg`, `kill`, `exit` or closing the window, and SIGHUP ignored.
  The sheet was removed each time. Midnight during a sitting, and an undo after it. 40 marks, all undone.
- Scrolling the cards, the plan, the preview and tall entries of news. Undo and yank from one person's form
  in another's. Invisible characters, long names, and dates in the years 27 and 9999.
- Twelve settings of TZ, odd folder names, other programs' files that look like drafts, odd JSON, and a limit
  on file size. With 2,000 requests and 42,000 entries of news, typing and saving a line took about a second.

### Bugs
**1. After an erasure, the next person's card opens part-way down, with "Private" out of sight.**
- Input: add Ann, who allows "Ann knee", and then Bo, who is private. Give each a need of six lines, so that
  their cards scroll. Press `l`, Tab, ↓, ↓, `x` and `y`, which erases Ann.
- Right: Bo's card starts with "Private. Pray without sharing the details." NOTES.md says that a card begins
  with the person's wishes, however long the notes are. It does if Ann is marked answered instead.
- Seen: Bo's card is scrolled as far as Ann's was. It shows his name and his notes, and no warning.

**2. A pasted wording with an invisible mark isn't private once its words are deleted.**
- Input: paste U+200E and then "Pray for Tom" as Tom's wording, and save it. That's the left-to-right mark,
  which text copied from a message can have. Press `l`, `w`, Backspace 12 times, and Enter. Quit, and
  run `--sheet`.
- Right: Tom is private, with no entry on the sheet. The field shows nothing, and the form says that an
  empty one keeps the request private.
- Seen: his card says "May be shared until 8 April 2027", and the sheet has the entry "* �". The only sign in
  the form is that its hint doesn't come back. A 13th Backspace, or Ctrl-U, does make him private.

### For the owner to decide
Each of these was seen, and may be what you want.
- **Should an answer at `f` be possible to take back?** The next person's question appears at once, with the
  same keys. With two expired requests, `y` pressed twice put both back on the sheet for 90 days. `n` pressed
  twice deleted both wordings for good, and `u` did nothing.
- **Should invisible marks be left off the sheet?** README.md says that unsafe characters become �, and that
  includes the marks for the direction of text. The form and the card showed "Please pray for Ann Lee after her
  operation", with U+202A and U+202C around the name, and the preview and the sheet had "�Ann Lee�". Hebrew
  with U+200F fared the same, and a pasted U+2028 gave "line�two" in place of a new line.
- **Should a sheet that a crash left be removed when the time zone is unknown?** After SIGKILL, opening with
  `TZ=Nowhere/X` reported the zone and exited with 1. The sheet stayed, unmentioned. NOTES.md has it removed
  when an opening stops at a damaged file or for want of a terminal, and doesn't name this case.
- **Should a search ignore spaces around it, and look in the allowed words?** "Zoe " with a space after it
  didn't find Zoë, and "knee operation" didn't find a need with a line break between those words. Words that
  are only in a wording aren't found, so a line on the sheet can't be searched for.
