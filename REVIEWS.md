# Reviews

## 8 January 2027, at c703714
Three bugs were found. The first two need the circle's folder to be moved or replaced while it's open,
and the third is cosmetic. None was found in the rules for planning, choosing, permission or follow-ups.

**Tried,** in the built program, on a terminal of 80 by 24:
- Choosing, with too little room, in a search, twice over, and around marks, undos and bringing back.
  All five reminders with both warnings. Midnight, with the sheet saved and a form open.
- Pasted tabs, line breaks, control characters, emoji and right-to-left text. A need and an entry of news
  of 200 KB each. With 100,000 requests, the slowest step was typing a search, at about a second.
- Files that were cut short, empty, doubled, unwritable, replaced or reached through links. Circles from
  two earlier versions, one circle inside another, `--sheet` piped into the program, Ctrl-Z and SIGKILL.
- 36,000 random keys, clicks and resizes. Nothing panicked, and each run's sheet matched its permissions.

### Bugs
**1. If the folder is replaced, two copies can open it, and one undoes the other's saved changes.**
- Input: `circle` has Ann, who allows "Ann knee", and is open. Put a copy in its place, as restoring a
  backup does: `mv circle circle.old; cp -r circle.old circle`. Open `circle` in a second window, add Di,
  and clear Ann's wording. Press `+` in the first window, quit both, and run `--sheet`.
- Right: the second copy is refused, or the first doesn't save over it and says so. NOTES.md says that only
  one copy can have a circle open, that what's entered isn't lost (rule 6), and that a private request is
  never on the sheet (rule 3).
- Seen: both copies ran with no warning, and exited with 0. Di was gone, and `--sheet` printed "Ann knee".
  `--sheet` also ran while the first copy was open, where it should be refused.

**2. If the folder is renamed, quitting leaves the saved sheet without a word.**
- Input: Ann allows "Ann knee". Press `t`, `p` and Esc. Run `mv circle renamed`, and press `q`.
- Right: the sheet is removed, or standard error says that it's still there and the exit is 1 (rule 8).
- Seen: the exit was 0, nothing was said, and renamed/take-home-sheet.txt still had "Ann knee".
  If Ann's wording is cleared after the move, "Not saved" shows. But there's no warning about the sheet,
  then or after `Q`, and it stays in the folder.

**3. A line break in a need is shown as a question mark on its row.**
- Input: `n`, "Ann", Tab, "Knee operation", Ctrl-J, "Tuesday", and Enter twice. Pasting two lines does the same.
- Right: the row separates the lines by a space or the like. The field accepts line breaks, and a question
  mark changes what the note says.
- Seen: "Knee operation?Tuesday" in the plan. The list's rows do the same. What's saved is right.

### For the owner to decide
Each of these was seen, and may be what you want.
- **Should the program notice that requests.json was replaced while it's open?** A backup or a syncing tool
  could do that. The next change saves over it with no warning. A request that only the new file had was
  lost, and a wording that it had withdrawn was back on the sheet.
- **Should Ctrl-C ask first while a form is open?** It ends the program, and what was typed there is lost.
- **Expired words can still be printed in the three ways that README.md gives,** which you've accepted before.
  The saved sheet kept them past midnight under Ctrl-Z, until `fg`. SIGKILL left the sheet behind. Going
  back a day put an expired wording on `--sheet` again, and a change of time zone was enough for that.
- **Should a chosen request take the reserved place?** This is the open question in NOTES.md. With room for
  2, only one chosen request gets in while an unchosen one has waited longest. The first screen says so.
