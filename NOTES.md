# Notes

## Open questions
None.

## Rules that must always hold
1. Every sitting has a place for the active request that has waited longest, however many are urgent or chosen.
2. A skipped request keeps its waiting time.
3. A private request, or one whose permission has expired, is never on the sheet, by either way of printing.
4. The sheet says nothing about a person except the words that they allowed.
5. A sitting is never longer than the leader asked for, and has no answered or resting request in it.
6. What the leader has entered isn't lost. They're told that it wasn't saved exactly when saving it failed
   or was held back.
7. An expired permission is renewed or deleted only after the leader has chosen to go to it.
8. An orderly end leaves no sheet behind without telling the leader, within the limit that README.md gives.
9. Urgency never lapses before the request has had a turn since it started.
10. An active request whose urgency has lapsed is always among the follow-ups.
11. News and the answers to follow-up questions change nobody's waiting time or permission.
12. News never reaches the sheet, by either way of printing.
13. Choosing a request, or taking that back, changes nobody's waiting time, urgency or permission, and nothing
    on the sheet.
14. A request stays chosen until it has a turn, is rested, answered or erased, or the leader takes the choice back.
15. Requests that were changed elsewhere aren't saved over, and the leader is told when a save is held back.
16. Every request's card opens with that person's wishes in sight.

## Other rules
- Waiting is by the order in which requests were added or last had a turn, whatever the clock said.
- A request keeps its waiting time through a rest, an edit, and being answered and brought back.
  A call that's noted outside a sitting isn't a turn.
- Needing a call counts as a turn, so that mark sends a request to the back of the line.
- A skipped request goes on holding the reserved place, even if chosen or urgent ones fill all the others.
- A rest ends after four weeks, and isn't cut short by a request's date. The leader can bring the request
  back sooner from the list.
- A date counts from 7, 14 or 35 days before, for a weekly, fortnightly or monthly circle, up to the
  day itself.
- Urgency starts on the day that the form is saved with Urgent newly ticked, or at a follow-up's `y`. It lapses
  once more than 14 days have passed and the request has had a turn on a later day than it started.
- Only a turn that's taken after urgency starts counts toward its lapse, whatever date a wrong clock gave an
  earlier one. Urgency that a wrong clock dated after today holds until it's unticked, or lapses from that date.
- Resting a request, or answering it and bringing it back, neither pauses nor restarts its urgency.
- In a circle that was saved before urgency could lapse, it starts on the day that the circle is first shown,
  and that's saved at once. Neither `--sheet` nor an opening with no terminal starts it.
- The latest news is the entry that was added last, whatever the clock said. Spaces around an entry are dropped.
- Removing an entry takes effect when it's confirmed, and Esc doesn't bring it back. The news stays open, with
  whatever was typed on its line.
- An active request needs following up if its urgency has lapsed, or if its date is before today and it has no
  news dated after that date. Private and expired requests count too.
- The follow-ups' requests and their order are fixed at `o`, and the questions never go back. So a date that comes
  to need following up during the question about urgency waits for the next `o`.
- A request that has had a turn today gets no priority for its date or urgency until tomorrow.
  Choosing it still gives it a place.
- Among chosen requests only the wait counts, and not a date or urgency. One that doesn't fit is counted as
  chosen, and not again as dated or urgent.
- If a change of the clock puts a chosen request back into an earlier rest, the choice is kept, but isn't shown
  or planned for until the request is active again.
- A request with no topic is grouped by the person's name. Being related never wins a place.
- A sitting's plan is fixed when it begins. Stopping early counts as skipping the rest.
- A call stays on the list until it's marked as made, even if the request is answered or resting.
- A wording counts as empty if it has only spaces and characters that take no room: those of no width, such as
  controls and lone accents, and those that Unicode calls ignorable, such as a soft hyphen. One that was saved
  earlier stays in the file, but its request is private, and isn't asked about for fresh permission.
- Direction marks are left off the sheet and its preview, but stay in the saved wording.
- The computer's date is trusted, so setting it back can revive an expired permission.
- Permission lasts 90 days, unless the person chooses another last day.
- A permission holds from the day that it's recorded to the end of its last day. A permission or a
  rest that's dated after today doesn't count.
- Private and expired requests still come up in sittings, with a warning not to share them.
  A card begins with the person's wishes, however long the notes are.
- Wherever a need is shown on one row, each run of line breaks is one space. That's in the plan, on the list,
  in a sitting's summary and in the question before erasing. Its card and what's saved keep the breaks.
- On every screen, a card starts at its top whenever it comes to show another request.
- The circle always opens on the first screen, which says how many requests need fresh permission.
  The questions begin only at `f`, there or on the sheet's preview.
- Only active requests are asked about for fresh permission. A "no" deletes the wording, and no answer has an undo.
- Outside the screen that asks for fresh permission, the form for one that has run out isn't accepted
  until its last day is changed or cleared, or its words are removed.
- The sheet has every active request with permission, whether or not it was in the last sitting.
  Answered requests stay off it.
- The sheet's rows break only at spaces, so a wording that has none can run past 70 columns.
- The sheet is in the order that requests were added, so that it doesn't give away topics.
- While the program is open, it keeps a saved sheet up to date, or removes it if it can't be rewritten.
  It notices a new day within a second, even after the computer has slept.
- The saved sheet is removed when the program ends by `q`, `Q`, Ctrl-C, a request to terminate or the
  closing of its window, even if the requests can't be saved. "Ready to print" says to print it first.
- Ctrl-C ends the program at once, even in a form.
- Ctrl-Z leaves the saved sheet, so that a leader with one window can print it. It isn't kept up to date
  while the program is suspended.
- A sheet that a crash or a power cut left is brought up to date at the next opening. It's removed if
  that opening stops at a damaged file or for want of a terminal. A refused second copy leaves it alone,
  and so does an opening that stops at an unknown time zone.
- If the sheet can't be removed at the end, or the disk can't say whether there is one, standard error
  says that it's still there and shouldn't be printed. `q` and `Q` then exit with 1. Ctrl-C and signals
  keep their usual exit codes.
- The warning about a moved folder is given if the window had saved a sheet or taken one over, unless it has
  withdrawn that since. It's given even if the leader had deleted the sheet or the whole folder.
- Only one copy of the program can have a circle open, unless its folder is swapped for another.
  A damaged file is reported and left alone.
- `--sheet` is refused while the circle is open: it prints no sheet, says why, and exits with 1.
  It never changes the folder.
- Opening a circle waits up to two seconds for a `--sheet` that's under way, and is then refused.
- Opening a circle removes any hidden draft that a crash left in its folder.
- While the requests can't be saved, the screen says "Not saved", and `Q` replaces `q`. They're tried once
  more at the end. If that fails, it says so, and exits with 1 unless a signal ended it.
- The requests were changed elsewhere if their file's bytes aren't those that the program last read or wrote.
  A save of its own that failed may have landed, so those bytes count too. A folder in the file's place counts
  as no file.
- After holding back, it looks again every two seconds, so saving resumes if the file is put back as it was,
  or is removed. If no change was held back, `q` still works.
- On holding back, a window removes the sheet only if it had saved one, or had taken over one that it found.
  At its end it removes any sheet in the folder, as always.
- If the requests' file is there but can't be read, nothing is saved. The sheet is removed, with its own warning.
- A sheet that can't be written has its own warning. If only the sheet fails, that adds that the requests
  are saved, and `q` works. If both fail, both are reported. Either is retried every two seconds.
