# Notes

## Open questions
- **Should Ctrl-Z remove the saved sheet too?** Here it doesn't, since that's how a leader with one window
  gets to print the file. But a program that's left suspended past a last day can't take the words off.

## Rules that must always hold
1. Every sitting has a place for the active request that has waited longest, however many are urgent.
2. A skipped request keeps its waiting time.
3. A private request, or one whose permission has expired, is never on the sheet, by either way of printing.
4. The sheet says nothing about a person except the words that they allowed.
5. A sitting is never longer than the leader asked for, and has no answered or resting request in it.
6. What the leader has entered isn't lost. They're told that it wasn't saved exactly when saving it failed.
7. An expired permission is renewed or deleted only after the leader has chosen to go to it.
8. An orderly end leaves no sheet behind without telling the leader.

## Other rules
- Waiting is by the order in which requests were added or last had a turn, whatever the clock said.
- A request keeps its waiting time through a rest, an edit, and being answered and brought back.
  A call that's noted outside a sitting isn't a turn.
- Needing a call counts as a turn, so that mark sends a request to the back of the line.
- A skipped request goes on holding the reserved place, even if urgent needs fill all the others.
- A rest ends after four weeks, and isn't cut short by a request's date. The leader can bring the request
  back sooner from the list.
- A date counts from 7, 14 or 35 days before, for a weekly, fortnightly or monthly circle, up to the
  day itself. A request stays urgent until it's edited.
- A request that has had a turn today gets no priority for its date or urgency until tomorrow.
- A request with no topic is grouped by the person's name. Being related never wins a place.
- A sitting's plan is fixed when it begins. Stopping early counts as skipping the rest.
- A call stays on the list until it's marked as made, even if the request is answered or resting.
- The computer's date is trusted, so setting it back can revive an expired permission.
- Permission lasts 90 days, unless the person chooses another last day.
- A permission holds from the day that it's recorded to the end of its last day. A permission or a
  rest that's dated after today doesn't count.
- Private and expired requests still come up in sittings, with a warning not to share them.
  A card begins with the person's wishes, however long the notes are.
- The circle always opens on the first screen, which says how many requests need fresh permission.
  The questions begin only at `f`, there or on the sheet's preview.
- Only active requests are asked about for fresh permission. A "no" deletes the wording.
- Outside the screen that asks for fresh permission, the form for one that has run out isn't accepted
  until its last day is changed or cleared, or its words are removed.
- The sheet has every active request with permission, whether or not it was in the last sitting.
  Answered requests stay off it.
- The sheet's rows break only at spaces, so a wording that has none can run past 70 columns.
- The sheet is in the order that requests were added, so that it doesn't give away topics.
- While the program is open, it keeps a saved sheet up to date, or removes it if it can't be rewritten.
  It notices a new day within a second, even after the computer has slept.
- The saved sheet is removed when the program ends by `q`, `Q`, Ctrl-C, a request to terminate or the
  closing of its window, even if the requests can't be saved. "Ready to print" says to print it first.
- A sheet that a crash or a power cut left is brought up to date at the next opening. It's removed if
  that opening stops at a damaged file or for want of a terminal. A refused second copy leaves it alone.
- If the sheet can't be removed at the end, or the disk can't say whether there is one, standard error
  says that it's still there and shouldn't be printed. `q` and `Q` then exit with 1. Ctrl-C and signals
  keep their usual exit codes.
- Only one copy of the program can have a circle open. A damaged file is reported and left alone.
- `--sheet` is refused while the circle is open: it prints no sheet, says why, and exits with 1.
  It never changes the folder.
- Opening a circle waits up to two seconds for a `--sheet` that's under way, and is then refused.
- Opening a circle removes any hidden draft that a crash left in its folder.
- While the requests can't be saved, the screen says "Not saved", and `Q` replaces `q`. They're tried once
  more at the end. If that fails, it says so, and exits with 1 unless a signal ended it.
- A sheet that can't be written has its own warning. If only the sheet fails, that adds that the requests
  are saved, and `q` works. If both fail, both are reported. Either is retried every two seconds.
