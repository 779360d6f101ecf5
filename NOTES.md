# Notes

## Open questions
None.

## Rules that must always hold
1. Every sitting has a place for the active request that has waited longest, however many are urgent or chosen.
2. A sitting is never longer than the leader asked for, and has no answered or resting request in it.
3. A skipped request keeps its waiting time.
4. By either way of printing, the sheet says nothing about a person except the words that they allowed. It never
   has news, a private request, or one whose permission has expired.
5. An expired permission is renewed or deleted only after the leader has chosen to go to it.
6. Every request's card opens at its top, with that person's wishes in sight, on every screen.
7. Urgency never lapses before the request has had a turn since it started. An active request whose urgency has
   lapsed is always among the follow-ups.
8. News, the answers to follow-up questions, and making or taking back a choice change nobody's waiting time or
   permission. A choice also changes no urgency, and nothing on the sheet.
9. A request stays chosen until it has a turn, is rested, answered or erased, or the leader takes the choice back.
10. What the leader has entered isn't lost, and requests that were changed elsewhere aren't saved over. The leader
    is told that a change wasn't saved exactly when saving it failed or was held back.
11. An orderly end leaves no sheet behind without telling the leader, within the limit that README.md gives.

## Other rules
These are the ones that neither SPEC.md nor README.md gives.

### Requests and sittings
- A request with no topic is grouped by the person's name. Being related never wins a place.
- A chosen request that doesn't fit is counted as chosen, and not again as dated or urgent.
- A rest isn't cut short by a request's date. Resting a request, or answering it and bringing it back, neither
  pauses nor restarts its urgency.
- A call stays on the list until it's marked as made, even if the request is answered or resting.
- Wherever a need is shown on one row, each run of line breaks is one space. Its card and what's saved keep them.

### News and follow-ups
- Spaces around an entry of news are dropped, and a blank one isn't added. Removing an entry takes effect when it's
  confirmed, and Esc doesn't bring it back. The news stays open, with whatever was typed on its line.
- The follow-ups' requests and their order are fixed at `o`. A date is asked about before urgency, and the questions
  never go back, so a date that comes to need following up after that waits for the next `o`.
- After `e` or `h`, a follow-up's question stays if it still applies. After `w`, it always stays.
- In a circle that was saved before urgency could lapse, urgency starts on the day that the circle is first shown,
  and that's saved at once. Neither `--sheet` nor an opening with no terminal starts it.

### Wordings and the sheet
- A permission holds from the day that it's recorded to the end of its last day.
- The characters that take no room are those of no width, such as controls and lone accents, and those that Unicode
  calls ignorable, such as a soft hyphen. A wording with nothing else that was saved earlier stays in the file, but
  isn't asked about for fresh permission. A name, a need or news that has only an invisible mark is accepted.
- Direction marks are left off the sheet's preview too, but stay in the saved wording.
- The sheet is in the order that requests were added, so that it doesn't give away topics. Its rows break only at
  spaces, so a wording that has none can run past 70 columns.

### A clock that's wrong or changed
- Waiting goes by the order in which requests were added or last had a turn, and the latest news is the entry that
  was added last, whatever the clock said.
- A permission or a rest that's dated after today doesn't count. Urgency that's dated after today holds until it's
  unticked, or lapses from that date. A turn that was taken before urgency started never counts toward its lapse.
- If the clock puts a chosen request back into an earlier rest, the choice is kept, but isn't shown or planned for
  until the request is active again.
- An open circle notices a new day within a second, even after the computer has slept.

### Opening, saving and ending
- A refused `--sheet` prints no sheet, says why, and exits with 1. `--sheet` never changes the folder. Opening a
  circle waits up to two seconds for one that's under way, and is then refused.
- Opening a circle removes any hidden draft that a crash left in its folder. A sheet that a crash left is removed if
  the opening stops at a damaged file or for want of a terminal, but not if it stops at an unknown time zone.
- A save that failed or was held back is tried again every two seconds. So saving resumes if a file that was changed
  elsewhere is put back as it was, or is removed. `q` works unless a change to the requests is unsaved.
- The requests and the sheet each have their own warning, and both can show. If only the sheet fails, the screen adds
  that the requests are saved. A sheet that can't be rewritten is removed.
- An identical copy of requests.json isn't a change from elsewhere, and nor are the bytes of a save that failed. A file
  that's gone is saved again with the next change, and a folder in its place counts as no file. If the file is there
  but can't be read, nothing is saved, and the sheet is removed with its warning.
- On holding back, a window removes the sheet only if it had saved one, or had taken over one that it found. At its
  end it removes any sheet in the folder, even if the requests can't be saved.
- Unsaved requests are tried once more at the end. If that fails, the program says so, and exits with 1 unless a signal
  ended it.
- If the sheet can't be removed at the end, or the disk can't say whether there is one, standard error says that it's
  still there and shouldn't be printed. The warning about a moved folder is given if the window still counted a sheet
  as its own, even if the leader had deleted the sheet or the whole folder. After either warning, `q` and `Q` exit
  with 1, while Ctrl-C and signals keep their usual exit codes.
