# Notes

## Open questions
- **Does "needing a call" count as a turn?** Here it does. The request goes to the back of the line,
  and stays on the list of calls until the call is made. Otherwise it would hold the reserved place
  at every sitting until someone phoned.
- **Does a rest end?** Here it ends by itself after four weeks, so that nobody is forgotten.
- **How long does permission last?** Here it's 90 days, unless the person chooses another last day.
- **Who is on the sheet?** Here it's every active request with permission, whether or not it was in
  the last sitting. Answered ones are left off, since nobody agreed to have that news printed.

## Rules that must always hold
1. Every sitting has a place for the active request that has waited longest, however many are urgent.
2. A skipped request keeps its waiting time.
3. A private request, or one whose permission has expired, is never on the printed sheet.
4. The sheet says nothing about a person except the words that they allowed.
5. A sitting is never longer than the leader asked for, and has no answered or resting request in it.
6. What the leader has entered isn't lost, and if it can't be saved, they're told.
