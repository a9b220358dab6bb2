# Notes

## Open questions
None.

## Rules that must always hold
1. No overload is hidden from me. Every window is checked, whichever minute it starts at and however
   many rotations it spans.
2. I'm never shown a breach that didn't happen, and its hours are my real ones.
3. Each real minute counts once, however many duties overlap in it, and even when the clocks change.
4. A call-out breaks my rest, and the two halves never count as continuous rest.
5. None of my duties or limits is dropped or guessed at. If a line can't be read, I'm told which.
6. I can jump to every breach, and see its window and the duties behind it.
7. "Broken for" covers exactly the minutes at which one of that breach's windows ends.
8. A duty is blamed for too much work exactly when some of its work is in one of that breach's
   windows.

## Other rules
- A rest is judged by its whole length. For "11h of rest in any 24h", a window has to hold 11 hours
  that belong to rests of 11 unbroken hours or more, and a shorter break counts for nothing. Those
  hours may come from two such rests, one on each side of a shift or a call-out.
- The agreement says whether on-call is work, rest or neither. There's no default.
- Time outside the duties is time off, even before the first and after the last. To check the join
  with last year, she has to load the end of last year too.
- A day in a limit is 24 real hours, so a window is the same length all year.
- An offset with a minus has to be her clocks' own.
- Consecutive windows that break one limit are one breach, shown by its worst window, and by the
  earliest in a tie. Meeting a limit exactly isn't a breach.
- "Broken for" runs from the end of a breach's first window to the end of the next window that keeps
  the limit, which may be after her last duty. Its length is real time, in hours and minutes.
- A duty contributes to too little rest if it interrupts her rest anywhere between the full rests on
  either side of the worst window, even outside that window.
- For too much work, the duties with work in the worst window are counted and listed first, with
  `▓`. The others follow in order of time, with `░`. A lane's column that holds both shows `▓`.
  Only a duty that's partly in the worst window says how much is inside, as in "4h of 10h".
- The details and the list of breaches name the departments of all the duties that contribute.
- A jump to too much work shows all of its windows, with the cursor in the worst one's last minute.
- A call-out is work, whether or not an on-call period is listed around it.
- Any mistake in a file stops the program before it shows anything, with exit code 1. Mistakes
  include a time that the clocks skip or that isn't on a whole minute, a duty that doesn't end after
  it starts, and a limit that isn't less than its window. So does having no duties or no limits.
- Files have to be UTF-8. An agreement's lines may end in any of Unicode's line breaks, but only LF,
  CR LF and CR count toward a line's number. A limit that it repeats counts once.
- A length in an agreement is at most 100 years, so that every window can be dated.
- A schedule's other columns are ignored, but two columns with one name are refused. It may be
  separated by semicolons, tabs or bars, and its lines end in LF or CR LF.
- A quoted cell of several lines is refused if it holds what looks like another row, with a kind and
  a time between separators, as happens between two ditto marks.
- The Rotation row names the department of the duty that started most recently.
- Jumps wrap around at the ends. Once the cursor has left a breach, they go on from the cursor, and
  begin with any breaches in its own column.
- No length is given for the rest before she's first disturbed or after she last is, even during
  on-call that counts as rest, since the schedules don't say where it begins or ends.
- A window, a duty or a break of more than half a year is written with its years.
- The terminal has to be at least 60 columns by 18 rows. At any such size, the details give a
  breach's hours, worst window and "Broken for" in full, with a duty in sight, and the list of
  breaches gives each window's length in full. Other text may be cut off. The line of keys is left
  out while the details need its row.
