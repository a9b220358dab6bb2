# Notes

## Open questions
None.

## Rules that must always hold
1. No overload is hidden from me. Every window is checked, whichever minute it starts at and however
   many rotations it spans.
2. I'm never shown a breach that didn't happen, and its hours are my real ones.
3. Each real minute counts once, however many duties overlap in it, and even when the clocks change.
4. A call-out breaks my rest, and the two halves never count as continuous rest.
5. None of my duties or limits is dropped or guessed at. If a line can't be read, I'm told which.
6. I can jump to every breach, and see its window and the duties behind it.
7. "Broken for" covers exactly the minutes at which one of that breach's windows ends.
8. A duty is blamed for too much work exactly when some of its work is in one of that breach's
   windows.
9. Every run that's too long, or is followed by too little rest, is one breach of that limit,
   however many rotations it spans. No other run is.
10. Splitting my work into rows or departments, or listing it twice, never changes a run or the rest
    after it.
11. A limit on runs never changes the breaches of my other limits.
12. A duty gives me the same hours and the same breaches whichever way I write its end.
13. A date whose period I work right through always counts.
14. No row of mine vanishes into another row's cell.
15. Zooming never loses my place among the breaches.

## Other rules
- A rest is judged by its whole length. For "11h of rest in any 24h", a window has to hold 11 hours
  that belong to rests of 11 unbroken hours or more, and a shorter break counts for nothing. Those
  hours may come from two such rests, one on each side of a shift or a call-out.
- The agreement says whether on-call is work, rest or neither. There's no default.
- Time outside the duties is time off, even before the first and after the last. To check the join
  with last year, she has to load the end of last year too.
- A day in a limit is 24 real hours, so a window is the same length all year.
- An offset with a minus has to be her clocks' own.
- An end that's a time alone is refused if the clocks jump over it before they next show it, or if
  they repeat it and both showings are after the start. If only the second is, the duty ends then,
  so London's `2026-10-25 01:30+01:00,01:30` lasts an hour. It may end in the year 10000.
- Consecutive windows that break one limit are one breach, shown by its worst window, and by the
  earliest in a tie. Meeting a limit exactly isn't a breach.
- "Broken for" runs from the end of a breach's first window to the end of the next window that keeps
  the limit, which may be after her last duty. Its length is real time, in hours and minutes.
- A duty contributes to too little rest in a rolling window if it interrupts her rest anywhere
  between the full rests on either side of the worst window, even outside that window.
- For too much work, the duties with work in the worst window are counted and listed first, with
  `▓`. The others follow in order of time, with `░`. A lane's column that holds both shows `▓`.
  Only a duty that's partly in the worst window says how much is inside, as in "4h of 10h".
- The details and the list of breaches name the departments of all the duties that contribute.
- A jump to too much work shows all of its windows, with the cursor in the worst one's last minute.
- Each end of a date's period is the first moment at which her clocks show that time or later.
- A run's duties are those with work in one of its periods. One that only lengthens its first or
  last stretch of work moves the run's start or end, but isn't marked or counted.
- A run that's too long gives `▓` to its duties. Too little rest after a run gives `▓` to the duties
  that disturb her in the window, which are listed first, and `░` to the run's. Each gives its whole
  length. Neither kind of breach has a "Broken for".
- Breaches go in order of their windows' ends, and ties in the agreement's order of limits.
- A jump to a breach of a limit on runs shows the whole run and the window, with the cursor in the
  window's last minute. A "rest after" limit has no chart, so a jump to it doesn't turn the charts.
- The timeline goes on past her last duty if a breach's window does.
- A name in an agreement is matched exactly, capitals included. It may be defined after it's used,
  or never used. Defining it twice is refused, even in the same words. So are a name that's never
  defined, a time that isn't HH:MM from 00:00 to 23:59, more work than the period lasts on an
  ordinary day, and a number of dates that isn't a whole one from 1 to 1000.
- A call-out is work, whether or not an on-call period is listed around it.
- Any mistake in a file stops the program before it shows anything, with exit code 1. Mistakes
  include a time that the clocks skip or that isn't on a whole minute, a duty that doesn't end after
  it starts, and a limit that isn't less than its window. So does having no duties or no limits.
- Files have to be UTF-8. An agreement's lines may end in any of Unicode's line breaks, but only LF,
  CR LF and CR count toward a line's number. A limit that it repeats counts once.
- A length in an agreement is at most 100 years, so that every window can be dated.
- A schedule's other columns are ignored, apart from `end date`, but two columns with one name are
  refused. It may be separated by semicolons, tabs or bars, and its lines end in LF or CR LF.
- In the heading `end date` and under it, any white space counts as a space, even a line break.
- Inside a quoted cell, a CR by itself also makes it a cell of several lines.
- The Rotation row names the department of the duty that started most recently.
- Jumps wrap around at the ends. Once the cursor has left a breach, they go on from the cursor, and
  begin with any breaches in its own column. Esc doesn't move the cursor, so it keeps her place too.
- `d` shows from 9 real hours before a midnight to 10 after it. At a breach, it's stretched to hold
  the cursor if the clocks have changed. Away from one, it takes the nearest midnight, and moves the
  cursor there if it would be outside that night.
- No length is given for the rest before she's first disturbed or after she last is, even during
  on-call that counts as rest, since the schedules don't say where it begins or ends.
- A time outside the years 0 to 9999 has its real date in the header, the details and the list.
- A window, a duty or a break of more than half a year is written with its years.
- A limit on runs that doesn't fit in the details' title gets a line of its own. The help scrolls on
  a screen of fewer than 24 rows.
- The terminal has to be at least 60 columns by 18 rows. At any such size, the details give a
  breach's finding, window and any "Broken for" in full, with a duty in sight. The list of breaches
  gives each window's length in full, or for a run the name, as far as the screen has room. Other
  text may be cut off. The line of keys is left out while the details need its row.
