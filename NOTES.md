# Notes

## Open questions
None.

## Rules that must always hold
1. No overload is hidden from me, and none is invented. Each limit is judged by itself. Every window
   or run that breaks it is in just one of its breaches, with my real hours, whichever minute it
   starts at and however many rotations it spans. No other window or run is.
2. Each real minute counts once, however many duties overlap in it, and even when the clocks change.
3. How I write my work never changes my hours, my runs or my breaches. I may split it into rows or
   departments, list it twice, or write an end in either way.
4. A call-out breaks my rest, and the two halves never count as continuous rest.
5. A date whose period I work right through always counts.
6. None of my duties or limits is dropped, guessed at or lost inside another row's cell. If a line
   can't be read, I'm told which.
7. I can jump to every breach, and see its window and the duties behind it. Zooming never loses my
   place among the breaches.
8. "Broken for" covers exactly the minutes at which one of that breach's windows ends.
9. A duty is blamed for too much work exactly when some of its work is in one of that breach's
   windows.

## Other rules

### Reading the files
- A time that isn't on a whole minute is refused. So are a duty that doesn't end after it starts,
  a limit that isn't less than its window, and having no duties in any schedule.
- Files have to be UTF-8. An agreement's lines may end in any of Unicode's line breaks, but only LF,
  CR LF and CR count toward a line's number. A schedule's lines end in LF or CR LF.
- A limit that's repeated counts once.
- A length in an agreement is at most 100 years, so that every window can be dated.
- A name in an agreement is matched exactly, capitals included, and needn't be used. Defining it
  twice is refused, even in the same words. So are a name that's never defined, a time that isn't
  HH:MM from 00:00 to 23:59, and more work than the period lasts on an ordinary day.
- A schedule may be separated by semicolons, tabs or bars. Its other columns are ignored, apart from
  `end date`.
- Two columns with one name are refused.
- In the heading `end date` and under it, any white space counts as a space, even a line break.
- Inside a quoted cell, a CR by itself also makes it a cell of several lines.
- If the clocks repeat a time alone, and only its second showing is after the start, the duty ends
  then. So London's `2026-10-25 01:30+01:00,01:30` lasts an hour.
- A time alone may end a duty in the year 10000.

### Finding breaches
- Meeting a limit exactly isn't a breach.
- A window's full rest may come from two rests, one on each side of a shift or a call-out.
- Each end of a date's period is the first moment at which her clocks show that time or later.
- Breaches whose windows end in the same minute go in the agreement's order of limits.

### Moving around
- A jump puts the cursor in the last minute of the breach's window. A jump to a breach of a "rest
  after" limit doesn't turn the charts.
- Jumps wrap around at the ends. Once the cursor has left a breach, they go on from the cursor, and
  begin with any breaches in its own column.
- `d` shows from 9 real hours before a midnight to 10 after it. At a breach, it's stretched to hold
  the cursor if the clocks have changed. Away from one, it takes the nearest midnight, and moves the
  cursor there if it would be outside that night.

### The screen
- "Broken for" lasts until the end of the next window that keeps the limit, which may be after her
  last duty. Its length is real time, in hours and minutes. Only a rolling limit's breach has one.
- Duties with `▓` are counted and listed first, and those with `░` follow in order of time. A lane's
  column that holds both shows `▓`. For too little rest in a rolling window, the list has no marks.
- For too much work, a duty that's partly in the worst window says how much is inside, as in
  "4h of 10h". Every other duty gives its whole length.
- The details and the list of breaches name the departments of all the duties that contribute.
- The timeline goes on past her last duty if a breach's window does.
- The Rotation row names the department of the duty that started most recently.
- No length is given for the rest before she's first disturbed or after she last is, even during
  on-call that counts as rest, since the schedules don't say where it begins or ends.
- A time outside the years 0 to 9999 has its real date in the header, the details and the list.
- A window, a duty or a break of more than half a year is written with its years.
- A limit on runs that doesn't fit in the details' title gets a line of its own.
- The help scrolls on a screen of fewer than 24 rows.
- The terminal has to be at least 60 columns by 18 rows. At any such size, the details give a
  breach's finding, window and any "Broken for" in full, with a duty in sight. The list of breaches
  gives each window's length in full, or for a run the name, as far as the screen has room. Other
  text may be cut off. The line of keys is left out while the details need its row.
