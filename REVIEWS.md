# Reviews

## 8 January 2027, at a09fc4f

One bug, in reading a schedule. Unless a case says otherwise, the clocks are Europe/London, on-call
is rest, and the only limit is `at least 11h of rest in any 24h`.

### Bug: a mistyped row between two ditto marks is dropped, with no warning

    kind,start,end,note
    shift,2027-02-01 08:00,17:00,"
    call-out,2027-02-02 1:00,02:00,"
    shift,2027-02-02 08:00,17:00,

**Right answer:** the file is refused by its line, with exit code 1. NOTES.md's rule 5 says that no
duty is dropped, and that she's told of a line that can't be read. NOTES.md also says that a quoted
cell of several lines is refused if it has a kind and a time between separators, as this one does.

**What it did:** it opened with "0 breaches". The call-out breaks her night: with `01:00` and no
ditto marks, there's a breach of `0h of full rest, 11h short`.

It takes both the ditto marks and the slip. The same file is refused if the call-out's end is written
in full, as `2027-02-02 02:00`, so the two forms of an end differ here. A misspelled kind is lost
with either form: `callout,2027-02-02 01:00,2027-02-02 02:00,"` as line 3 gives "0 breaches" too.

### For the owner to decide

Each of these follows README.md or NOTES.md, but could hurt her.

1. **The spring change of the clocks can hide a run of nights.** Take
   `nights have 7h of work between 23:00 and 06:00` and `at most 4 nights in a row`. Seven nights of
   20:00 to 08:30, starting on 24 to 30 March 2027, give 0 breaches, as the 27th's period has only
   six hours. With `3h` it's `7 in a row, 3 over`. The split also gives a breach of
   `at least 46h of rest after 1 or more nights` in the middle of those nights. Should a period that
   she works right through always count?
2. **No rest at all after a night isn't a breach of "rest after", but one minute is.** Take
   README.md's nights and its limit of 46h after them. `shift,2027-02-01 20:00,08:00` and then another
   department's `shift,2027-02-02 08:00,17:00` give 0 breaches. If the second starts at 08:01, it's
   `1m of rest, 45h59 short`. Only a rolling limit would catch the first. Should it be a breach?
3. **A column for the end's date is ignored.** Under `kind,start,end,end date`, the row
   `shift,2027-02-05 20:00,08:00,2027-02-08` gives 0 breaches, as it ends the next morning. With its
   full end it's 60 hours, and a breach. Should a time alone be refused beside such a column?
4. **A day that starts in the repeated hour lasts one hour.** `shift,2026-10-25 01:30+01:00,01:30`
   gives 0 breaches, though on other dates equal times mean a whole day. Should it be refused?

NOTES.md's open question does no such harm. A time alone that the clocks skip or show twice is
refused by its line, with a clear message.

### What was tried

All of it was on the built program, in a terminal.

- **A separate minute-by-minute model,** on 260 random schedules in eleven zones, nearly all around a
  change of the clocks. They mixed both forms of end, all four kinds of limit and all three meanings
  of on-call. Each breach's finding, window, "Broken for" and duties matched. Another 20, in Havana
  in November 2026, couldn't be compared: the model's zone data (2025b) has a change of the clocks
  then, and the program's (2026f) has none.
- **Odd times:** `24:00`, equal times, ranges, AM and PM, zone names, foreign offsets, fractions of a
  second, the edges of the skipped and repeated hours, and the years 0 and 9999.
- **Odd files:** empty, cut off in a time, given twice, through a link or a pipe, with a second
  header, lone CRs, stray quotes, or escape codes in a note.
- **Rests that just meet a limit,** on both sides of a shift and of a call-out.
- **5,000 random keys** among resizes down to 1 by 1, and limits of 100 years. Nothing crashed.
- **200,000 duties,** which loaded in 0.6 s. Jumps, zooms and the list took up to 0.4 s.

## 8 January 2027, a second review, at 2440e46

No new bug. The one above, with the ditto marks, is still there. The clocks are Europe/London, and
on-call is rest.

### For the owner to decide

None of these breaks a written rule, but each could hurt her.

1. **Zooming to one night can make `n` skip a breach, or stick on one.** Take
   `at most 12h of work in any 24h` and `at least 11h of rest in any 24h`, with
   `shift,2027-02-01 20:00,13:00` and `shift,2027-02-08 20:00,13:00`. `n` alone visits all four
   breaches. `n d n d n` visits 1, 3 and 1, and never either breach of rest. `d` also shows the empty
   night after the breach, with neither its window nor its shift in sight. Ends of 12:01 and 15:00
   skip in the same way, and with 10:01 or 12:00 those keys never leave breach 1. Jumps do go on from
   the cursor, as NOTES.md says, but she only zoomed. Should `d` keep her place among the breaches?
2. **Cutting her rest shorter can remove a breach of "rest after".** Take README.md's
   `long-days have 10h01 of work between 07:00 and 07:00`,
   `at least 46h of rest after 1 or more long-days` and `shift,2027-02-01 08:00,20:00`. Adding
   `shift,2027-02-02 07:00,15:00` gives `11h of rest, 35h short`. If that shift starts at 06:30, there
   are 0 breaches, as it joins the run. The same goes for `call-out,2027-02-02 02:00,03:00` in its
   place. Should the rest be owed from the end of the work that made the date count?
3. **A long day that starts early may not count as one.** With those long-days and
   `at most 4 long-days in a row`, shifts of 06:00 to 17:00 on 1 to 5 February 2027 give 0 breaches.
   From 07:00 to 18:00 they give `5 in a row, 1 over`. README.md says that the line "counts days of
   over ten hours". Should it warn that the period has to begin by her earliest start?
4. **A schedule with only its header is accepted in silence, beside others.** Take
   `at least 11h of rest in any 24h`, shifts of 08:00 to 17:00 on 1 and 2 February 2027, and a second
   file with `call-out,2027-02-02 01:00,02:00`. That's a breach. If the second file is cut off after
   its header, there are 0 breaches, though a wholly empty file is refused. Should she be told?
5. **A window that's longer than her schedules is filled with time off.** With README.md's
   `at most 816h of work in any 17w`, "an average of 48 hours a week", one rotation of 13 weeks at 60
   hours a week gives 0 breaches. Only NOTES.md says that she has to load the weeks before it. Should
   README.md or the screen say so?

### What was tried

All of it was on the built program, in a terminal.

- **The drawn screen against a separate model,** on 4,500 screens from 90 random schedules in eight
  zones, after random jumps, zooms, moves and resizes. The lanes, the axis labels, the lengths of
  rests, the `!` marks, the readings at the cursor and which bars cross the line all matched. The
  model had rolling limits only.
- **The offsets of 518 zones,** at noon on every day of 2023 and 2024, which matched Python's.
- **The lists,** at 60 by 18, 80 by 24 and 200 by 60: picking among 367 breaches, reopening the list,
  and scrolling to each of a breach's 183 duties. Also a resize with the list open.
- **The terminal:** Ctrl-Z and `fg`, a resize while stopped, Ctrl-C, three signals, closing it, and
  redirected input and output.
- **Files as spreadsheets save them:** a byte-order mark, unnamed and repeated columns, each
  separator, cells of several lines and the line numbers after them, and wide characters.
- **Mistakes:** swapped arguments, a folder, a file name that isn't UTF-8, odd zone names, lengths
  and dashes, and a year typed as 0227 or 9027.
