# Reviews

## 8 January 2027, at a09fc4f

One bug, in reading a schedule. Unless a case says otherwise, the clocks are Europe/London, on-call
is rest, and the only limit is `at least 11h of rest in any 24h`.

### Bug: a mistyped row between two ditto marks is dropped, with no warning

    kind,start,end,note
    shift,2027-02-01 08:00,17:00,"
    call-out,2027-02-02 1:00,02:00,"
    shift,2027-02-02 08:00,17:00,

**Right answer:** the file is refused by its line, with exit code 1. NOTES.md's rule 5 says that no
duty is dropped, and that she's told of a line that can't be read. NOTES.md also says that a quoted
cell of several lines is refused if it has a kind and a time between separators, as this one does.

**What it did:** it opened with "0 breaches". The call-out breaks her night: with `01:00` and no
ditto marks, there's a breach of `0h of full rest, 11h short`.

It takes both the ditto marks and the slip. The same file is refused if the call-out's end is written
in full, as `2027-02-02 02:00`, so the two forms of an end differ here. A misspelled kind is lost
with either form: `callout,2027-02-02 01:00,2027-02-02 02:00,"` as line 3 gives "0 breaches" too.

### For the owner to decide

Each of these follows README.md or NOTES.md, but could hurt her.

1. **The spring change of the clocks can hide a run of nights.** Take
   `nights have 7h of work between 23:00 and 06:00` and `at most 4 nights in a row`. Seven nights of
   20:00 to 08:30, starting on 24 to 30 March 2027, give 0 breaches, as the 27th's period has only
   six hours. With `3h` it's `7 in a row, 3 over`. The split also gives a breach of
   `at least 46h of rest after 1 or more nights` in the middle of those nights. Should a period that
   she works right through always count?
2. **No rest at all after a night isn't a breach of "rest after", but one minute is.** Take
   README.md's nights and its limit of 46h after them. `shift,2027-02-01 20:00,08:00` and then another
   department's `shift,2027-02-02 08:00,17:00` give 0 breaches. If the second starts at 08:01, it's
   `1m of rest, 45h59 short`. Only a rolling limit would catch the first. Should it be a breach?
3. **A column for the end's date is ignored.** Under `kind,start,end,end date`, the row
   `shift,2027-02-05 20:00,08:00,2027-02-08` gives 0 breaches, as it ends the next morning. With its
   full end it's 60 hours, and a breach. Should a time alone be refused beside such a column?
4. **A day that starts in the repeated hour lasts one hour.** `shift,2026-10-25 01:30+01:00,01:30`
   gives 0 breaches, though on other dates equal times mean a whole day. Should it be refused?

NOTES.md's open question does no such harm. A time alone that the clocks skip or show twice is
refused by its line, with a clear message.

### What was tried

All of it was on the built program, in a terminal.

- **A separate minute-by-minute model,** on 260 random schedules in eleven zones, nearly all around a
  change of the clocks. They mixed both forms of end, all four kinds of limit and all three meanings
  of on-call. Each breach's finding, window, "Broken for" and duties matched. Another 20, in Havana
  in November 2026, couldn't be compared: the model's zone data (2025b) has a change of the clocks
  then, and the program's (2026f) has none.
- **Odd times:** `24:00`, equal times, ranges, AM and PM, zone names, foreign offsets, fractions of a
  second, the edges of the skipped and repeated hours, and the years 0 and 9999.
- **Odd files:** empty, cut off in a time, given twice, through a link or a pipe, with a second
  header, lone CRs, stray quotes, or escape codes in a note.
- **Rests that just meet a limit,** on both sides of a shift and of a call-out.
- **5,000 random keys** among resizes down to 1 by 1, and limits of 100 years. Nothing crashed.
- **200,000 duties,** which loaded in 0.6 s. Jumps, zooms and the list took up to 0.4 s.
