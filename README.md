# Rest Between Shifts

Rest Between Shifts is a terminal program for a worker who rotates among departments, such as a
hospital trainee. Each department's schedule may look reasonable, and still overload her where it
joins the next. The program puts all of her shifts, on-call periods and call-outs on one timeline,
and shows her each *breach* of the limits in her own agreement.

## Try it

The folder example/ has a made-up year. Run these commands from the top of the project, in a
terminal of at least 60 columns by 18 rows:

    stet build
    tmp/main example/agreement.txt example/*.csv

The first file is the agreement, and the others are schedules. The program opens on the whole year,
and says that it has 15 breaches. Press `n` three times to jump to the third. At 80 by 24, it looks
like this:

    Rest Between Shifts  Fri 6 Nov 2026 20:29 GMT                        15 breaches
                        Fri 30      Sun 1 Mon 2 Tue 3 Wed 4 Thu 5 Fri 6 Sat 7 Sun 8
    4h a column        ─┴───────────┴─────┴─────┴─────┴─────┴─────┴────▼┴─────┴─────
    Rotation           ▏Emergency                       ▏Surgery
    Shifts                         ▓▓▓▓  ▓▓▓▓  ▓▓▓▓  ▓▓▓▓▓▓   ▓▓▓   ▓▓▓▓
    On call
    Call-outs
    Unbroken rest      ····50h·····                        15h   15h    ···59h30····
    Breaches                 ╞════════════════════════════!════════════!
    ≤72h work/7d       ______________________________________________▁▁▁▁▁▁▁▁▁▁▁____
     80h at cursor     ▄▄▄▄▄▄▄▄▄▃▃▃▃▃▃▃▃▃▃▄▄▄▄▄▅▅▆▆▆▆▆▇▇▇███████████████████████████
    ≤224h work/28d     _____________________________________________________________
     196h at cursor    ▇▇▇▇▇▇▇▇▇▇▆▆▆▆▆▇▇▇▇▇▇▇▇▇▇▇▇▇▇▇▇▇▇▇▇▇▇▇▇▇▇▇▇▇▇▇▇▇▇▇▇▇▇▇▇▇▇▇▇▇▇
    ≥11h rest/24h      _________________________________▂▄▅▅▄▁______________________
     11h30 at cursor   ▇▇▇▇▅▂      ▂▅▇████████████████████████▇▆▆▆▆▆▆▆▇████▆▄▁
    ≥35h rest/7d       _____________________________________________▁▁▁▁▁▁▁▁▁▁▁▁▁___
     23h30 at cursor   ▃▃▃▃▃▃▃▃▃▃▂▂▂▂▂▂▂▂▃▃▃▃▄▄▄▄▅▅▅▅▆▆▆▆▇▇▇▇███████████████████████
    ── Breach 3 of 15: at most 72h of work in any 7d ───────────────────────────────
    80h of work, 8h over: Fri 30 Oct 20:30 – Fri 6 Nov 20:30
    Broken for 39h29: Fri 6 Nov 12:31 – Sun 8 Nov 04:00
    7 duties in Emergency + Surgery, with any overlaps counted once:
    ▓ shift    12h30  Sat 31 Oct 20:00 – Sun 1 Nov 08:30   Emergency  night        ┃
    ▓ shift    12h30  Sun 1 Nov 20:00 – Mon 2 Nov 08:30    Emergency  night
    ? help  q quit  n p breaches  b list  ←→ move  +- zoom  y year  d one night

- **The bottom explains the breach.** She may work 72 hours in any 7 days, and she worked 80 in the
  7 days up to 20:30 on 6 November. Any such stretch of time is a *window*, and this is the breach's
  worst. "Broken for" says how long her 7-day total stayed over the limit. The duties come from both
  Emergency and Surgery, so neither schedule shows the overload by itself. Press `↓` to see the rest
  of them.
- **The top is the timeline.** `▼` is the cursor, whose time is on the first line. `╞══` marks the
  window, and `▓` the duties behind it. Each `!` is the end of a breach's worst window. Elsewhere,
  `░` marks the other duties of a longer overload, or the run of nights before a short rest.
- **The middle has a chart for each of her four limits.** A bar shows the worst window that ends in
  its column. Taller is worse, which means more work or less rest. The line `___` is the limit, and
  a bar that crosses it is a breach.

| Key | What it does |
|-|-|
| `n` `p` | Jump to the next or previous breach |
| `b` | List all the breaches |
| `y` `m` `w` `d` | Show everything, a month, a week or one night |
| `+` `-` | Zoom in or out |
| `←` `→` or `h` `l`, and `[` `]` | Move the cursor, and turn the page |
| `↑` `↓` | Scroll the list of duties |
| `c` | Turn to the next chart, if they don't all fit |
| Esc | Clear the breach, and list the duties at the cursor |
| `?` `q` | Help, and quit |

While the cursor is where a jump left it, neither Esc nor any zoom moves it, and `n` and `p` go on
to that breach's neighbors.

## Her own files

She writes one agreement and one or more schedules, and names them in that order, as above. If a
file has a mistake, the program says what and where it is, and exits with code 1 before it shows
anything.

### The agreement

An agreement is a text file. It has to give her clocks, what on-call counts as, and at least one
limit:

    clocks: Europe/London
    on-call: rest
    at most 72h of work in any 7d
    at most 816h of work in any 17w    # an average of 48 hours a week
    at least 11h of rest in any 24h

`clocks` is her city's time zone. `on-call` is `work`, `rest` (until she's called out) or `neither`.
A call-out is always work. Lengths are written as `45m`, `12h30`, `7d` or `17w`. They're real time,
so a day is 24 hours even when the clocks change.

These three are *rolling limits*, which are checked over every window, whichever minute it starts
at. The last means that every 24 hours have to hold 11 hours of *full rest*, which is time that
belongs to an unbroken rest of 11 hours or more. Shorter breaks don't count.

### A schedule

A schedule is a CSV file, with a row for each duty:

    kind,start,end,department,note
    shift,2027-02-01 08:00,17:00,Surgery,
    shift,2027-02-02 20:00,08:30,Surgery,night
    on-call,2027-02-05 17:00,2027-02-08 08:00,Surgery,from home
    call-out,2027-02-06 01:30,02:45,Surgery,theatre

`department` and `note` are optional, and the department is otherwise the file's name. Times are by
the agreement's clocks, unless they have an offset.

An `end` may be a time alone, as a rota gives it. The duty then ends the next time after its start
that her clocks show that time. So these shifts end on the 1st and the 3rd, and one from 08:00 to
08:00 ends the next morning. The time is HH:MM, and `24:00` means `00:00`. A duty of several days
needs its full end, as the on-call period has here. One file may mix the two forms.

### What to load

**Time that she hasn't loaded counts as time off,** whether it's before her schedules, between them
or after them. So a long window needs the weeks before, too. With the 17-week limit above, 13 weeks
of 60 hours give no breach by themselves, since the other four weeks seem to be free.

**A schedule with only its header is accepted** beside others that have duties, and there's no
warning. So she should check that none of her files was cut off.

## Nights in a row, and the rest after them

An agreement can also limit a run of nights, or of any other kind of date that she defines:

    nights have 3h of work between 23:00 and 06:00
    at most 4 nights in a row
    at least 46h of rest after 1 or more nights

The first line defines a name, which is any one word, and the lines may be in any order. Each date
has a *period* between those times, by her clocks, which ends on the next date unless the second
time is later than the first. The date *counts* if its period holds at least that much work, in real
minutes. It also counts if she works every minute of its period, however the clocks shorten it.
Otherwise it needs the full amount, even on a short night. A date whose period the clocks skip
altogether never counts.

So `long-days have 10h01 of work between 00:00 and 00:00` counts dates with over ten hours of work.
The rows can't say which day a piece of work belongs to, so a shift is split where it crosses a
period's edge. She should pick a time that her long days don't cross.

A *run* is consecutive dates that count. It starts with the unbroken stretch of work that holds its
first period's first minute of work, and ends with the stretch that holds its last period's last, so
a night until 08:30 ends at 08:30. Its duties are those with work in one of its periods. The numbers
of dates in the limits are from 1 to 1000.

Work in a run's last period, or straight on from it, is part of the run, and doesn't break the rest
after it. So only a rolling limit catches a day shift that begins as her night ends.

- **In a row.** A run of more dates than the limit is one breach, whose window is the run, and whose
  duties have `▓`. Over each period that counts, the chart's bar is that date's place in its run,
  and a column shows its highest.
- **Rest after.** A run of at least that many dates is owed that much rest from its end, and that
  time is the window. If she's disturbed in it, that's one breach, and her rest lasted until then.
  The duties that disturb her have `▓`, and the run's have `░`. This limit has no chart.

## Rarer cases

**Her time zone** has to be a known name with a slash that doesn't begin with `Etc/`, or else
`UTC` or `Etc/UTC`. Any other is refused, since one such as `GMT` leaves out summer time.

**When the clocks change,** a time that they skip is refused. One that happens twice needs its
offset, as in `call-out,2026-10-25 01:30+01:00,2026-10-25 01:45+00:00`.

**An offset with a minus** has to be the one that her clocks have at the time, so that a range such
as `18:00-08:00` isn't mistaken for one.

**A time alone** is refused if the start has an offset that isn't her clocks' own. It's also
refused, as it would be with its date, if the clocks are about to skip it or show it twice.

**An end's date** is only read from `end`, and no other column is taken for it. So a time alone is
refused if its row has anything under `end date`, whatever that heading's capitals, spaces, hyphens
and underscores. A date under any other heading, such as `until`, is ignored.

**A quoted cell of several lines** is refused if it holds the file's separator twice or more,
whatever else it says, and in the header too. It can't be told from a row that's caught between two
stray quotes, such as ditto marks (`"`). So she should put such a note on one line. With fewer
separators, all that's between the quotes is read as one cell.

**The night of a midday breach.** If a jump has left the cursor between 10:00 and 14:59, `d` shows
the night before, from 15:00 on the previous date through to the cursor.

## What's proved

The proofs begin once the files have been read into real minutes, and stop before anything is drawn.
They hold for any duties, in any order, and any mix of limits. They don't rule out a crash.

These things are proved about rolling limits, such as `at most 72h of work in any 7d`:

- Every window that breaks a limit is part of a breach that's found, and no other window is.
- Consecutive windows that break a limit are exactly one breach. It's shown by the worst of them, or
  the earliest in a tie, with that window's exact hours of work or rest.
- "Broken for" covers exactly the minutes at which one of that breach's windows ends.
- A minute counts once, however many duties overlap in it.
- A break between shifts or call-outs counts for nothing if it's shorter than the rest that the limit
  asks for. So two short halves on either side of a call-out never add up to a full rest. A half
  that's long enough by itself still counts.
- A duty is blamed for too much work exactly when some of its work is in one of that breach's
  windows, and for the worst window exactly when it has work in that one. It's blamed for too little
  rest exactly when it disturbs her between the full rests on either side.
- Every rolling limit has totals for a chart. At any zoom, the total for a column is that of the
  worst window that ends in it, and is over the limit exactly when one of those windows breaks it.

These are proved about limits on runs, such as `at most 4 nights in a row`, once each date's period
has been worked out:

- A date counts exactly when its period holds enough work, or she works right through it. One whose
  period has no minutes doesn't.
- Every run that's too long, or is followed by too little rest, is exactly one breach of that limit,
  and no other run is.
- A breach's run, its window and its number of dates or minutes of rest are exact. They depend only
  on the minutes in which she works or is disturbed, and not on her rows or departments.
- A duty is blamed for a run exactly when it has work in one of its periods, and for the rest after
  it exactly when it disturbs her in the window.
- The number for a chart's column is the highest place in a run of any date whose period meets it.

These are proved about the timeline and the jumps:

- The timeline holds every duty that was read and no other, with each kind's exact minutes.
- Each break lasts from one disturbance to the next, counting on-call as the agreement says. The
  longest break in a stretch of time is exact.
- Breaches are in order of their windows' ends. While the cursor is where a jump left it, the next
  jump goes to that breach's neighbor, so jumping again and again visits them all in turn. Showing
  one night leaves the cursor there. That the other zooms do is only tested.
- The range of time that a jump shows has the breach's whole window. It also has all the other
  windows of an overload, the whole stretch between full rests, or the whole run.

src/workload_spec.stet, src/rolling_spec.stet and src/runs_spec.stet say what the limits mean,
minute by minute, and `Audit.new` has most of the claims.

The proofs rely on three things that are checked each time the files are loaded, and not proved:

- There's at least one duty, and no limit is counted twice.
- A window with too little rest meets just one stretch between full rests.
- The dates' periods are in order, and reach past both ends of her duties.

## What's only tested

- **Reading the files** is tested to see that every row and limit is read or else refused by its
  line, and that all of them are checked. Every known zone's name is tried as the clocks. Rows of
  generated text are tried between stray quotes.
- **Turning local times into real minutes** is tested at every minute around a change of the clocks
  in four zones. The time zone rules are built in, so a country that changes its rules needs a new
  build.
- **An end that's a time alone** is tested to give the same duty as a full end. Every time is tried
  against the clocks, from starts around nine of their changes. Just one step of it is proved, which
  is picking the start's date or the next.
- **Each date's period** is tested against the clocks at every minute around nine changes, which
  include a skipped date and a repeated one.
- **The order of breaches that end in the same minute** is tested on generated duties.
- **Drawing** is tested on generated duties. The lanes, the charts and their shading are compared
  cell by cell with the proved numbers, and the details line by line, including which duties they
  count and list first. Breaches of generated lengths are read back whole at generated sizes. The
  axis, the rest of the layout and the list of breaches are tested on examples.
- **The keys,** panning, zooming and resizing are tested, and so is which breach a jump picks once
  the cursor has moved. Generated zooms and Esc are tried between two jumps, and a breach's night is
  tried at each half hour around nine changes of the clocks.
- **The built program** is run on a real terminal, with 200,000 duties, and with a run of 10,000
  years.
