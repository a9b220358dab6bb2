# Rest Between Shifts

A terminal viewer for a worker who rotates among departments. It merges her shifts, on-call periods
and call-outs onto one timeline, charts her rolling hours beneath it, and finds every breach of the
limits in her own agreement, including those hidden where two schedules join.

    stet build
    tmp/main example/agreement.txt example/*.csv

The first file is the agreement, and the others are schedules. In this made-up year, press `n` three
times to see an overload at the join between Emergency and Surgery.

| Key | What it does |
|-|-|
| `n` `p` | Jump to the next or previous breach. `╞══` marks its window, and `▓` its duties |
| `b` | List all the breaches |
| `y` `m` `w` `d` | Show everything, a month, a week or one night |
| `+` `-` | Zoom in or out |
| `←` `→` or `h` `l`, and `[` `]` | Move the cursor, and turn the page |
| `↑` `↓` | Scroll the list of duties |
| `c` | Turn to the next chart, if they don't all fit |
| Esc | Clear the breach, and list the duties at the cursor |
| `?` `q` | Help, and quit |

Each limit has a chart, in which a bar shows the worst window that ends in its column. Taller is
worse, and a bar that crosses the line is a breach.

## The agreement

    clocks: Europe/London
    on-call: rest
    at most 72h of work in any 7d
    at most 816h of work in any 17w    # an average of 48 hours a week
    at least 11h of rest in any 24h

`on-call` is `work`, `rest` (until she's called out) or `neither`. Lengths are real time, written
as `45m`, `12h30`, `7d` or `17w`. The last limit means that every 24 hours have to hold 11 hours of
*full rest*: time that belongs to an unbroken rest of 11 hours or more. Shorter breaks don't count.

## A schedule

    kind,start,end,department,note
    shift,2026-10-24 08:00,2026-10-24 17:00,Surgery,
    on-call,2026-10-24 17:00,2026-10-25 08:00,Surgery,from home
    call-out,2026-10-25 01:30+01:00,2026-10-25 01:45+00:00,Surgery,theatre

It's a CSV file. `department` and `note` are optional, and the department is otherwise the file's
name. Times are by the agreement's clocks, unless they have an offset. One that happens twice when
the clocks go back needs its offset, as above.

## What's proved

Once the files have been read into real minutes, for any duties, in any order, and any limits:

- Every window that breaks a limit is part of a breach that's found, and no other window is.
- The window given for a breach really breaks its limit, and has exactly the work or rest given.
- A minute counts once, however many duties overlap in it.
- A break between two shifts or call-outs that's shorter than a limit's rest adds nothing to that
  rest, so the halves on either side of a call-out never add up.

src/check_spec.stet says what a limit means, minute by minute. The proofs don't rule out a crash.

Only tested: reading the files, turning local times into real minutes when the clocks change,
choosing which duties contribute to a breach, and everything on the screen. The time zone rules are
built in, so a country that changes its rules needs a new build.
