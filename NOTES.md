# Notes

## Open questions
- **What does "11 hours of continuous rest in any 24" mean for a window that opens in the middle of
  a rest?** Read literally, even a nine-to-five job fails, in the window from 01:00 to 01:00. So a
  rest is judged by its whole length, and a window has to hold 11 hours that belong to rests of 11
  unbroken hours or more. A shorter break counts for nothing.
- **Is an on-call period work or rest?** Agreements differ, so hers has to say. There's no default.
- **What did she do before the first duty and after the last?** The program takes it as time off.
  To check the join with last year, she has to load the end of last year too.
- **Is a day in a limit 24 real hours, or a day on the clock?** It's 24 real hours, so that a window
  is the same length all year.

## Rules that must always hold
1. No overload is hidden from me. Every window is checked, whichever minute it starts at and however
   many rotations it spans.
2. I'm never shown a breach that didn't happen, and its hours are my real ones.
3. Each real minute counts once, however many duties overlap in it, and even when the clocks change.
4. A call-out breaks my rest, and the two halves never count as continuous rest.
5. None of my duties or limits is dropped or guessed at. If a line can't be read, I'm told which.
6. I can jump to every breach, and see its window and the duties behind it.
