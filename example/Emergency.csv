kind,start,end,note
shift,2026-08-05 08:00,2026-08-05 17:00,induction
shift,2026-08-06 08:00,2026-08-06 18:00,
shift,2026-08-07 08:00,2026-08-07 18:00,
shift,2026-08-10 14:00,2026-08-11 00:00,late
shift,2026-08-11 14:00,2026-08-12 00:00,late
shift,2026-08-12 14:00,2026-08-13 00:00,late
shift,2026-08-13 14:00,2026-08-14 00:00,late
shift,2026-08-17 20:00,2026-08-18 08:30,night
shift,2026-08-18 20:00,2026-08-19 08:30,night
shift,2026-08-19 20:00,2026-08-20 08:30,night
shift,2026-08-20 20:00,2026-08-21 08:30,night
shift,2026-08-24 08:00,2026-08-24 18:00,
shift,2026-08-25 08:00,2026-08-25 18:00,
shift,2026-08-26 08:00,2026-08-26 18:00,
shift,2026-08-28 08:00,2026-08-28 20:30,long day
shift,2026-08-29 08:00,2026-08-29 20:30,long day
shift,2026-09-01 08:00,2026-09-01 18:00,
shift,2026-09-02 08:00,2026-09-02 18:00,
shift,2026-09-03 08:00,2026-09-03 18:00,
shift,2026-09-04 14:00,2026-09-05 00:00,late
shift,2026-09-07 14:00,2026-09-08 00:00,late
shift,2026-09-08 14:00,2026-09-09 00:00,late
shift,2026-09-09 14:00,2026-09-10 00:00,late
shift,2026-09-11 20:00,2026-09-12 08:30,night
shift,2026-09-12 20:00,2026-09-13 08:30,night
shift,2026-09-13 20:00,2026-09-14 08:30,night
shift,2026-09-17 08:00,2026-09-17 18:00,
shift,2026-09-18 08:00,2026-09-18 18:00,
shift,2026-09-21 08:00,2026-09-21 18:00,
shift,2026-09-22 08:00,2026-09-22 18:00,
shift,2026-10-02 08:00,2026-10-02 20:30,long day
shift,2026-10-03 08:00,2026-10-03 20:30,long day
shift,2026-10-05 08:00,2026-10-05 18:00,
shift,2026-10-06 08:00,2026-10-06 18:00,
shift,2026-10-07 08:00,2026-10-07 18:00,
shift,2026-10-08 08:00,2026-10-08 18:00,
shift,2026-10-12 20:00,2026-10-13 08:30,night
shift,2026-10-13 20:00,2026-10-14 08:30,night
shift,2026-10-14 20:00,2026-10-15 08:30,night
shift,2026-10-15 20:00,2026-10-16 08:30,night
shift,2026-10-19 08:00,2026-10-19 18:00,
shift,2026-10-20 08:00,2026-10-20 18:00,
shift,2026-10-21 08:00,2026-10-21 18:00,
shift,2026-10-23 20:00,2026-10-24 08:30,night
shift,2026-10-24 20:00,2026-10-25 08:30,night
shift,2026-10-29 08:00,2026-10-29 18:00,
shift,2026-10-31 20:00,2026-11-01 08:30,night
shift,2026-11-01 20:00,2026-11-02 08:30,night
shift,2026-11-02 20:00,2026-11-03 08:30,night
shift,2026-11-03 20:00,2026-11-04 08:30,night
