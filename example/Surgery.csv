kind,start,end,note
shift,2026-11-04 08:00,2026-11-04 17:00,induction
shift,2026-11-05 08:00,2026-11-05 17:00,
shift,2026-11-06 08:00,2026-11-06 20:30,long day
shift,2026-11-09 08:00,2026-11-09 17:00,
shift,2026-11-10 08:00,2026-11-10 17:00,
shift,2026-11-11 08:00,2026-11-11 17:00,
shift,2026-11-12 08:00,2026-11-12 17:00,
on-call,2026-11-12 17:00,2026-11-13 08:00,from home
shift,2026-11-13 08:00,2026-11-13 17:00,
shift,2026-11-16 08:00,2026-11-16 17:00,
shift,2026-11-17 08:00,2026-11-17 17:00,
shift,2026-11-18 08:00,2026-11-18 17:00,
shift,2026-11-19 08:00,2026-11-19 17:00,
shift,2026-11-20 08:00,2026-11-20 17:00,
on-call,2026-11-21 08:00,2026-11-22 08:00,from home
on-call,2026-11-22 08:00,2026-11-23 08:00,from home
shift,2026-11-23 08:00,2026-11-23 17:00,
shift,2026-11-24 08:00,2026-11-24 17:00,
shift,2026-11-25 08:00,2026-11-25 17:00,
shift,2026-11-26 08:00,2026-11-26 17:00,
on-call,2026-11-26 17:00,2026-11-27 08:00,from home
shift,2026-11-27 08:00,2026-11-27 17:00,
shift,2026-11-30 08:00,2026-11-30 17:00,
shift,2026-12-01 08:00,2026-12-01 20:30,long day
shift,2026-12-02 08:00,2026-12-02 17:00,
shift,2026-12-03 08:00,2026-12-03 17:00,
shift,2026-12-04 08:00,2026-12-04 17:00,
shift,2026-12-07 08:00,2026-12-07 17:00,
shift,2026-12-08 08:00,2026-12-08 17:00,
shift,2026-12-09 08:00,2026-12-09 17:00,
shift,2026-12-10 08:00,2026-12-10 17:00,
on-call,2026-12-10 17:00,2026-12-11 08:00,from home
shift,2026-12-11 08:00,2026-12-11 17:00,
shift,2026-12-14 08:00,2026-12-14 17:00,
shift,2026-12-15 08:00,2026-12-15 17:00,
shift,2026-12-16 08:00,2026-12-16 17:00,
shift,2026-12-17 08:00,2026-12-17 17:00,
shift,2026-12-18 08:00,2026-12-18 17:00,
on-call,2026-12-19 08:00,2026-12-20 08:00,from home
on-call,2026-12-20 08:00,2026-12-21 08:00,from home
shift,2026-12-21 08:00,2026-12-21 17:00,
shift,2026-12-22 08:00,2026-12-22 17:00,
shift,2026-12-23 08:00,2026-12-23 17:00,
shift,2026-12-31 08:00,2026-12-31 17:00,
shift,2027-01-01 08:00,2027-01-01 17:00,
shift,2027-01-04 08:00,2027-01-04 17:00,
shift,2027-01-05 08:00,2027-01-05 17:00,
shift,2027-01-06 08:00,2027-01-06 17:00,
shift,2027-01-07 08:00,2027-01-07 17:00,
on-call,2027-01-07 17:00,2027-01-08 08:00,from home
shift,2027-01-08 08:00,2027-01-08 17:00,
shift,2027-01-11 08:00,2027-01-11 17:00,
shift,2027-01-12 08:00,2027-01-12 20:30,long day
shift,2027-01-13 08:00,2027-01-13 17:00,
shift,2027-01-14 08:00,2027-01-14 20:30,long day
shift,2027-01-15 08:00,2027-01-15 17:00,
shift,2027-01-18 08:00,2027-01-18 20:30,long day
shift,2027-01-19 08:00,2027-01-19 17:00,
shift,2027-01-20 08:00,2027-01-20 17:00,
shift,2027-01-21 08:00,2027-01-21 20:30,long day
shift,2027-01-22 08:00,2027-01-22 17:00,
shift,2027-01-25 08:00,2027-01-25 20:30,long day
shift,2027-01-26 08:00,2027-01-26 17:00,
shift,2027-01-27 08:00,2027-01-27 17:00,
shift,2027-01-28 08:00,2027-01-28 17:00,
shift,2027-01-30 08:00,2027-01-30 20:30,long day
shift,2027-01-31 08:00,2027-01-31 20:30,long day
shift,2027-02-01 08:00,2027-02-01 20:30,long day
shift,2027-02-02 08:00,2027-02-02 20:30,long day
