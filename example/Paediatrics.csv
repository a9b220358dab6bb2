kind,start,end,note
shift,2027-05-05 08:00,2027-05-05 17:00,induction
shift,2027-05-06 08:00,2027-05-06 17:00,
shift,2027-05-07 08:00,2027-05-07 17:00,
shift,2027-05-08 08:00,2027-05-08 17:00,
shift,2027-05-10 08:00,2027-05-10 17:00,
shift,2027-05-11 08:00,2027-05-11 17:00,
shift,2027-05-12 08:00,2027-05-12 17:00,
shift,2027-05-13 08:00,2027-05-13 17:00,
on-call,2027-05-13 17:00,2027-05-14 08:00,from home
shift,2027-05-17 08:00,2027-05-17 17:00,
shift,2027-05-18 08:00,2027-05-18 17:00,
shift,2027-05-19 08:00,2027-05-19 17:00,
shift,2027-05-20 08:00,2027-05-20 17:00,
shift,2027-05-21 08:00,2027-05-21 20:30,long day
shift,2027-05-24 08:00,2027-05-24 17:00,
shift,2027-05-25 08:00,2027-05-25 17:00,
shift,2027-05-26 08:00,2027-05-26 17:00,
shift,2027-05-27 08:00,2027-05-27 17:00,
on-call,2027-05-27 17:00,2027-05-28 08:00,from home
shift,2027-05-28 08:00,2027-05-28 17:00,
shift,2027-05-31 08:00,2027-05-31 17:00,
shift,2027-06-01 08:00,2027-06-01 17:00,
shift,2027-06-02 08:00,2027-06-02 17:00,
shift,2027-06-03 08:00,2027-06-03 17:00,
on-call,2027-06-05 08:00,2027-06-06 08:00,from home
on-call,2027-06-06 08:00,2027-06-07 08:00,from home
shift,2027-06-07 08:00,2027-06-07 17:00,
shift,2027-06-08 08:00,2027-06-08 17:00,
shift,2027-06-09 08:00,2027-06-09 17:00,
shift,2027-06-10 08:00,2027-06-10 17:00,
shift,2027-06-11 08:00,2027-06-11 17:00,
shift,2027-06-14 08:00,2027-06-14 17:00,
shift,2027-06-15 08:00,2027-06-15 20:30,long day
shift,2027-06-16 08:00,2027-06-16 17:00,
shift,2027-06-17 08:00,2027-06-17 17:00,
on-call,2027-06-17 17:00,2027-06-18 08:00,from home
shift,2027-06-18 08:00,2027-06-18 17:00,
shift,2027-06-21 08:00,2027-06-21 17:00,
shift,2027-06-22 08:00,2027-06-22 17:00,
shift,2027-06-30 08:00,2027-06-30 17:00,
shift,2027-07-01 08:00,2027-07-01 17:00,
shift,2027-07-02 08:00,2027-07-02 17:00,
shift,2027-07-05 08:00,2027-07-05 17:00,
shift,2027-07-06 08:00,2027-07-06 17:00,
shift,2027-07-07 08:00,2027-07-07 17:00,
shift,2027-07-08 08:00,2027-07-08 17:00,
on-call,2027-07-08 17:00,2027-07-09 08:00,from home
shift,2027-07-09 08:00,2027-07-09 17:00,
shift,2027-07-12 08:00,2027-07-12 17:00,
shift,2027-07-13 08:00,2027-07-13 20:30,long day
shift,2027-07-14 08:00,2027-07-14 17:00,
shift,2027-07-15 08:00,2027-07-15 17:00,
shift,2027-07-16 08:00,2027-07-16 17:00,
on-call,2027-07-17 08:00,2027-07-18 08:00,from home
on-call,2027-07-18 08:00,2027-07-19 08:00,from home
shift,2027-07-19 08:00,2027-07-19 17:00,
shift,2027-07-20 08:00,2027-07-20 17:00,
shift,2027-07-21 08:00,2027-07-21 17:00,
shift,2027-07-22 08:00,2027-07-22 17:00,
shift,2027-07-23 08:00,2027-07-23 17:00,
shift,2027-07-26 08:00,2027-07-26 17:00,
shift,2027-07-27 08:00,2027-07-27 17:00,
shift,2027-07-28 08:00,2027-07-28 17:00,
shift,2027-07-29 08:00,2027-07-29 17:00,
on-call,2027-07-29 17:00,2027-07-30 08:00,from home
shift,2027-07-30 08:00,2027-07-30 17:00,
shift,2027-08-02 08:00,2027-08-02 17:00,
shift,2027-08-03 08:00,2027-08-03 17:00,
