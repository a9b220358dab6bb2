kind,start,end,note
shift,2027-02-03 08:00,2027-02-03 20:30,long day
shift,2027-02-04 08:00,2027-02-04 20:30,long day
shift,2027-02-05 08:00,2027-02-05 20:30,long day
shift,2027-02-08 08:00,2027-02-08 20:30,long day
shift,2027-02-09 08:00,2027-02-09 20:30,long day
shift,2027-02-10 08:00,2027-02-10 20:30,long day
shift,2027-02-11 08:00,2027-02-11 17:00,
shift,2027-02-12 08:00,2027-02-12 17:00,
shift,2027-02-15 08:00,2027-02-15 20:30,long day
shift,2027-02-16 08:00,2027-02-16 17:00,
shift,2027-02-17 08:00,2027-02-17 17:00,
shift,2027-02-18 08:00,2027-02-18 20:30,long day
shift,2027-02-22 20:00,2027-02-23 08:30,night
shift,2027-02-23 20:00,2027-02-24 08:30,night
shift,2027-02-24 20:00,2027-02-25 08:30,night
shift,2027-02-25 20:00,2027-02-26 08:30,night
shift,2027-03-01 08:00,2027-03-01 17:00,
shift,2027-03-02 08:00,2027-03-02 17:00,
shift,2027-03-03 08:00,2027-03-03 17:00,
shift,2027-03-04 08:00,2027-03-04 17:00,
shift,2027-03-05 08:00,2027-03-05 17:00,
shift,2027-03-08 08:00,2027-03-08 17:00,
shift,2027-03-09 08:00,2027-03-09 20:30,long day
shift,2027-03-10 08:00,2027-03-10 17:00,
shift,2027-03-11 08:00,2027-03-11 17:00,
shift,2027-03-13 08:00,2027-03-13 20:30,long day
shift,2027-03-14 08:00,2027-03-14 20:30,long day
shift,2027-03-16 08:00,2027-03-16 17:00,
shift,2027-03-17 08:00,2027-03-17 17:00,
shift,2027-03-19 20:00,2027-03-20 08:30,night
shift,2027-03-20 20:00,2027-03-21 08:30,night
shift,2027-03-21 20:00,2027-03-22 08:30,night
shift,2027-03-25 08:00,2027-03-25 17:00,
shift,2027-03-27 20:00,2027-03-28 08:30,night
shift,2027-03-28 20:00,2027-03-29 08:30,night
shift,2027-04-01 08:00,2027-04-01 17:00,
shift,2027-04-02 08:00,2027-04-02 17:00,
shift,2027-04-05 08:00,2027-04-05 17:00,
shift,2027-04-06 08:00,2027-04-06 17:00,
shift,2027-04-14 08:00,2027-04-14 17:00,
shift,2027-04-15 08:00,2027-04-15 17:00,
shift,2027-04-16 08:00,2027-04-16 20:30,long day
shift,2027-04-19 08:00,2027-04-19 17:00,
shift,2027-04-20 08:00,2027-04-20 17:00,
shift,2027-04-21 08:00,2027-04-21 17:00,
shift,2027-04-22 08:00,2027-04-22 17:00,
shift,2027-04-26 20:00,2027-04-27 08:30,night
shift,2027-04-27 20:00,2027-04-28 08:30,night
shift,2027-04-28 20:00,2027-04-29 08:30,night
shift,2027-05-02 08:00,2027-05-02 17:00,
shift,2027-05-03 08:00,2027-05-03 17:00,
shift,2027-05-04 08:00,2027-05-04 17:00,
