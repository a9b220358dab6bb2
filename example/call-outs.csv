kind,start,end,department,note
call-out,2026-11-12 19:00,2026-11-12 20:30,Surgery,wound review
call-out,2026-11-27 01:10,2026-11-27 02:40,Surgery,emergency theatre
call-out,2026-12-20 03:00,2026-12-20 05:15,Surgery,trauma call
call-out,2027-05-28 02:05,2027-05-28 02:20,Paediatrics,phone advice
call-out,2027-07-08 18:00,2027-07-08 19:45,Paediatrics,admission
