stage,act,starts,ends
Main,The Kingston Lanterns,2027-07-09 22:00,2027-07-09 22:45
Main,Sister Marcia,2027-07-09 22:50,2027-07-10 01:00
Dub Tent,Lion Heart Sound,2027-07-09 22:00,2027-07-10 00:30
Main,Roots Assembly,2027-07-10 21:00,2027-07-11 01:00
