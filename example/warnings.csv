time,stage
2027-07-09 22:24,Main
2027-07-09 23:01,Main
2027-07-09 23:12,Dub Tent
