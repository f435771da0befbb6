At 2027-07-09 23:15, for the next 5 minutes

Home         Band     Latest  Average  Allowed  Limit
Mill Lane    overall    51.1     51.0     55.0  late: 55.0 dB over 5 min, 5 measured
Mill Lane    bass       48.0     48.0     52.0  late bass: 52.0 dB over 5 min, 5 measured
Church Farm  overall    51.1     51.2     55.0  late: 55.0 dB over 5 min, 5 measured
Church Farm  bass       55.0     54.7     52.0  late bass: 52.0 dB over 5 min, 5 measured  OVER at any level

Main
  On: Sister Marcia, until 2027-07-10 01:00
  Curfew: 2027-07-10 01:00
  Cut: 3.0 dB below the limits
  Keep overall to: 52.0 dB at Mill Lane
  Keep bass to: 49.0 dB at Mill Lane
  Another breach: a warning

Dub Tent
  On: Lion Heart Sound, until 2027-07-10 00:30
  Curfew: 2027-07-10 01:00
  Keep overall to: 55.0 dB at Mill Lane, 55.0 dB at Church Farm
  Keep bass to: 52.0 dB at Mill Lane, 52.0 dB at Church Farm
  Another breach: a notice, from 2027-07-09 23:17 (warned at 2027-07-09 23:12)

Incidents: 3
  2027-07-09 22:20 to 2027-07-09 22:38, over for 16 minutes
    Limits: evening bass, evening. Homes: Mill Lane
    Worst: 2.6 dB over evening bass at Mill Lane, 2027-07-09 22:29
    Playing: The Kingston Lanterns (Main), Lion Heart Sound (Dub Tent)
  2027-07-09 23:00 to 2027-07-09 23:09, over for 9 minutes
    Limits: late, late bass. Homes: Mill Lane
    Worst: 2.6 dB over late at Mill Lane, 2027-07-09 23:00
    Playing: Sister Marcia (Main), Lion Heart Sound (Dub Tent)
  2027-07-09 23:10 and still open, over for 5 minutes
    Limits: late bass. Homes: Church Farm
    Worst: 2.7 dB over late bass at Church Farm, 2027-07-09 23:14
    Playing: Lion Heart Sound (Dub Tent)

Sanctions: 2
  2027-07-09 22:29 Main: a notice (warned at 2027-07-09 22:24)
  2027-07-09 23:06 Main: a 3.0 dB cut for the rest of the night (warned at 2027-07-09 23:01)

Readings missing during acts: 4
  Mill Lane, overall: 2 minutes
  Mill Lane, bass: 2 minutes
