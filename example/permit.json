{
  "time_zone": "Europe/London",
  "nights": [
    {"opens": "2027-07-09 18:00", "curfew": "2027-07-10 01:00"},
    {"opens": "2027-07-10 18:00", "curfew": "2027-07-11 01:00"}
  ],
  "ends": "2027-07-11 02:00",
  "stages": ["Main", "Dub Tent"],
  "homes": [
    {"name": "Mill Lane"},
    {"name": "Church Farm", "hears": ["Dub Tent"]}
  ],
  "limits": [
    {"name": "evening", "band": "overall", "level": 65, "minutes": 15, "from": "18:00", "until": "23:00"},
    {"name": "late", "band": "overall", "level": 55, "minutes": 5, "from": "23:00", "until": "02:00"},
    {"name": "evening bass", "band": "bass", "level": 62, "minutes": 15, "from": "18:00", "until": "23:00"},
    {"name": "late bass", "band": "bass", "level": 52, "minutes": 5, "from": "23:00", "until": "02:00"}
  ],
  "response_minutes": 5,
  "steps": [
    {"penalty": "notice"},
    {"penalty": "cut", "decibels": 3, "lasts": "night"},
    {"penalty": "earlier_curfew", "minutes": 30, "lasts": "festival"},
    {"penalty": "shutdown", "lasts": "night"}
  ]
}
