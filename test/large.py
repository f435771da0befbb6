#!/usr/bin/env python3
# Runs the built program on far more than a festival: a month of readings around the clock at 20
# homes, with the longest average and the longest look ahead that it allows.
import json
import os
import subprocess
from datetime import datetime, timedelta

DAYS = 30
HOMES = [f"Home {number}" for number in range(20)]
STAGES = [f"Stage {number}" for number in range(8)]


def time(minute):
    return (datetime(2027, 6, 1) + timedelta(minutes=minute)).strftime("%Y-%m-%d %H:%M")


def limit(name, band, level, minutes):
    return {"name": name, "band": band, "level": level, "minutes": minutes, "from": "00:00", "until": "00:00"}


with open("permit.json", "w") as file:
    json.dump({
        "time_zone": "Europe/London",
        "nights": [{"opens": time(day * 1440), "curfew": time(day * 1440 + 1439)} for day in range(DAYS + 1)],
        "ends": time((DAYS + 1) * 1440),
        "stages": STAGES,
        "homes": [{"name": home} for home in HOMES],
        "limits": [limit("short", "overall", 65, 5), limit("daily", "overall", 70, 1440), limit("bass", "bass", 60, 15)],
        "response_minutes": 5,
        "steps": [{"penalty": "notice"}],
    }, file)

with open("stage-times.csv", "w") as file:
    file.write("stage,act,starts,ends\n")
    for hour in range(DAYS * 24):
        file.writelines(f"{stage},Act {hour},{time(hour * 60)},{time(hour * 60 + 60)}\n" for stage in STAGES)

# Every home is too loud from 20 past to half past each hour, and one stage is warned each time.
with open("readings.csv", "w") as file:
    file.write("time,home,overall,bass\n")
    for minute in reversed(range(DAYS * 1440)):
        at, level = time(minute), 70 if 20 <= minute % 60 < 30 else 55
        file.writelines(f"{at},{home},{level},50.5\n" for home in HOMES)

with open("warnings.csv", "w") as file:
    file.write("time,stage\n")
    file.writelines(f"{time(hour * 60 + 22)},{STAGES[hour % 8]}\n" for hour in range(DAYS * 24))

files = ["permit.json", "stage-times.csv", "readings.csv", "warnings.csv"]
report = subprocess.run([os.environ["PROGRAM"], *files, "--next", "1440"], check=True, capture_output=True, text=True)
lines = report.stdout.splitlines()
for expected in [f"Incidents: {DAYS * 24}", f"Sanctions: {DAYS * 24}", "Readings missing during acts: 0"]:
    assert expected in lines, f"the report lacks the line: {expected}"
