#!/usr/bin/env python3
# Runs the built program on far more than a festival: a month of readings around the clock at 20
# homes, with the longest average and the longest look ahead that it allows. It also checks that the
# time grows in step with the readings.
import json
import os
import resource
import subprocess
from datetime import datetime, timedelta

HOMES = [f"Home {number}" for number in range(20)]
STAGES = [f"Stage {number}" for number in range(8)]


def time(minute):
    return (datetime(2027, 6, 1) + timedelta(minutes=minute)).strftime("%Y-%m-%d %H:%M")


def limit(name, band, level, minutes):
    return {"name": name, "band": band, "level": level, "minutes": minutes, "from": "00:00", "until": "00:00"}


# One stage is warned at 22 minutes past each hour.
def write_files(days, level_at, second):
    with open("permit.json", "w") as file:
        json.dump({
            "time_zone": "Europe/London",
            "nights": [{"opens": time(day * 1440), "curfew": time(day * 1440 + 1439)} for day in range(days + 1)],
            "ends": time((days + 1) * 1440),
            "stages": STAGES,
            "homes": [{"name": home} for home in HOMES],
            "limits": [limit("short", "overall", 65, 5), limit("daily", "overall", 70, 1440), limit("bass", "bass", 60, 15)],
            "response_minutes": 5,
            "steps": [{"penalty": "notice"}],
        }, file)

    with open("stage-times.csv", "w") as file:
        file.write("stage,act,starts,ends\n")
        for hour in range(days * 24):
            file.writelines(f"{stage},Act {hour},{time(hour * 60)},{time(hour * 60 + 60)}\n" for stage in STAGES)

    with open("readings.csv", "w") as file:
        file.write("time,home,overall,bass\n")
        for minute in reversed(range(days * 1440)):
            at, level = time(minute) + second, level_at(minute)
            file.writelines(f"{at},{home},{level},50.5\n" for home in HOMES)

    with open("warnings.csv", "w") as file:
        file.write("time,stage\n")
        file.writelines(f"{time(hour * 60 + 22)},{STAGES[hour % 8]}\n" for hour in range(days * 24))


# Every stage but the last keeps within its share.
def write_desk_files(days, second):
    with open("drops.csv", "w") as file:
        file.write("stage,home,overall,bass\n")
        file.writelines(f"{stage},{home},30,30\n" for stage in STAGES for home in HOMES)

    with open("desks.csv", "w") as file:
        file.write("time,stage,overall,bass\n")
        for minute in range(days * 1440):
            at = time(minute) + second
            file.writelines(f"{at},{stage},{100 if stage == STAGES[-1] else 85},70\n" for stage in STAGES)


# The split between user and system time is only sampled, but their sum is exact.
def cpu_seconds():
    usage = resource.getrusage(resource.RUSAGE_CHILDREN)
    return usage.ru_utime + usage.ru_stime


# Each reading's time ends in `second`.
def run(days, level_at, minutes_ahead=1440, has_desks=False, second=""):
    write_files(days, level_at, second)
    if has_desks:
        write_desk_files(days, second)

    return run_on_files(days, minutes_ahead, has_desks)


# Returns the lines of the report, and the seconds of CPU time that it took.
def run_on_files(days, minutes_ahead=1440, has_desks=False):
    files = ["permit.json", "stage-times.csv", "readings.csv", "warnings.csv"]
    command = [os.environ["PROGRAM"], *files, "--next", str(minutes_ahead)]
    if has_desks:
        # The last day is left to play, so that the stages have desk levels.
        command += ["--drops", "drops.csv", "--desks", "desks.csv", "--at", time((days - 1) * 1440)]

    before = cpu_seconds()
    report = subprocess.run(command, check=True, capture_output=True, text=True)
    return report.stdout.splitlines(), cpu_seconds() - before


def expect_lines(lines, incidents, sanctions):
    for expected in [f"Incidents: {incidents}", f"Sanctions: {sanctions}", "Readings missing during acts: 0"]:
        assert expected in lines, f"the report lacks the line: {expected}"


def loud_each_hour(minute):
    return 70 if 20 <= minute % 60 < 30 else 55


def always_loud(minute):
    return 70


def always_quiet(minute):
    return 55


def mostly_missing(minute):
    return 70 if minute % 3 == 0 else ""


def in_and_out(minute):
    return 73 if minute % 6 == 0 else 50


# Eight times the readings should take about eight times as long, whatever they show. Work that grows
# with the square of their number takes up to 64 times as long.
for level_at in [always_quiet, loud_each_hour, in_and_out, mostly_missing, always_loud]:
    short, long = (run(days, level_at, minutes_ahead=5)[1] for days in [2, 16])
    assert long < 24 * short, f"{level_at.__name__}: 2 days took {short:.2f} s, and 16 took {long:.2f} s"

lines, usual_seconds = run(30, loud_each_hour)
expect_lines(lines, incidents=30 * 24, sanctions=30 * 24)

# It has six times as many minutes of excess, all in one incident.
lines, seconds = run(30, always_loud)
expect_lines(lines, incidents=1, sanctions=30 * 24)
assert seconds < 12 * usual_seconds, f"one long incident took {seconds:.1f} s, and many short ones {usual_seconds:.1f} s"

# A cleared stage's warning stands, so seven stages have to be cleared at every home, minute after
# minute. Each is sanctioned once a night, for the minute that it plays past the curfew.
lines, seconds = run(30, always_loud, has_desks=True)
expect_lines(lines, incidents=1, sanctions=29 * (7 + 3))
assert f"  Cleared by its desk: {29 * 1412:,} minutes" in lines, "the first is cleared from 00:27 to 23:59"
assert lines.count("  Desk overall: 85.9 dB steady, 85.9 dB at most") == len(STAGES)
assert seconds < 12 * usual_seconds, f"with desks it took {seconds:.1f} s, and without {usual_seconds:.1f} s"

stamped_lines, stamped_seconds = run(30, always_loud, has_desks=True, second=":59.999+01:00")
assert stamped_lines == lines, "adding seconds to the readings changed the report"
assert stamped_seconds < 4 * seconds, f"with seconds it took {stamped_seconds:.1f} s, and without {seconds:.1f} s"

# Each home's logger now writes twice a minute, and the two readings average 70.0 dB.
write_files(30, lambda minute: 69.9, ":00.1")
with open("readings.csv", "a") as file:
    for minute in range(30 * 1440):
        at = time(minute) + ":59.9"
        file.writelines(f"{at},{home},70.0,50.5\n" for home in HOMES)

drifting_lines, drifting_seconds = run_on_files(30, has_desks=True)
assert drifting_lines == lines, "two rows a minute didn't give the report of their average"
assert drifting_seconds < 4 * seconds, f"two rows a minute took {drifting_seconds:.1f} s, and one {seconds:.1f} s"
