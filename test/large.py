#!/usr/bin/env python3
# Prints a face of the greatest height and width, with a measured stance and three anchors on each
# of its rows, and checks the plans.
import json, os, re, subprocess


def cell(column, row):
    return {"column": column, "row": row}


rows = range(1, 1000)
topo = {
    "scale": 2,
    "gear": {"rope": 60, "reserve": 2, "cut": 10},
    "lines": [{"rock": "ledge", "from": cell(0, row), "to": cell(999, row)} for row in rows],
    "stances": [cell(500, row) for row in rows],
    "anchors": [cell(column, row) for row in rows for column in (0, 500, 999)],
    "route": [cell(500, 0), cell(500, 999)],
    "climbs": [{"from": cell(500, row - 1), "to": cell(500, row), "meters": 7} for row in rows],
    "rappels": [],
}


def printed():
    with open("large.topo", "w") as file:
        json.dump(topo, file)

    return subprocess.run(
        [os.environ["PROGRAM"], "large.topo", "--print"],
        check=True, capture_output=True, encoding="utf-8", timeout=60,
    ).stdout


sheet = printed()

# Each row is 7 m, so the full rope rappels four rows at a time, and the shortened one three.
rappels = [int(meters) for meters in re.findall(r"R\d+ +A\d+ to \w+ +(\d+) m", sheet)]
assert len(rappels) == 250 + 333, len(rappels)
assert sum(rappels) == 2 * 999 * 7 and max(rappels) == 28

# They lead eight rows at a time, and six.
assert len(re.findall(r"P\d+ +\w+ to A\d+ +\d+ m", sheet)) == 125 + 167

# With no way up or down, both plans ask for enough rope for one row and the reserve. The rappel that
# they name is off the route, so it's an estimate.
topo["gear"]["rope"] = 8
sheet = printed()
assert sheet.count("It takes a lead rope of 9 m.") == 2
assert sheet.count("A1 to ground, ~7 m") == 2
assert sheet.count("It takes one rope of ~18 m,") == 2
assert sheet.count("or two of ~9 m tied together.") == 2

# With a rappel measured from the top to each stance, a meter longer than its pitches, each of them
# gains that meter, and no more.
topo["rappels"] = [
    {"from": cell(500, 999), "to": cell(500, row), "meters": 7 * (999 - row) + 1} for row in range(998)
]
topo["anchors"] = topo["stances"]
sheet = printed()
assert len(re.findall(r"A\d+ to \w+, ~8 m", sheet)) == 2, sheet[-2000:]

# Each pitch of a diagonal is drawn too narrow, so a long rappel down it crosses hundreds of them.
diagonal = [cell(row, row) for row in range(1000)]
topo["route"], topo["stances"], topo["anchors"] = diagonal, diagonal[1:], diagonal[1:]
topo["climbs"] = [{"from": a, "to": b, "meters": 7} for a, b in zip(diagonal, diagonal[1:])]
topo["rappels"], topo["lines"] = [], []
topo["gear"]["rope"] = 60
rappels = re.findall(r"R\d+ +A\d+ to \w+ +~?(\d+) m", printed())
assert len(rappels) == 250 + 333, len(rappels)
