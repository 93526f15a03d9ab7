#!/usr/bin/env python3
# Prints four faces of the greatest height, each with a measured pitch for every row, and checks
# their plans. One has a way up and down, one has neither, one has a measured rappel to nearly every
# stance, and one is a diagonal.
import json, os, re, subprocess


def cell(column, row):
    return {"column": column, "row": row}


# A straight route through these cells. Each pitch is measured as 7 m, and ends at a stance with an
# anchor.
def face(path, rope):
    return {
        "scale": 2,
        "gear": {"rope": rope, "reserve": 2, "cut": 10},
        "lines": [],
        "stances": path[1:],
        "anchors": path[1:],
        "route": [path[0], path[-1]],
        "climbs": [{"from": a, "to": b, "meters": 7} for a, b in zip(path, path[1:])],
        "rappels": [],
    }


# The route goes up the middle, and each row has a ledge of the greatest width.
def wall(rope, anchor_columns):
    rows = range(1, 1000)
    return {
        **face([cell(500, row) for row in range(1000)], rope),
        "lines": [{"rock": "ledge", "from": cell(0, row), "to": cell(999, row)} for row in rows],
        "anchors": [cell(column, row) for row in rows for column in anchor_columns],
    }


def printed(topo):
    with open("large.topo", "w") as file:
        json.dump(topo, file)

    return subprocess.run(
        [os.environ["PROGRAM"], "large.topo", "--print"],
        check=True, capture_output=True, encoding="utf-8", timeout=60,
    ).stdout


def check_both_ways():
    sheet = printed(wall(rope=60, anchor_columns=(0, 500, 999)))

    # Each row is 7 m, so the full rope rappels four rows at a time, and the shortened one three.
    rappels = [int(meters) for meters in re.findall(r"R\d+ +A\d+ to \w+ +(\d+) m", sheet)]
    assert len(rappels) == 250 + 333, len(rappels)
    assert sum(rappels) == 2 * 999 * 7 and max(rappels) == 28

    # They lead eight rows at a time, and six.
    assert len(re.findall(r"P\d+ +\w+ to A\d+ +\d+ m", sheet)) == 125 + 167


# Both plans ask for enough rope for one row and the reserve. The rappel that they name is off the
# route, so it's an estimate.
def check_no_way():
    sheet = printed(wall(rope=8, anchor_columns=(0, 500, 999)))
    assert sheet.count("It takes a lead rope of 9 m.") == 2
    assert sheet.count("A1 to ground, ~7 m") == 2
    assert sheet.count("It takes one rope of ~18 m,") == 2
    assert sheet.count("or two of ~9 m tied together.") == 2


# With a rappel measured from the top to each stance, a meter longer than its pitches, each of them
# gains that meter, and no more.
def check_measured_rappels():
    rappels = [
        {"from": cell(500, 999), "to": cell(500, row), "meters": 7 * (999 - row) + 1}
        for row in range(998)
    ]
    sheet = printed({**wall(rope=8, anchor_columns=(500,)), "rappels": rappels})
    assert len(re.findall(r"A\d+ to \w+, ~8 m", sheet)) == 2, sheet[-2000:]


# Each pitch is drawn too narrow, so a long rappel down the diagonal crosses hundreds of them.
def check_diagonal():
    bends = [cell(row, row) for row in range(1000)]
    sheet = printed({**face(bends, rope=60), "route": bends})
    rappels = re.findall(r"R\d+ +A\d+ to \w+ +~?(\d+) m", sheet)
    assert len(rappels) == 250 + 333, len(rappels)


check_both_ways()
check_no_way()
check_measured_rappels()
check_diagonal()
