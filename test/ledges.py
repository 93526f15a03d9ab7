#!/usr/bin/env python3
# Prints faces with 200 anchors and 100 ledges of the greatest width. That works out both plans, as
# each change in the editor does, so it has to be quick.
import json, os, random, re, subprocess


def cell(column, row):
    return {"column": column, "row": row}


def descents(ledges, anchors, top):
    assert len(ledges) == 100 and len(set(anchors)) == 200
    topo = {
        "scale": 2,
        "gear": {"rope": 60, "reserve": 2, "cut": 10},
        "lines": [{"rock": "ledge", "from": cell(*a), "to": cell(*b)} for a, b in ledges],
        "stances": [],
        "anchors": [cell(*anchor) for anchor in anchors],
        "route": [cell(top[0], 0), cell(*top)],
        "climbs": [],
        "rappels": [],
    }
    with open("ledges.topo", "w") as file:
        json.dump(topo, file)

    # It takes about a tenth of a second. The limit leaves room for a slow or busy machine.
    sheet = subprocess.run(
        [os.environ["PROGRAM"], "ledges.topo", "--print"],
        check=True, capture_output=True, encoding="utf-8", timeout=5,
    ).stdout
    legs = re.findall(r"([RW]\d+) +\w+ to \w+ +~(\d+) m", sheet)
    assert legs[0::2] == legs[1::2], legs
    return [(tag, int(meters)) for tag, meters in legs[0::2]]


# Each ledge is a rappel above the next, and its anchors are 400 m apart.
levels = [((0, 9 * i), (999, 9 * i)) for i in range(1, 101)]
anchors = [(400 * (i % 2) + x, 9 * i) for i in range(1, 101) for x in (0, 400)]
legs = descents(levels, anchors, (700, 900))
assert legs == [("W1", 300)] + [(f"R{i}", 18) for i in range(1, 101)], legs

# One ramp of some 100 km goes back and forth to the ground.
zigzag = [((999 * (i % 2), 9 * i), (999 * (1 - i % 2), 9 * i + 9)) for i in range(100)]
anchors = [(x, 9 * i + (3 if (x == 333) == (i % 2 == 0) else 6)) for i in range(100) for x in (333, 666)]
legs = descents(zigzag, anchors, (0, 900))
assert [tag for tag, _ in legs] == ["W1"] and 85_000 < legs[0][1] < 100_000, legs

# From one ledge, a hundred rappels land on a web of others, which has one way out at its far end.
rng = random.Random(1)
web = [((0, rng.randint(11, 60)), (999, rng.randint(11, 60))) for _ in range(97)]
web += [((0, 60), (999, 60)), ((0, 60), (999, 10))]
anchors = [(10 * i, 62) for i in range(99)] + [(10 * i, 60) for i in range(100)] + [(999, 10)]
legs = descents(web + [((0, 62), (999, 62))], anchors, (0, 62))
assert [tag for tag, _ in legs] == ["R1", "W1", "R2"], legs
