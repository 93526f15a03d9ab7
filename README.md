# Climbing route topo
This is a terminal program for climbers who want to record a route and know what rope it takes. You sketch the rock face, mark its stances and anchors, and enter the lengths that you measured. As you draw, it divides the climb into pitches and looks for a way down by rappels and walks along ledges. It makes one plan for your ropes and another for ropes that have been shortened, and prints the drawing with both.

## Running it
Build the program, and give it the name of a file. It creates the file if it's missing, and saves as you go.

    stet build
    tmp/main wall.topo

A new topo has one 60 m rope, and each row of the sketch is 2 m. For a first route, type these keys in order, without the spaces:

| Type | What it does |
|-|-|
| `Krsa` | It goes up five rows, extends the route to there, and marks a stance and an anchor. |
| `m22` Enter | It records that pitch as 22 m. |
| `KLrsa` | It adds a pitch that slants to the right, which you didn't measure. |
| `Krsa m15.5` Enter | It adds a last pitch of 15.5 m. |
| `p` Enter | It previews the sheet, and then prints it and quits. |

You get this sheet, and `tmp/main wall.topo --print` prints it again:

```
            60 m rope             50 m rope
      ◉A3   ┌P1 ~49 m  ┌R1 ~27 m  ┌P2 ~27 m  ┌R1 15.5 m
      •     │          │          │          │
     :•     │          │          │          │
     :•     │          │          │          │
    : •     │          │          │          │
    : ◉A2   │          │          │          ├R2 ~12 m
   : •      │          │          │          │
   :•       │          │          │          │
  :•        │          │          │          │
  •         │          │          │          │
 ◉A1        │          ├R2 22 m   ├P1 22 m   ├R3 22 m
 •          │          │          │          │
 •          │          │          │          │
 •          │          │          │          │
 •          │          │          │          │
▒•▒▒▒▒▒▒▒▒  └          └          └          └

• route   ◉ stance with an anchor   : rappel

60 m rope                               50 m rope
──────────────────────────────────────  ──────────────────────────────────────
Up: pitches, at most 58 m               Up: pitches, at most 48 m
P1  ground to A3      ~49 m             P1  ground to A1       22 m
                                        P2  A1 to A3          ~27 m
Down: rappels, at most 28 m                 in all            ~49 m
R1  A3 to A1          ~27 m
R2  A1 to ground       22 m             Down: rappels, at most 23 m
    in all            ~49 m             R1  A3 to A2         15.5 m
                                        R2  A2 to A1          ~12 m
                                        R3  A1 to ground       22 m
                                            in all          ~49.5 m

Measured
  climb from ground to A1: 22 m
  climb from A2 to A3: 15.5 m

~ marks an estimate from the sketch, with a row as 2 m or more.
Each pitch, and each strand of a rappel, keeps 2 m of rope in reserve.
Check it against the rock. It knows only what was drawn and measured.
```

P is a pitch, R is a rappel and A is an anchor. On other faces, S is a stance with no anchor, and W is a walk, whose cells are drawn as ↔.

Where a plan has no way, it names the pitch or rappel that's too long, and says how much rope it takes, with your reserve. For a pitch of 61 m and a rappel of 31 m, it says:

    It takes a lead rope of 63 m.

    It takes one rope of 66 m,
    or two of 33 m tied together.

The figures are rounded up to a whole meter, and have a `~` if the length is an estimate. In the shortened plan, they say how much rope has to be left. Each is for its own way alone, so the ropes for the way down may be too short to lead the way up.

These are the main keys, and `?` explains them all in the editor:

| Keys | What they do |
|-|-|
| Arrows, `H` `J` `K` `L`, `[` `]` | Move by one cell, by five, or to the next mark |
| `c` `l` `o` `e` | Draw a crack, a ledge, a roof or the face's edge. Enter pins the line, and Esc stops |
| `r` `b` | Extend the route to the cursor, or bend it through there |
| `s` `a` | Mark or unmark a stance, or an anchor |
| `m` `d` | Enter a measured climb, or a measured rappel |
| `g` | Set the ropes, the reserve, what a shortened rope loses, and the scale |
| `x` `u` `U` | Erase, undo, redo |
| Tab, `p`, `?`, `q` | The other plan, print, help, quit |

## Limits
The program knows only what was drawn and measured, so check its plans against the rock.
- **A borrowed length may be too long.** A rappel that wasn't measured takes the length of the measured climb between its ends, however much that wanders. Where a plan names such a rappel as too long, it says where the length came from, and asks you to measure the rappel.
- **Measurements that only partly overlap can't settle how a length is split.** If you measure from A3 to A1, and from A2 to the ground, each is shared out as it's drawn. So any of the three stretches may be longer than its estimate. Measure one of them to settle it.
- **An anchor under a roof may be out of reach.** A roof doesn't block a rappel, since the sketch can't show how far it juts out.
- **A sketch can't show whether a ledge is safe without a rope.** A plan may walk any ledge that rises by no more than its width, however narrow, loose or exposed it is. That includes the ledges in older topos.
- **A measurement can be lost.** Measuring part of a measured pitch replaces the whole, and removing an anchor removes its measured rappels.
- **A measured climb keeps its length after a new bend,** so measure it again.
- **Rows that are drawn too long aren't shrunk,** so a height may exceed a measured rappel.

NOTES.md says which ledges can be walked, how lengths are estimated and how a plan is chosen.

## What's proved
The proofs are about the plans and lengths that the program works out. These limits apply to all of them:
- **The estimates are only tested,** and so is which rappels swing too far and which ledges are too steep. A mistake there could offer a rappel that's too long, miss a way down, or ask for the wrong rope.
- **What's shown on the screen and the sheet is only tested,** apart from the advice to double or tie two ropes.
- **A crash isn't ruled out.**

**Ropes**
- No rappel on a single rope is longer than half of it, less the reserve.
- With two ropes, doubling or tying them as the plan advises leaves the reserve on both strands of every rappel. "The longer rope" is the same one after both are shortened.
- The rope that a pitch or a rappel is said to take is enough for it, with the reserve, and ropes that are each a meter shorter aren't. The figure is in whole meters, and is an estimate if the length is. That it's enough for the whole way, and that no other way takes less, is only tested.
- Both plans are up to date with the topo. One is for the ropes as entered, and the other has each rope shortened.

**Plans**
- A descent starts at the top of the route and ends on the ground. Each walk or rappel starts where the last ended, each rappel starts at an anchor and lands at another or on the ground, and two walks never follow each other.
- A walk keeps to ledges that were drawn and can be walked, and never crosses a gap. It changes ledges only where they share a cell, or have cells side by side in one row. Its length is an estimate.
- The pitches follow the route without a gap, from its start on the ground to its top. Each ends at a stance or the top, and is no longer than the first rope less the reserve.
- If any choice of stances leads up, or any choice of rappels and walks leads down, a way is found. One part of that is checked on every call instead: the program panics if it has missed a walk between anchors that ledges join, unless it found a walk to the ground.

**Lengths**
- A climb counts as measured only if measured climbs cover all of it, and it's then exactly their sum.
- A rappel counts as measured only if you entered its length, or it borrows that of the measured climb between its two ends. So a rappel with no `~` may never have been measured as a rappel, and a descent that's found doesn't say which were.
- A borrowed length is that of the measured climb to the rappel's anchor, or less than a meter more.
- No climb is shorter than the measured climbs along it. A rappel that you measured keeps its length, and never counts as borrowed.
- An estimate's label begins with `~`, and a sum with an estimate in it is an estimate.

**The file**
- A topo is opened, and a change accepted, only if its route starts on the ground and passes through no cell twice, and its measured climbs don't overlap. The rules for pitches and lengths rely on that.
- A save replaces only contents that the editor has on record as read or written by itself. Keeping that record is only tested.
- A save that's due never succeeds without writing. After one has failed, another stays due, whatever you change or undo. Noticing that a change makes one due is only tested.
- However you leave the editor, a last save is tried, unless the program is killed or crashes first.

## What's only tested
- **The size of each estimate is tested** on examples and on random faces. The tests check that no estimate hides a measurement, and that a measurement stretches only what it should. What's left of a measured rappel is compared with trying every chain of measurements.
- **Where you can go is tested** in the same way. That covers which cells the route passes through, how far a rappel may swing, which ledges are too steep, and that a walk takes the shortest way.
- **The choice of a plan is tested** against trying every way up and down. Where there's no way, the tests check what's named as the cause, and that the rope which it takes gives a way while a meter less doesn't.
- **The screen and the sheet are tested** for the right plans, words and names, with every estimate labeled. No dialog or edge cuts a length on screens of up to 130 columns.
- **Editing is tested** by typing keys. That covers undo, the ropes that you enter, and which measurements a change keeps.
- **Saving is tested** with a full disk, crashes, power cuts, two editors on one file, and others who write over it or remove it. A saved topo reads back, and one that can't be saved is printed.

`stet prove` checks the proofs, and `stet test --scripts` runs the tests.
