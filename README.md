# Climbing route topo
Sketch a rock face in the terminal, enter the lengths you measured, and mark the stances and anchors. As you draw, it divides the climb into pitches and looks for a way down by rappels and walks along ledges, once for your ropes and once for ropes that have been shortened. It prints the drawing with both plans:

```
                         60 m rope              50 m rope
       ░    A6
       ░═══×══════════   ┌P2 ~38 m  ┌R1 26 m    ┌P2 ~38 m  ┌R1 ~21 m
      ░   ¦ •  │         │          │           │          │
      ░   ¦ •  \         │          │           │          │
      ░  ¦   •  │        │          │           │          │
     ░   ¦   •  \        │          │           │          │
     ░  ×A5   •  \       │          │           │          ├R2 ~14 m
     ░ ¦      •          │          │           │          │
    ░ ¦        ◉A4       │          ├R2 ~27 m   │          │
    ░×A3      :•         │          │           │          ├R3 ~22 m
    ░ ▀▀▀▀▀  : ○S2       ├P1 ~43 m  │           ├P1 ~43 m  │
    ░  ¦    :••          │          │           │          │
   ░   ¦   :•            │          │           │          │
   ░   A1 ••             │          │           │          │
   ░  ═══◉═════          │          ├R3 22.5 m  │          ├R4 22.5 m
  ░      │               │          │           │          │
  ░      •               │          │           │          │
  ░      │               │          │           │          │
 ░       •               │          │           │          │
 ░       │               │          │           │          │
▒▒▒▒▒▒▒▒▒•▒▒▒▒▒▒▒▒▒▒▒▒▒  └          └           └          └
```

`~` marks an estimate from the sketch. P is a pitch, R a rappel, W a walk, S a stance and A an anchor. The cells of a walk are drawn as ↔. The program knows only what was drawn and measured, so check its plans against the rock. These limits matter most:
- **A borrowed length may be too long.** A rappel that wasn't measured takes the length of the measured climb between its ends, however much that wanders. Where a plan names such a rappel as too long, it says where the length came from, and asks you to measure the rappel.
- **Measurements that only partly overlap can't settle how a length is split.** If you measure from A3 to A1, and from A2 to the ground, each is shared out as it's drawn. So any of the three stretches may be longer than its estimate. Measure one of them to settle it.
- **An anchor under a roof may be out of reach.** A roof doesn't block a rappel, since the sketch can't show how far it juts out.
- **A sketch can't show whether a ledge is safe without a rope.** A plan may walk any ledge that rises by no more than its width, however narrow, loose or exposed it is. That includes the ledges in older topos.
- **A measurement can be lost.** Measuring part of a measured pitch replaces the whole, and removing an anchor removes its measured rappels.
- **A measured climb keeps its length after a new bend,** so measure it again.
- **Rows that are drawn too long aren't shrunk,** so a height may exceed a measured rappel.

A measured rappel also sets the least that its parts can be. If the top is 55 m above the ground and 20 m above the next anchor, the rappel from there is ~35 m, however short it's drawn.

Where a plan has no way, it names the pitch or rappel that's too long, and says how much rope it takes, with your reserve. For a pitch of 61 m and a rappel of 31 m, it says:

    It takes a lead rope of 63 m.

    It takes one rope of 66 m,
    or two of 33 m tied together.

The figures are rounded up to a whole meter, and have a `~` if the length is an estimate. In the shortened plan, they say how much rope has to be left. Each is for its own way alone, so the ropes for the way down may be too short to lead the way up.

## Running it
    stet build
    tmp/main wall.topo            # opens the editor, and saves as you go
    tmp/main wall.topo --print    # prints the sheet

For a first route, type `KKrsa` three times. Each goes up 20 m, extends the route, and marks a stance and an anchor. Type `m`, `27.5` and Enter to measure the last pitch, which turns out too long to rappel on the shortened rope. Then `p` and Enter print the sheet.

| Keys | What they do |
|-|-|
| Arrows, `H` `J` `K` `L`, `[` `]` | Move by one cell, by five, or to the next mark |
| `c` `l` `o` `e` | Draw a crack, a ledge, a roof or the face's edge. Enter pins the line, and Esc stops |
| `r` `b` | Extend the route to the cursor, or bend it through there |
| `s` `a` | Mark or unmark a stance, or an anchor |
| `m` `d` | Enter a measured climb, or a measured rappel |
| `g` | Set the ropes, the reserve, what a shortened rope loses, and the scale |
| `x` `u` `U` | Erase, undo, redo |
| Tab, `p`, `?`, `q` | The other plan, print, help, quit |

NOTES.md says which ledges can be walked, how lengths are estimated and how a plan is chosen.

## What's proved
The proofs are about the plans and lengths that the program works out. These limits apply to all of them:
- **The estimates are only tested,** and so is which rappels swing too far and which ledges are too steep. A mistake there could offer a rappel that's too long, miss a way down, or ask for the wrong rope.
- **What's shown on the screen and the sheet is only tested,** apart from the advice to double or tie two ropes.
- **A crash isn't ruled out.**

**Ropes**
- No rappel on a single rope is longer than half of it, less the reserve.
- With two ropes, doubling or tying them as the plan advises leaves the reserve on both strands of every rappel. "The longer rope" is the same one after both are shortened.
- The rope that a pitch or a rappel is said to take is enough for it, with the reserve, and ropes that are each a meter shorter aren't. The figure is in whole meters, and is an estimate if the length is. That it's enough for the whole way, and that no other way takes less, is only tested.
- Both plans are up to date with the topo. One is for the ropes as entered, and the other has each rope shortened.

**Plans**
- A descent starts at the top of the route and ends on the ground. Each walk or rappel starts where the last ended, each rappel starts at an anchor and lands at another or on the ground, and two walks never follow each other.
- A walk keeps to ledges that were drawn and can be walked, and never crosses a gap. It changes ledges only where they share a cell, or have cells side by side in one row. Its length is an estimate.
- The pitches follow the route without a gap, from its start on the ground to its top. Each ends at a stance or the top, and is no longer than the first rope less the reserve.
- If any choice of stances leads up, or any choice of rappels and walks leads down, a way is found. One part of that is checked on every call instead: the program panics if it has missed a walk between anchors that ledges join, unless it found a walk to the ground.

**Lengths**
- A climb counts as measured only if measured climbs cover all of it, and it's then exactly their sum.
- A rappel counts as measured only if you entered its length, or it borrows that of the measured climb between its two ends. So a rappel with no `~` may never have been measured as a rappel, and a descent that's found doesn't say which were.
- A borrowed length is that of the measured climb to the rappel's anchor, or less than a meter more.
- No climb is shorter than the measured climbs along it. A rappel that you measured keeps its length, and never counts as borrowed.
- An estimate's label begins with `~`, and a sum with an estimate in it is an estimate.

**The file**
- A topo is opened, and a change accepted, only if its route starts on the ground and passes through no cell twice, and its measured climbs don't overlap. The rules for pitches and lengths rely on that.
- A save replaces only contents that the editor has on record as read or written by itself. Keeping that record is only tested.
- A save that's due never succeeds without writing. After one has failed, another stays due, whatever you change or undo. Noticing that a change makes one due is only tested.
- However you leave the editor, a last save is tried, unless the program is killed or crashes first.

## What's only tested
- The size of an estimate, how far a rappel may swing, and which cells a leg of the route passes through. That includes that no rappel which is estimated from the drawing is shorter than a straight measurement that it takes in, or swings back across one that's too wide, and that no estimated climb is shorter than a measured rappel that it takes in. It also includes that a measured climb stretches only the rows that it rises or falls through, or the rest of a measured rappel around it, that a traverse or a slant widens only the rappels that cross it, and that a whole meter isn't rounded up to the next. It's tried on random faces with bends, traverses and anchors off the route.
- That no unmeasured rappel or pitch is shorter than a measured rappel less the measured rest, which is compared with trying every chain of measurements. On random straight routes with no partial overlaps, the parts of a measured rappel add up to all of it, and one that agrees with its pitches lengthens no rappel down them.
- Which ledges are too steep, that a walk takes the shortest way and stops on reaching the ground, and that it hides no straight measurement between its ends. Walks are compared with trying every step, on random faces with ledges.
- That the best way is picked, that the right leg is named where there's none, and when the top is said to have no anchor. Both plans are compared with trying every way on those faces.
- That the rope which a plan says it takes gives the full plan that way up or down, and that a meter less doesn't. On those faces, the figures are read from the plan's words, and the plan is made again with them.
- That the screen and the sheet show the right plans in the right words, with every estimate labeled. That includes the cells that are drawn as ↔, the two lines below a borrowed length, the lines about the rope that it takes, and that an estimate which keeps a climb's length counts as borrowed.
- That no dialog or edge of the screen cuts a length or takes its ~, on screens of up to 130 columns.
- That a name on the drawing is whole, and nearest to its own mark.
- Editing and undo, that the ropes and the reserve are stored as they're typed, and which measurements a change keeps.
- That a saved topo reads back, that the record of the file's contents is right, that the last save notices if the file was written over, and that a topo which can't be saved is printed. The tests have a full disk, crashes, power cuts, two editors on one file, and others who write over it or remove it.
