# Climbing route topo
Sketch a rock face in the terminal, enter the lengths you measured, and mark the stances and anchors. As you draw, it divides the climb into pitches and looks for a way down by rappel, once for your ropes and once for ropes that have been shortened. It prints the drawing with both plans:

```
                         60 m rope              50 m rope
       ░    A6
       ░═══×══════════   ┌P2 ~38 m  ┌R1 26 m    ┌P2 ~38 m  ┌R1 ~21 m
      ░   ¦ •  │         │          │           │          │
      ░   ¦ •  \         │          │           │          │
      ░  ¦   •  │        │          │           │          │
     ░   ¦   •  \        │          │           │          │
     ░  ×A5   •  \       │          │           │          ├R2 ~14 m
     ░ ¦      •          │          │           │          │
    ░ ¦        ◉A4       │          ├R2 ~27 m   │          │
    ░×A3      :•         │          │           │          ├R3 ~22 m
    ░ ▀▀▀▀▀  : ○S2       ├P1 ~43 m  │           ├P1 ~43 m  │
    ░  ¦    :••          │          │           │          │
   ░   ¦   :•            │          │           │          │
   ░   A1 ••             │          │           │          │
   ░  ═══◉═════          │          ├R3 22.5 m  │          ├R4 22.5 m
  ░      │               │          │           │          │
  ░      •               │          │           │          │
  ░      │               │          │           │          │
 ░       •               │          │           │          │
 ░       │               │          │           │          │
▒▒▒▒▒▒▒▒▒•▒▒▒▒▒▒▒▒▒▒▒▒▒  └          └           └          └
```

`~` marks an estimate from the sketch. P is a pitch, R a rappel, S a stance and A an anchor. The program knows only what was drawn and measured, so check its plans against the rock.

## Running it
    stet build
    tmp/main wall.topo            # opens the editor, and saves as you go
    tmp/main wall.topo --print    # prints the sheet

For a first route, type `KKrsa` three times. Each goes up 20 m, extends the route, and marks a stance and an anchor. Type `m`, `27.5` and Enter to measure the last pitch, which turns out too long to rappel on the shortened rope. Then `p` and Enter print the sheet.

| Keys | What they do |
|-|-|
| Arrows, `H` `J` `K` `L`, `[` `]` | Move by one cell, by five, or to the next mark |
| `c` `l` `o` `e` | Draw a crack, a ledge, a roof or the face's edge. Enter pins the line, and Esc stops |
| `r` `b` | Extend the route to the cursor, or bend it through there |
| `s` `a` | Mark or unmark a stance, or an anchor |
| `m` `d` | Enter a measured climb, or a measured rappel |
| `g` | Set the ropes, the reserve, what a shortened rope loses, and the scale |
| `x` `u` `U` | Erase, undo, redo |
| Tab, `p`, `?`, `q` | The other plan, print, help, quit |

NOTES.md says how lengths are estimated and how a plan is chosen.

## What's proved
- No rappel on a single rope is longer than half of it, less the reserve. With two ropes, each rappel leaves the reserve on both strands, whether they're tied together or the longer is doubled.
- A descent starts at the top of the route and ends on the ground. Each rappel starts at an anchor, where the one before it ended.
- The pitches run without a gap from the route's start to its top. Each ends at a stance or the top, and is no longer than the rope less the reserve.
- The search finds a way whenever there's one among the stops and lengths that it's given.
- An estimate's label begins with `~`, and a sum with an estimate in it is an estimate.

Those hold for the lengths that the program has worked out.

## What's only tested
- Working out those lengths, and which of them count as measured. That includes that a sketch drawn too short never hides a measurement.
- That a plan is offered whenever the face has one, since that needs the search to be given every stance and anchor. Also that the best way is picked. The search and the descent are compared with trying every way on small inputs.
- That the screen and the sheet show the right plans, with every estimate labeled.
- Editing, undo and saving, including a full disk and two editors on one file.

A topo is checked at run time when it's read, and after each change.
