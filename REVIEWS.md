# Reviews

## 2027-01-09, at 8257ebc
I read all of the code, and ran the built program in a terminal.

**Tried, with nothing found**
- About 2,300 random faces with bends, ledges and measurements, some at the grid's edges or with lengths of 0.1 m and 10,000 m. None panicked or listed a rappel beyond the ropes. On about 1,850 that asked for rope, the figures gave that way, and a meter less didn't.
- The largest face with no way up or down (0.5 s to print, 0.4 s an edit), and an uphill ramp with 300 anchors.
- Mistyped lengths, 43 undos and redos, scrolling the plans, the help and the preview, and terminals down to 20 by 5.
- A file that's cut short, empty, piped in, behind a link or in a missing folder. Two editors on one file, Ctrl-C in a dialog, and closing the terminal just after a change.

### Bug 1: a traverse that a rappel doesn't cross can rule it out
In a new topo, type these keys, where an arrow is that arrow key:

    Krsa Ka J →→→→ rs K ↑↑ rs LL ↑↑ rs m20 Enter HHK ↑ rsa

```
      ◉A6
      :••
     :   ••
     :     •
    :       ••
    :         ••
    :         ••○S5
   :     •••••
   :S4○••              S4 to S5 is measured as 20 m
  :   •
  ×A3 •
  :   •
  :   •
  :   •
  :   •
A1◉•••○S2              five rows below A3
```

The full plan rappels A6 to A3, ~24 m, and A3 to ground, ~20 m. Now type `JJJ m15 Enter`, which measures the traverse from A1 to S2 as 15 m.

- **Right:** the same descent. NOTES.md says that a measured traverse or slant widens, and limits the swing of, "the rappels that cross it". A6 to A3 ends five rows above the traverse, and is wholly to the left of the slant. With the traverse measured and the slant not, the program does offer it, as ~21 m.
- **What it did:** "60 m rope: 2 up, no way down", "A6 to A1, ~37 m", "It takes one rope of ~78 m," and "or two of ~39 m tied together." So it misses a way down (rule 5), and asks for 18 m more than the rope that would do (rule 11). The error is on the safe side.

### Bug 2 (small): the ropes dialog hides the ~ of an estimate
At 80 by 24, in a new topo, type `KKrsa m27.5 Enter KKrsa KKrsa g`.

- **Right:** both totals read "~67.5 m", or are hidden whole. SPEC.md and rule 3 say that an estimate is always labeled, and the preview blanks a number that its edge cuts.
- **What it did:** while the dialog is open, both read "67.5 m" beside it, just like the measured "27.5 m". On a longer route, "~307.5 m" read "07.5 m".

### Known gaps, for the owner to decide
README.md or NOTES.md names each of these. I tried each, and it could hurt a user.
- **A measurement that's removed leaves no trace.** Type `KKrsa`, and measure the rappel as 35 m, so there's no way down. Type `aa` on the anchor, and the plan offers that rappel as ~20 m. The notice of the loss is gone at the second `a`.
- **Measuring part of a pitch forgets the whole.** Type `KKrsa m55 Enter Js m5 Enter`. The 55 m pitch becomes ~15 m, and a ~20 m rappel is offered down it. The dialog does list the 55 m first.
- **A measured climb outlasts a change of its line.** Type `KKrsa m20 Enter JLLb`. The pitch now swings 10 m out and back, and is still "20 m", with no ~ and no notice.
- **A borrowed length looks measured in a descent that's found.** In that topo, "R1 A1 to ground 20 m" was never measured as a rappel. Where one is too long, the rope that it takes has no ~ either: a 55 m pitch asks for "one rope of 114 m".
- **Roofs and ledges carry no warning in the plan.** A rappel is offered straight past a roof to the anchor below it, and any gentle ramp gives "walk off". The sheet has only its general caution.
- **The rope for the way down may not lead the way up.** With a 40 m pitch and a 30.2 m rappel, the plan offers "two of 33 m". Only once they're entered does it say that there's no way up.
