# Reviews

## 2027-01-09, at 8257ebc
I read all of the code, and ran the built program in a terminal.

**Tried, with nothing found**
- About 2,300 random faces with bends, ledges and measurements, some at the grid's edges or with lengths of 0.1 m and 10,000 m. None panicked or listed a rappel beyond the ropes. On about 1,850 that asked for rope, the figures gave that way, and a meter less didn't.
- The largest face with no way up or down (0.5 s to print, 0.4 s an edit), and an uphill ramp with 300 anchors.
- Mistyped lengths, 43 undos and redos, scrolling the plans, the help and the preview, and terminals down to 20 by 5.
- A file that's cut short, empty, piped in, behind a link or in a missing folder. Two editors on one file, Ctrl-C in a dialog, and closing the terminal just after a change.

### Bug 1: a traverse that a rappel doesn't cross can rule it out
In a new topo, type these keys, where an arrow is that arrow key:

    Krsa Ka J →→→→ rs K ↑↑ rs LL ↑↑ rs m20 Enter HHK ↑ rsa

```
      ◉A6
      :••
     :   ••
     :     •
    :       ••
    :         ••
    :         ••○S5
   :     •••••
   :S4○••              S4 to S5 is measured as 20 m
  :   •
  ×A3 •
  :   •
  :   •
  :   •
  :   •
A1◉•••○S2              five rows below A3
```

The full plan rappels A6 to A3, ~24 m, and A3 to ground, ~20 m. Now type `JJJ m15 Enter`, which measures the traverse from A1 to S2 as 15 m.

- **Right:** the same descent. NOTES.md says that a measured traverse or slant widens, and limits the swing of, "the rappels that cross it". A6 to A3 ends five rows above the traverse, and is wholly to the left of the slant. With the traverse measured and the slant not, the program does offer it, as ~21 m.
- **What it did:** "60 m rope: 2 up, no way down", "A6 to A1, ~37 m", "It takes one rope of ~78 m," and "or two of ~39 m tied together." So it misses a way down (rule 5), and asks for 18 m more than the rope that would do (rule 11). The error is on the safe side.

### Bug 2 (small): the ropes dialog hides the ~ of an estimate
At 80 by 24, in a new topo, type `KKrsa m27.5 Enter KKrsa KKrsa g`.

- **Right:** both totals read "~67.5 m", or are hidden whole. SPEC.md and rule 3 say that an estimate is always labeled, and the preview blanks a number that its edge cuts.
- **What it did:** while the dialog is open, both read "67.5 m" beside it, just like the measured "27.5 m". On a longer route, "~307.5 m" read "07.5 m".

### Known gaps, for the owner to decide
README.md or NOTES.md names each of these. I tried each, and it could hurt a user.
- **A measurement that's removed leaves no trace.** Type `KKrsa`, and measure the rappel as 35 m, so there's no way down. Type `aa` on the anchor, and the plan offers that rappel as ~20 m. The notice of the loss is gone at the second `a`.
- **Measuring part of a pitch forgets the whole.** Type `KKrsa m55 Enter Js m5 Enter`. The 55 m pitch becomes ~15 m, and a ~20 m rappel is offered down it. The dialog does list the 55 m first.
- **A measured climb outlasts a change of its line.** Type `KKrsa m20 Enter JLLb`. The pitch now swings 10 m out and back, and is still "20 m", with no ~ and no notice.
- **A borrowed length looks measured in a descent that's found.** In that topo, "R1 A1 to ground 20 m" was never measured as a rappel. Where one is too long, the rope that it takes has no ~ either: a 55 m pitch asks for "one rope of 114 m".
- **Roofs and ledges carry no warning in the plan.** A rappel is offered straight past a roof to the anchor below it, and any gentle ramp gives "walk off". The sheet has only its general caution.
- **The rope for the way down may not lead the way up.** With a 40 m pitch and a 30.2 m rappel, the plan offers "two of 33 m". Only once they're entered does it say that there's no way up.

## 2027-01-09, second review, at 9ab616c
I read the program's code, but not its lemmas, and ran it in a terminal. I looked most at measurements that overlap, which the first review doesn't mention. The code hasn't changed since, so bugs 1 and 2 are still open, and these are numbered after them. Each case starts from a new topo.

### Bug 3 (the worst so far): a rappel is offered that the measurements show to be too long
Two belays stand one above the other. The rappel from the upper one to the ground is measured as 55 m, and that to the lower one as 20 m:

    KKrsa KKrsa d JJJJ Enter 55 Enter KKKK d [ Enter 20 Enter

- **Right:** no way down on the 60 m rope. A1 to the ground is at least 55 − 20 = 35 m, which takes a rope of 74 m. Rule 6 says that a sketch that's drawn too short never hides a measured length, and SPEC.md that a rappel never exceeds half the rope, less the reserve.
- **What it did:** "60 m rope: 1 up, 2 down", with "R1 A2 to A1 20 m", "R2 A1 to ground ~28 m" and "in all ~48 m". So it goes down a measured 55 m in 48 m, and **the rope's ends hang at least 5 m above the ground.** The shortened plan says "It takes one rope of ~60 m,". The ~ is the only warning.
- **Pitches too:** type `KKrsa m8 Enter KKrsa d JJJJ Enter 58 Enter`. A1 to A2 is at least 58 − 8 = 50 m, and the shortened rope leads 48 m. That plan offers it as "P2 A1 to A2 ~29 m", with "in all ~37 m" beside the full plan's ~58 m for the same route.
- **How often:** I made 2,000 straight faces from known heights, with pitches of 12 to 38 m drawn as 7 to 13 rows, and only true measurements. On 31, the full plan offered a rappel that the measurements alone put beyond 28 m.

### Bug 4: a measurement that agrees with the others takes away the way down
Two pitches of 27 m are drawn as 5 rows and 15. The full plan rappels each, as 27 m:

    Krsa m27 Enter KKKrsa m27 Enter

Now type `d JJJJ Enter 54 Enter`, which measures the rappel from the top to the ground as their sum.

- **Right:** the same descent. NOTES.md stretches a borrowed length only "if measured rappels show those rows to be taller", and 54 m shows nothing that 27 + 27 didn't. The rows from A1 to A2 can't be 41 m tall, since they were climbed in 27 m.
- **What it did:** "no way down", "A2 to A1, ~41 m" and "It takes one rope of ~86 m,". So it misses a way down (rule 5), and asks for 28 m more than the 58 m that would do (rule 11). The error is on the safe side.
- **A difference of 1 m adds 10 m:** type `KKKrsa m20 Enter KKKrsa m20 Enter`, and both plans have two rappels of 20 m. After `d JJJJJJ Enter 41 Enter`, neither has a way down, and both name "A1 to ground, ~30 m". That's the length as drawn, and the measurements call for 21 m at most. NOTES.md does say that rows drawn too long aren't shrunk, so this part may be for the owner to decide.

### Tried, with nothing found
- 1,000 random faces with ledges and measurements, each also mirrored, moved sideways, entered in another order, and drawn over with cracks and roofs. The plans agreed, but for a tie between two rappels that were too long. Adding a ledge and an anchor never made a descent take more rappels.
- Webs of ledges with up to 1,000 anchors and no way down, and 999 measured pitches with a measured rappel from each. Each printed within 0.1 s.
- Files edited by hand: unknown, misspelled and repeated fields, repeated anchors and measurements, odd numbers, a BOM, CRLF, and the same topo twice. Each was read correctly or refused.
- A file that's private, behind a dangling link, oddly named, or moved away and back during an edit. The editor with its output redirected, which it refuses.
- Ctrl-Z just after a change and then closing the terminal, saving while a key is held, pasting, and 7,500 random keys with resizes down to 1 by 1.
