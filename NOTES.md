# Notes

## Rules that must always hold
1. A rappel on one doubled rope is never longer than half the rope, less my reserve. On two ropes tied together, it's never longer than the shorter one, less my reserve.
2. A descent never leaves me hanging. It starts at the top, each walk or rappel starts where the last ended, each rappel starts at an anchor, and it ends on the ground.
3. A length that comes from the sketch is always labeled as an estimate. On the screen, no estimate loses its ~, and no length loses a digit.
4. The pitches take me from the ground to the top, stop only at stances, and each fits my rope.
5. If there's a way up for my ropes, or a way down by rappels and walks, I'm shown one.
6. A sketch that's drawn too short or too narrow never hides a length that I measured.
7. My topo isn't lost or written over without my being told.
8. The rope that I'm told to double is never one that's too short for a rappel of that plan.
9. I'm sent on foot only along ledges that I drew and that can be walked, and never across a gap.
10. If I enter the rope or ropes that a plan says it takes, and change nothing else, the full plan has that way up or down.
11. A plan never asks for more rope than it takes. If they're each a meter shorter, and I have no other rope, that way isn't found.
12. A rappel or a pitch that I didn't measure is never shorter than a measured rappel, less the measured lengths that make up the rest of it. Where I measured both a climb and a rappel between the same ends, the rappel counts as the rest in place of the climb, even if it's longer.
13. Measuring a rappel as exactly the sum of the measured pitches straight along it never lengthens a rappel down one of them, unless rule 12 calls for that. So with two pitches of 20 m, the upper rappel measured as 15 m and the whole as 40 m, the lower rappel is ~25 m.

## Other rules
**Ropes**
- A new topo has 2 m of reserve, and 10 m lost from a shortened rope. The reserve comes off each strand, so a 60 m rope reaches 28 m.
- With two ropes, a descent that has a rappel ends "Double the longer rope.", or "Double either rope." if they're the same length. Where doubling wouldn't reach for one of its rappels, it ends "Tie both ropes together."

**Measurements**
- Lengths are in meters, to a tenth, and what's entered is at most 10,000.
- A climb is measured from one stance to the next. It replaces the climbs that it overlaps, and the dialog lists them first.
- A measurement is removed, with a notice, when it loses an end. A rappel's ends are its anchors, or its anchor and the ground. A climb's are two cells of the route, so it outlasts its stances, and is then listed with an "unmarked spot".

**Estimates**
- A column is half as wide as a row is tall.
- An estimate is rounded up to a whole meter, once, so one that comes to exactly a whole meter stays as it is.
- Where a measurement shows that the rows it rises or falls through are drawn too short, it stretches those rows and no others, in every estimate across them. An estimate that slants across them is stretched sideways too, so a ramp of 30 columns, across 10 rows that were measured as 30 m, is ~55 m.
- A level part of the route that wasn't measured is estimated at the scale of the row above it.
- A measured traverse or slant that's drawn too narrow widens the estimated rappels that cross it, and limits their swing. A rappel crosses it only if more than a point of it lies within both the rappel's rows and its columns. A level traverse, or the level part of a climb, adds width alone, between its own columns, and lengthens the route beyond its ends only by rule 12.
- A walk, or a rappel that's estimated along a straight line, is never shorter than a measured rappel or straight climb whose rows and columns all lie between its ends. An estimated climb is never shorter than such a rappel.

**Rappels that weren't measured**
- One goes down, and at most a column sideways for each row. That's half its drop, and the limit holds in meters too, where measurements show the columns to be wider.
- One to the ground lands straight below its anchor, and the ground is level.
- It borrows the length of the climb between its ends, if all of that was measured, and is otherwise estimated along a straight line. One that lands on the ground beside the route's start borrows the climb from there, but as an estimate.
- A borrowed length is disputed if measured rappels that don't take it in show its rows to be taller, or its ends to be further apart. It's then an estimate, and no shorter than the straight line.
- A rappel that comes out longer than the climb, by a dispute or by rule 12, is an estimate, and no longer counts as borrowed.

**Measurements inside a measured rappel**
- A measured rappel takes in a measurement of fewer rows, all among its own, if that has an end in its columns, or both are by the route. A rappel is by the route if it has an end on it, or a stance or a bend in its rows and columns.
- For rule 12, the rest is any chain of measured lengths down from the rappel's anchor, and any down to its landing. The shortest counts, and all of the ground is one place.
- The rows that nothing inside it measures share the difference as they're drawn. Where the rest is all rappels in the same vertical line, that's their length, unless they're drawn longer. Otherwise they also get at least their drawn share of the whole rappel.
- It doesn't stretch a measured stretch inside it, unless those cover all of its rows and fall short. Then a rappel down one of them gains the whole shortfall, and other estimates across their rows gain a share of it. Where the measured lengths don't join, as across a traverse that wasn't measured, each gains only its share. A level traverse covers no rows.
- Measurements inside it that only partly overlap each other count as unmeasured when its rows are shared out, unless others cover those rows.

**Ledges and walks**
- A ledge line, from one pin to the next, can be walked either way if its rise in meters is no more than its width as drawn. That's two columns for each row, or more where measurements stretch its rows.
- On any cell of a steeper one, even where it meets one that can be walked, the status line adds "This ledge is too steep to walk." if it would give just the height, or "On the ground."
- Walkable lines join wherever they share a cell, or have cells side by side in one row, and nothing drawn over a ledge breaks it. The top or an anchor is on a ledge only if it's in one of its cells.
- A walk starts at the route's top or where a rappel landed, and ends at an anchor or at the first cell of the ground that it reaches. It may go uphill, even above the top, and needs no rope.
- A walk takes the shortest way along the ledges' lines, and a part of a line counts as its share of that line. It's widened by as much of a measured traverse as it takes in, and is never shorter than the straight distance between its ends, as the measurements show that.
- Walks are listed in order among the rappels, and numbered by themselves. "rappels in all" needs two or more rappels, and "W is a walk along a ledge." follows. The summary counts only rappels. With none, it ends "walk off", and the heading is "Down: on foot".
- The cells that either plan walks are drawn over the rock, and under the route, marks and names. So a walk doesn't show where the route runs along it.

**Plans**
- The best way up has the fewest pitches, and then the most even ones, with some preference for those that were measured. The best way down has the fewest rappels, then the least walking by the listed lengths, and then the most even rappels, with the same preference.
- The route's start and top count as stances. Any other stance counts only if it's on the route. An anchor isn't a stance unless it's marked as one, and may be off the route.
- Of the rock that's drawn, only the ledges that can be walked change a plan, and only its descent.
- "None. The top has no anchor." is for a top that has none, and no walk to one or to the ground.
- Where there's no way, the plan names the pitch or rappel that decides how much rope it would take, with walks allowed, and offers no part of a way. If that rappel's length is borrowed, two lines follow it: "That's the length of the climb." and "Measure the rappel to be sure."
- A lead rope, or each of two that are tied together, takes that length plus the reserve, and one doubled rope takes twice that. Each figure is rounded up by itself, and is given even if it's too much to enter, whether the team has one rope or two.

**The screen**
- A length that a dialog or the edge of the screen would cut is left out, with its ~. The others beside a dialog stay. On a narrow screen, a field's title gives way to its length.

**The drawing and its file**
- The grid is 1,000 cells each way, and has one route. Two of its slanting legs may cross between cells.
- Marks are numbered from the bottom up, and from left to right, so adding one renumbers those above it.
- A name is nearer to its own mark than to any other. Where marks are too crowded for that, it's left off the drawing.
- The file is JSON. It's created at the first change, and saved within a quarter of a second of each. Undo goes back to when it was opened.
- A file that isn't a valid topo, or that someone else has changed since, is never written over. While saving fails, the screen says so. If it still fails at the end, the topo is printed as JSON and the exit code is 1. The same happens if the editor has saved the topo, and finds at the end that someone else has changed or removed the file.
