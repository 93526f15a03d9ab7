# Notes

## Open questions about the spec
- **Which length counts as the rest, where a stretch was measured both as a climb and as a rappel?** The program takes the rappel, even if it's longer, as where the ground falls away. With a first pitch of 22 m, a rappel down it of 28 m, and 55 m from the top, it leaves 27 m for the upper rappel. Rule 12 could be read as asking for 33 m.
- **Rules 12 and 13 clash where a rappel was measured as shorter than its pitch.** With two pitches of 20 m, the upper rappel as 15 m and the whole as 40 m, the lower rappel becomes ~25 m. Rule 12 wins, since it's the safer.

## Rules that must always hold
1. A rappel on one doubled rope is never longer than half the rope, less my reserve. On two ropes tied together, it's never longer than the shorter one, less my reserve.
2. A descent never leaves me hanging. It starts at the top, each walk or rappel starts where the last ended, each rappel starts at an anchor, and it ends on the ground.
3. A length that comes from the sketch is always labeled as an estimate. On the screen, no estimate loses its ~, and no length loses a digit.
4. The pitches take me from the ground to the top, stop only at stances, and each fits my rope.
5. If there's a way up for my ropes, or a way down by rappels and walks, I'm shown one.
6. A sketch that's drawn too short or too narrow never hides a length that I measured.
7. My topo isn't lost or written over without my being told.
8. The rope that I'm told to double is never one that's too short for a rappel of that plan.
9. I'm sent on foot only along ledges that I drew and that can be walked, and never across a gap.
10. If I enter the rope or ropes that a plan says it takes, and change nothing else, the full plan has that way up or down.
11. A plan never asks for more rope than it takes. If they're each a meter shorter, and I have no other rope, that way isn't found.
12. A rappel or a pitch that I didn't measure is never shorter than a measured rappel, less the measured lengths that make up the rest of it.
13. Measuring a rappel as exactly the sum of the measured pitches straight along it never lengthens a rappel down one of them.

## Other rules
**Ropes**
- A new topo has one 60 m rope, 2 m of reserve, 10 m lost from a shortened rope, and 2 m to a row. A column is half a row.
- The limit for one rope is half its length, and then less the reserve. A 60 m rope with 2 m in reserve reaches 28 m.
- The two plans are for the full ropes and the shortened ones. Each has its pitches and its descent. With two ropes, both are shortened.
- A pitch is led on the first rope, and may use all of it but the reserve.
- With two ropes, a descent ends "Double the longer rope.", or "Double either rope." if they're the same length. Where doubling wouldn't reach, it ends "Tie both ropes together." That goes by the rappels alone, and a descent with none has no advice.

**Lengths**
- They're in meters, to a tenth, and what's entered is at most 10,000. Estimates are rounded up to a whole meter, once, so one that comes to exactly a whole meter stays as it is.
- A climb is measured from one stance to the next. It counts as measured only if all of it was, so a part of a measured stretch is an estimate.
- A new measurement replaces the climbs that it overlaps, and the dialog lists them first.
- A measurement is removed, with a notice, when it loses an end. A climb's ends are two cells of the route, marked or not, so it outlasts its stances, and is then listed with an "unmarked spot". It goes when the route no longer passes through both. A rappel's ends are its anchors, or its anchor and the ground.
- A rappel has the length that was measured for it. Failing that, it has the length of the climb between its ends, if all of that was measured. One that lands on the ground beside the route's start has the length of the climb from there, but as an estimate. Either is stretched, as an estimate, if measured rappels that don't take it in show those rows to be taller, or its ends to be further apart. Any other rappel is estimated along a straight line.
- Where a measurement shows that the rows it rises or falls through are drawn too short, every estimate across those rows is stretched to match. No other row is, and rows that are drawn too long aren't shrunk. A level part of the route that wasn't measured is estimated at the scale of the row above it.
- A measured level traverse, or the level part of a measured climb, adds width alone, between its own columns. It lengthens the rappels that cross it, and limits their swing. It doesn't lengthen the route beyond its ends, even on the same row, except by rule 12.
- A measured traverse or slant that's drawn too narrow widens the estimated rappels that cross it, and limits their swing. A rappel crosses it only if more than a point of it lies within both the rappel's rows and its columns. So a rappel that's estimated along a straight line is never shorter than a measured rappel, or a measured straight climb, whose rows and columns all lie between its ends. An estimated climb is never shorter than such a rappel, or than the measured climbs along it.

**Measurements inside a measured rappel**
- A measured rappel takes in a measurement of fewer rows, all among its own, if that has an end in its columns, or both are by the route. A rappel is by the route if it has an end on it, or a stance or a bend in its rows and columns.
- For rule 12, the rest is any chain of measured lengths down from the rappel's anchor, and any down to its landing. The shortest counts, and all of the ground is one place. A stretch that gains by it is an estimate, and no longer counts as borrowed.
- The rows that nothing inside it measures share the difference as they're drawn, and every estimate across them is stretched to match. Where the rest is all rappels in the same vertical line, that's their length, unless they're drawn longer. Otherwise they also get at least their drawn share of the whole rappel.
- It doesn't stretch a measured stretch inside it, unless those cover all of its rows and fall short. Then a rappel down one of them gains the whole shortfall, and other estimates across their rows gain a share of it. Where the measured lengths don't join, as across a traverse that wasn't measured, each gains only its share. A level traverse covers no rows.
- Measurements inside it that only partly overlap each other count as unmeasured when its rows are shared out, unless others cover those rows. Rule 12 still holds for them.

**Ledges and walks**
- A ledge line, from one pin to the next, can be walked either way if its rise in meters is no more than its width as drawn. That's two columns for each row, or more where measurements stretch its rows.
- On any cell of a steeper one, even where it meets one that can be walked, the status line adds "This ledge is too steep to walk." if it would give just the height, or "On the ground."
- Walkable lines join where they share a cell, or have cells side by side in one row, and nowhere else. Nothing drawn over a ledge breaks it. The top or an anchor is on a ledge only if it's in one of its cells.
- A walk starts at the route's top or where a rappel landed, and ends at an anchor or at the first cell of the ground that it reaches. It may go uphill, even above the top, and needs no rope. Two walks never follow each other.
- A walk takes the shortest way along the ledges' lines, and a part of a line counts as its share of that line. Its length is always an estimate, rounded up once.
- Measurements lengthen a walk as they do an estimated rappel: by the rows that it rises or falls through, and by the width of a measured traverse that it takes in. It's never shorter than the straight distance between its ends, as the measurements show that.
- A ramp across stretched rows is stretched sideways too, as a slanting rappel is. One of 30 columns, across 10 rows that were measured as 30 m, is ~55 m.
- Walks are listed in order among the rappels, and numbered by themselves. "rappels in all" needs two or more rappels, and "W is a walk along a ledge." follows. The summary counts only rappels. With none, it ends "walk off", and the heading is "Down: on foot".
- The cells that either plan walks are drawn as ↔, over the rock and under the route, marks and names. So a walk doesn't show where the route runs along it.

**Plans**
- The best way up has the fewest pitches, and then the most even ones, with some preference for those that were measured. The best way down has the fewest rappels, then the least walking by the listed lengths, and then the most even rappels, with the same preference.
- The route's start and top count as stances. Any other stance counts only if it's on the route. An anchor isn't a stance unless it's marked as one, and may be off the route.
- "None. The top has no anchor." is for a top that has none, and no walk to one or to the ground.
- A descent has no downclimbing, and no rappel lands on a ledge without an anchor. Cracks, roofs, edges and steep ledges are only drawn, and don't change a plan. No ledge changes a pitch.
- A roof doesn't block a rappel, since the sketch can't show how far it juts out.
- A rappel goes down, and at most a column sideways for each row, unless it was measured as a rappel. That's half its drop, and the limit holds in meters too, where measurements show the columns to be wider. One to the ground lands straight below its anchor, and the ground is level.
- Where there's no way, the plan names the pitch or rappel that decides how much rope it would take, with walks allowed, and offers no part of a way.
- If that's a rappel with a measured climb's length, as it is or rounded up, two lines follow it: "That's the length of the climb." and "Measure the rappel to be sure." They don't follow one that was itself measured, or estimated from the drawing, or stretched beyond the climb's length, or one in a descent that's found.
- Where a pitch is named as too long, that part ends "It takes a lead rope of 63 m." That's its length plus the reserve.
- Where a rappel is, that part ends "It takes one rope of 66 m," and "or two of 33 m tied together." The second figure is its length plus the reserve, and the first is twice that.
- Each figure is worked out exactly and then rounded up to a whole meter, and is given even if it's too much to enter. It's the same with one rope or two. The shortened plan adds nothing for what's lost, so it says how much has to be left.
- If the pitch or rappel is an estimate, so are its figures, by rule 3: "It takes a lead rope of ~72 m."

**The screen**
- A length that a dialog or the edge of the screen would cut is left out, with its ~. The others beside a dialog stay. On a narrow screen, a field's title gives way to its length.

**The drawing and its file**
- The grid is 1,000 cells each way. There's one route, which starts on the ground and can't pass through a cell twice. Two slanting legs may cross between cells.
- Marks are numbered from the bottom up, and from left to right, so adding one renumbers those above it.
- A name is nearer to its own mark than to any other. Where marks are too crowded for that, it's left off the drawing.
- The file is JSON. It's created at the first change, and saved within a quarter of a second of each. Undo goes back to when it was opened.
- A file that isn't a valid topo, or that someone else has changed since, is never written over. While saving fails, the screen says so. If it still fails at the end, the topo is printed as JSON and the exit code is 1. The same happens if the editor has saved the topo, and finds at the end that someone else has changed or removed the file.
