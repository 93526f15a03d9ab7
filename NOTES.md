# Notes

## Open questions about the spec
- **Is the reserve taken before or after halving?** "Half its length, less the chosen reserve" is read as length / 2 - reserve, the safer of the two. A 60 m rope with 2 m in reserve reaches 28 m.
- **Which are "both plans"?** They're taken to be the one for the full rope and the one for the shortened rope. Each has its pitches and its descent.
- **Which rope is shortened, if there are two?** Both are, so the plan holds whichever one is damaged.

## Rules that must always hold
1. A rappel on one doubled rope is never longer than half the rope, less my reserve. On two ropes tied together, it's never longer than the shorter one, less my reserve.
2. A descent never leaves me hanging. It starts at the top of the route, each rappel starts at the anchor where the last one ended, and the last one ends on the ground.
3. A length that comes from the sketch is always labeled as an estimate.
4. The pitches take me from the ground to the top, stop only at stances, and each fits my rope.
5. If there's a way up or down for my ropes, I'm shown one.
6. A sketch that's drawn too short never hides a length that I measured.
7. My topo isn't lost or written over without my being told.
