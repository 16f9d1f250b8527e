# Notes

## Open questions about the spec
SPEC.md is a short brief, so these were decided here. The owner may want them otherwise.

- **What is a front?** The brief asks only for rising height, so a front may mix kinds, and a bank
  may mix heights. Sets of three then come so easily that a day lasts two rounds, so a set takes four.
- **What does thickening change?** A cloud's height, which is also its weight. Its kind stays.
- **Which way do clouds drift?** With the turn, so they always hang over the giant who is to play.
  With three seats, clouds that drifted the other way could only be taken by whoever dropped them.
- **Does rain matter?** The brief doesn't say. Here it soaks the giant below, and costs them points.
- **Who plays?** One person, against two giants that the program plays.

## Rules that must always hold
1. A drifting cloud moves one seat and thickens by exactly one step each turn, until it's taken or
   it rains.
2. No card counts in two sets, and every set is a real front or bank.
3. My hand is scored by the arrangement that leaves the least unmatched weight.
4. No cloud is lost or made up: each one is in the pouch, in a hand or in the sky, or has rained.
5. My rivals play by my rules, and never see my hand or the pouch.
6. A line that the game refuses costs me nothing.
7. Every day ends, however anyone plays.
