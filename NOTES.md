# Notes

## Open questions about the spec
None.

## Rules that must always hold
1. A drifting cloud moves one seat and thickens by exactly one step each turn, until it's taken or
   it rains.
2. No card counts in two sets, and every set is a real front or bank.
3. My hand is scored by the arrangement that leaves the least unmatched weight.
4. No cloud is lost or made up: each one is in the pouch, in a hand or in the sky, or has rained.
5. My rivals play by my rules, and never see my hand or the pouch.
6. A line that the game refuses costs me nothing.
7. Every day ends, however anyone plays.
8. Nothing that's printed during a day shows me the pouch, or a cloud that a rival was dealt or drew
   and still holds. The forecast then shows every hand.
9. No rival, and no player who follows the hints, takes a cloud from the sky and lets it go in the
   same turn, by a drop or a call. Two clouds of equal kind and height count as the same cloud.
10. No line that a game prints is wider than 80 columns, and the Sky row shows every drifting cloud
    once.

## Other rules that a player would notice
The game's `rules` command gives the deck and the scoring. Besides those:
- One person plays, against two giants that the program plays.
- A front may mix kinds, and a bank may mix heights. A set takes four, since sets of three come so
  easily that a day would last two rounds.
- Thickening changes a cloud's height, which is also its weight. Its kind stays.
- Clouds drift with the turn, so they always hang over the giant who is to play.
- Rain soaks the giant below, and costs them points.
- A day closes when a giant calls the forecast, as a rummy player knocks, or else when dusk falls.
- The seed is printed first, so that a game can be repeated. A player can look ahead with it, but
  it's a game for one, so that cheats nobody else.
- The pouch has one cloud of each of 8 kinds at each height from 1 to 12, and a hand has 9.
- A cloud rains on the seat that it drifts to when it would pass 14. A soaking is 2 gloom.
- The sky also drifts after a day's last turn, so rain can fall then.
- A cloud that's taken stops thickening, and keeps its height. So a hand may hold two equal clouds,
  which are separate cards.
- You may drop the cloud that you've just taken. If you took it against advice, a hint may say to.
- A rival or a hint passes over a cloud that it wouldn't keep. It chooses among the others in the
  sky, and draws if none is worth taking.
- On a last turn, a rival or a hint judges a cloud in the sky by the loose weight that it would
  leave now, since nothing more can be collected.
- Fronts don't wrap round from 14 to 1.
- A right call is -5 gloom, and a wrong one +10. It's wrong only if a rival ends with strictly less
  loose weight. Rain doesn't count toward that.
- With no call, a day ends after 10 hours. A call always gives both rivals a turn, even after that.
- The lead passes from you to Grom to Hulda, a day at a time, and an hour begins with the leader.
- A rival that calls leaves as little loose weight as it can. Between equal ways to do that, it
  weighs feeding you against being soaked, as it does for any drop.
- The Sky row goes by height, with two spaces between clouds. Each line holds as many as fit, and a
  further line starts under the first cloud. A cloud is never parted from its "(due to soak you)".
- Giants who tie for the least gloom share the win.
- A seed and a day's number fix that day's deal, however earlier days were played.
- Commands ignore case, an empty line is `look`, and the end of the input is `quit`. Nothing is saved.
