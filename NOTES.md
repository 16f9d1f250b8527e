# Notes

## Open questions about the spec
None.

## Rules that must always hold
1. In every weather, a drifting cloud moves one seat and thickens by exactly one step each turn,
   until it's taken or it rains.
2. No card counts in two sets, and every set is a front or bank that the day's weather allows.
3. In every weather, a hand is scored by the least loose weight that its sets allow.
4. No cloud is lost or made up: each one is in the pouch, in a hand or in the sky, or has rained.
5. My rivals play by my rules, and never see my hand or the pouch.
6. A line that the game refuses costs me nothing.
7. Every day ends, however anyone plays. A move that's taken back doesn't count as played.
8. Nothing that's printed during a day shows me the pouch, or a cloud that a rival was dealt or drew
   and still holds. The forecast then shows every hand.
9. No rival, and no player who follows the hints, takes a cloud from the sky and lets it go in the
   same turn, by a drop or a call. Two clouds of equal kind and height count as the same cloud.
10. No line that a game prints is wider than 80 columns, and the Sky row shows every drifting cloud
    once.
11. A day is played and scored, for all three giants alike, under the one weather that was announced
    for it.
12. Weather never changes the deal: a seed and a day's number give the same hands and pouch in all
    four.
13. After an undo, the game goes on exactly as if the move had never been made. The rivals remember
    nothing of it.
14. An undo that's refused changes nothing.
15. On a last turn, which is any turn after a call or in hour 10, no rival and no hint drops a cloud
    when another drop would leave that giant less gloom. That's the loose weight left, plus one
    soaking at the day's price if the cloud, left to drift, would rain on them before the day ends.
16. No undo takes back a call, whoever made it, or a move that has shown me a hidden cloud.

## Other rules that a player would notice
The game's `rules` command gives the deck and the scoring. Besides those:
- One person plays, against two giants that the program plays.
- A front may mix kinds, and a bank may mix heights. A set takes four, since sets of three come so
  easily that a day would last two rounds. In a gale it takes five, and in fog there are no fronts.
- Thickening changes a cloud's height, which is also its weight. Its kind stays.
- Clouds drift with the turn, so they always hang over the giant who is to play.
- Rain soaks the giant below, and costs them points.
- A day closes when a giant calls the forecast, as a rummy player knocks, or else when dusk falls.
- The seed is printed first, so that a game can be repeated. A player can look ahead with it, but
  it's a game for one, so that cheats nobody else.
- The pouch has one cloud of each of 8 kinds at each height from 1 to 12, and a hand has 9.
- A cloud rains on the seat that it drifts to when it would pass 14. A soaking is 2 gloom. In a
  downpour it's 12 and 4 gloom, so a 12 that you drop soaks Grom at once.
- The sky also drifts after a day's last turn, so rain can fall then.
- A cloud that's taken stops thickening, and keeps its height. So a hand may hold two equal clouds,
  which are separate cards.
- You may drop the cloud that you've just taken. If you took it against advice, a hint may say to.
- A rival or a hint passes over a cloud that it wouldn't keep. It chooses among the others in the
  sky, and draws if none is worth taking. It may draw even though one of them would let it call.
- On a last turn, a rival or a hint judges a cloud in the sky by the loose weight that it would
  leave now, since nothing more can be collected.
- On a last turn, feeding or soaking the others only decides between drops that leave equally little
  gloom. A call in hour 10 isn't such a drop, and is chosen as in any other hour.
- Fronts don't wrap round from 14 to 1.
- A right call is -5 gloom, and a wrong one +10. It's wrong only if a rival ends with strictly less
  loose weight. Rain doesn't count toward that.
- With no call, a day ends after 10 hours. A call always gives both rivals a turn, even after that.
- The lead passes from you to Grom to Hulda, a day at a time, and an hour begins with the leader.
- A rival that calls leaves as little loose weight as it can. Between equal ways to do that, it
  weighs feeding you against being soaked, as it does for a drop before its last turn.
- The Sky row goes by height, with two spaces between clouds. Each line holds as many as fit, and a
  further line starts under the first cloud. A cloud is never parted from its "(due to soak you)".
- Giants who tie for the least gloom share the win.
- A seed and a day's number fix that day's deal, however earlier days were played.
- Commands ignore case, and the end of the input is `quit`. Nothing is saved.
- During a day, an empty line is `look`, and `next` is a word that the giants don't follow.
- Whatever depends on sets or rain follows the day's weather: how hands are arranged, who may call,
  whether a call was right, the table of drops, "(due to soak you)" and the forecast.
- The rivals and the hints neither collect nor defend against sets that the weather rules out, and
  they reckon with its rain. In a gale they collect one set, since nine clouds have no room for two.
  In a downpour they pay twice as much to dodge a soaking, or to aim one at another giant.
- Day 1 is calm. For a later day, add the seed and the day's number, and divide by 3. A remainder of
  0 is gale, 1 is fog, and 2 is downpour.
- `--weather` chooses instead, by names in any case with commas between. Day 1 gets the first, and
  the list starts again when it runs out. Names may repeat, and spare ones go unused. An empty or
  unknown name, even a spare one, is refused with exit code 2 and a message that lists the four.
- If `--weather` is given twice, only the last counts, as with the other options.
- Unless the day is calm, the row straight under each "Hour" heading gives the weather and its note.
- The game waits after every forecast but the last, with two lines that give tomorrow's weather,
  even a calm one, and ask for `next`. An empty line begins the day too, and `quit` leaves. `rules`
  and `help` print their text and the two lines. Any other line prints just those, and changes
  nothing.
- `rules` fits a screen of 24 lines with its prompt, and `--help` fits 80 columns.
- `undo` takes back your last move, and no earlier one. It prints "Taken back:" and the move as a
  hint would name it, and then the table as `look` would have before that move. It costs no gloom,
  and has no limit. Lines that aren't moves, or are refused, don't get in its way.
- A take can always be taken back, even on a last turn, and a draw never. A drop can, along with the
  rivals' turns after it, only if neither rival then called, and each dropped a cloud that the table
  had listed as "took and holds".
- A scored day is final, so a call, or a drop that ends the day, can't be taken back. Between days,
  `undo` is like any other line.
- Whenever `undo` is refused during a day, it prints "There's no move that you can take back." and
  asks the same question again.
- `undo` has no short form, and the giants don't follow it with more words after it. `help` lists
  it, and the welcome and `rules` don't.
