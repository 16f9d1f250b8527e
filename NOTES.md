# Notes

## Rules that must always hold
1. In every weather, a drifting cloud moves one seat and thickens by exactly one step each turn,
   until it's taken or it rains.
2. No card counts in two sets, and every set is a front or bank that the day's weather allows.
3. In every weather, a hand is scored by the least loose weight that its sets allow.
4. No cloud is lost or made up: each one is in the pouch, in a hand or in the sky, or has rained.
5. My rivals play by my rules, and never see my hand or the pouch.
6. A line that the game refuses, even an undo, changes nothing and costs me nothing.
7. Every day ends, however anyone plays. A move that's taken back doesn't count as played.
8. Nothing that's printed during a day shows me the pouch, or a cloud that a rival was dealt or drew
   and still holds. So no undo takes back a move that has shown me a hidden cloud. The forecast then
   shows every hand.
9. No rival, and no player who follows the hints, takes a cloud from the sky and lets it go in the
   same turn, by a drop or a call. Two clouds of equal kind and height count as the same cloud.
10. No line that a game prints is wider than 80 columns, and the Sky row shows every drifting cloud
    once.
11. A day is played, shown and scored, for all three giants alike, under the one weather that was
    announced for it.
12. Weather never changes the deal: a seed and a day's number give the same hands and pouch in all
    four.
13. After an undo, the game goes on exactly as if the move had never been made. The rivals remember
    nothing of it.
14. No undo takes back a call, whoever made it.
15. On a last turn, which is any turn after a call or in hour 10, no rival and no hint drops a cloud
    when another drop would leave that giant less gloom. That's the loose weight left, plus one
    soaking at the day's price if the cloud, left to drift, would rain on them before the day ends.

## Other rules that a player would notice
These are the ones that neither SPEC.md nor README.md gives.

**The clouds**
- The sky also drifts after a day's last turn, so rain can fall then.
- A cloud that's taken keeps its height. So a hand may hold two equal clouds, which are separate
  cards.
- Fronts don't wrap round from 14 to 1.
- You may drop the cloud that you've just taken. If you took it against advice, a hint may say to.

**The rivals and the hints**
- They pass over a cloud that they wouldn't keep. They choose among the others in the sky, and draw
  if none is worth taking. They may draw even though one of them would let them call.
- A call of theirs leaves as little loose weight as it can, even in hour 10. Between equal ways to
  do that, they weigh feeding the others against being soaked, as for a drop before a last turn.
- They neither collect nor defend against sets that the weather rules out, and they reckon with its
  rain. In a gale they collect one set, since nine clouds have no room for two. In a downpour they
  pay twice as much to dodge a soaking, or to aim one at another giant.

**What you type**
- During a day, an empty line is `look`, and `next` is a word that the giants don't follow.
- `undo` has no short form, and the giants don't follow it with more words after it.
- `--weather` takes names in any case, with commas between. Names may repeat, and spare ones go
  unused. An empty or unknown name, even a spare one, is refused with exit code 2 and a message that
  lists the four.
- If an option is given twice, only the last counts.

**What you see**
- The Sky row goes by height, with two spaces between clouds. A further line starts under the first
  cloud, and a cloud is never parted from its "(due to soak you)".
- Unless the day is calm, the row straight under each "Hour" heading gives the weather and its note.
- Between two days, the announcement is two lines that give tomorrow's weather, even a calm one, and
  ask for `next`. `rules` and `help` print their text before it. Any other line, even `look` or
  `undo`, prints just those two, unless it begins the day or quits.
- An undo prints "Taken back:" and the move as a hint would name it, and then the table as `look`
  would have before that move. One that's refused during a day prints "There's no move that you can
  take back." and asks the same question again.
- The 24 lines that `rules` fits include its prompt, and `--help` fits 80 columns.
