# The Pipe Smokers' Weather

A card game for the terminal. You and two old giants, Grom and Hulda, gather clouds into **fronts**
(four or more heights in a row) and **banks** (four or more of one kind). Whatever you drop drifts
on with the turn and thickens: your F7 is F8 for Grom, F9 for Hulda, and F10 when it's back with
you. If nobody takes it, it bursts in the end and soaks someone. Each day closes with a forecast, in
which loose weight and soakings count as gloom. The least gloom after three days wins.

Every day has its own weather. The first is calm, and after each forecast but the last the game
announces tomorrow's, and waits for you.

| Weather | What changes |
|-|-|
| calm | nothing: these are the usual rules |
| gale | a set needs five clouds or more |
| fog | no fronts, only banks |
| downpour | clouds burst past 12 and not 14, and a soaking costs 4 and not 2 |

## Playing

    stet build
    tmp/main                      # a new game
    tmp/main --seed 11 --days 1   # one day, with a deal that you can repeat
    tmp/main --weather fog,gale   # choose the days' weathers: fog, gale, fog

Type one command on each line.

| Command | What it does |
|-|-|
| `draw` or `d` | takes the top cloud of the pouch |
| `take F7` or `F7` | takes a cloud from the sky |
| `drop F7` or `F7` | lets a cloud go, which ends your turn |
| `call F7` | drops it and calls the forecast: from hour 4, with a loose weight of 3 or less |
| `undo` | takes back your last move, unless you've seen a new cloud or a rival has called since |
| `next` or an empty line | begins the next day, after a forecast |
| `look`, `hint`, `rules`, `help`, `quit` | `rules` has all the rules, on one screen |

Your hand is arranged for you, and before each drop or call you're shown where each cloud would go,
if nobody takes it and no rival calls:

    You take V8.
      Front    S6 V7 V8 C9
      Front    B4 B5 M6 A7
      Loose    B1 V1  (weight 2)
      By kind  A7 | B1 B4 B5 | C9 | M6 | S6 | V1 V7 V8
      Move      leaves  Grom sees  Hulda sees  rains on
      drop B1        1  B2         B3          Hulda
      drop V1        1  V2         V3          Hulda
      ...
      drop C9       15  C10        C11         you
      call B1        1  B2         B3          -
      call V1        1  V2         V3          -
    Which cloud will you drop?

### Taking back a slip
`undo` goes back one move and no further, and shows the table as it stood. It's free, you may use it
as often as you like, and the rivals remember nothing of the move. But it never hides a cloud that
you've seen, which would tell you some of the pouch or of a rival's hand, and it never takes back a
call. So:

- **A take** from the sky can always be taken back until you drop, even on your last turn.
- **A draw** can't, since you've seen the top of the pouch.
- **A drop** seldom can, since both rivals play at once and show what they drop. It can only if each
  dropped a cloud that the table had listed as "took and holds". Their turns are then undone too.
  Once either rival has called, your drop is final, whatever they dropped.
- **A call,** or a drop that ends the day, can't. A day that has been scored is final.

## What's proved
These hold for every deal, every weather and every way to play. A move that's taken back doesn't
count as played. The gaps that they share are under [Where the proofs stop](#where-the-proofs-stop).

**The weather**
- A day keeps one weather from its deal to its forecast, and all three giants' sets, calls, rain and
  scores go by it.
- It's the one that `--weather` gives that day, with the list starting again as it runs out.
  Otherwise day 1 is calm, and a later day goes by the seed plus its number, divided by 3: a
  remainder of 0 is gale, 1 is fog, and 2 is downpour.
- The weather that's announced after a forecast is the next day's, and that day waits for `next`.

**The clouds**
- A deal holds each of the 96 clouds once. A seed and a day's number give the same deal in all four
  weathers. That each day starts from that deal is only tested.
- A move changes no hand but the mover's, and that only by the cloud picked up or dropped. The
  clouds in the pouch, in hands and in the sky, with those that have rained, always add up the same.
- At the end of each turn, and at no other time, the sky moves one seat. Each cloud in it keeps its
  kind and grows by exactly one, except that one that would pass 14, or 12 in a downpour, rains on
  the giant who plays next. Nothing else rains. A take removes only the cloud taken.

**The moves**
- A move is accepted exactly when the rules allow it, and they're the same for all three giants. A
  call needs hour 4 or later, no earlier call, and a loose weight of 3 or less after its drop.
- Only an accepted move, an accepted undo, `next` between days and `quit` change the game. A
  question or a refused line changes nothing.
- A day has 30 turns, or ends two turns after a call, so none has fewer than 12 or more than 32. The
  pouch has a cloud for each.
- A rival never chooses a forbidden move. Before it calls, it weighs its hand by the rules, and just
  drops a cloud if its own guess was too low. The rivals never play your turn, and the game only
  waits on yours, or between two days.
- A rival that takes a cloud from the sky doesn't let it or its equal go in that turn, by a drop or
  a call. That the hints do the same is only tested.
- On a last turn, after a call or in hour 10, a rival that drops a cloud without calling picks one
  that leaves it the least gloom: its loose weight, plus a soaking if that cloud would drift back
  and rain on it before the day ends. That the hints do the same is only tested, and so is that
  feeding or soaking the others settles a tie.
- No turn, hint or forecast can hang the game. Nor can one crash it, unless it runs out of stack or
  memory, or a total overflows, which would take more days than anyone could play.

**Undo**
- An undo puts the day back exactly as it stood before your last move, with all that the rivals
  remember, and changes no total. It leaves nothing more to take back. A refused one changes
  nothing.
- A take can always be taken back, whatever questions or refused lines follow it. A draw never can,
  and nor can a move of a day that has been scored.
- No undo takes back a call, whoever made it, so a drop is final if a rival has called since.
- A drop can be taken back only if each cloud that a rival has dropped since is one that it had
  taken from the sky earlier that day. The exact rule, which goes by the "took and holds" rows, is
  only tested.

**The scores**
- A bank is four or more of one kind, and a front is four or more heights in a row. In a gale both
  need five, and fog has no fronts. In a scored hand, every card is either in exactly one of those
  or loose, and no other choice of sets leaves less loose weight.
- A soaking costs 2, or 4 in a downpour. A call costs the caller 10 if either rival ends with less
  loose weight, and otherwise takes off 5. Rain has no say in that, and only the caller's score
  changes.
- Closing a day adds each giant's loose weight, rain and call to their total. The winners are those
  with the least gloom.

**What's hidden**
- A giant's view is their own hand and what lies open on the table. Neither the deal nor any move or
  refusal lets the pouch or another hand into it, except for a cloud that they draw themselves. The
  record of a draw says only who drew.
- Each move that a rival makes is chosen from its own view alone.
- The game's replies, hints included, use only what you may know: your view, the day's number, the
  totals and tomorrow's weather. An undo's reply uses your last move, and your view before it. Only
  a forecast shows more, and only of a day that's over.

**The screen**
- No line of the Sky row is wider than 80 columns, and breaking it into lines loses, repeats and
  reorders no cloud.

### Where the proofs stop
- **What you type.** The proofs begin once a line or an option has been understood. Which words mean
  which command, cloud or weather is only tested.
- **What you see.** The proofs are about what the game works out. That the screen then shows the
  right clouds, sets, weather, scores and winner, in the right words, is only tested.
- **After a move.** What a move does, and whether it can be undone, is proved as the move is made.
  That nothing alters this before you're asked again is only tested.
- **Clues.** The rivals' open moves hint at their hands, even a take or a drop that your undo takes
  back. And the seed, which is printed at the start, fixes every deal, so playing it again shows you
  the cards.

## What's only tested
Besides what's named above:

- That the Sky row lists every drifting cloud once, on lines as full as fit, and that a game's other
  lines fit 80 columns too.
- What the table foretells: what each drop or call leaves, how its cloud will reach each rival, whom
  it will soak, when it's your last turn and when you could call. Those are compared with what the
  day then does.
- What a rival is said to hold, and how the rivals track, defend and choose among the allowed moves,
  which includes how they and the hints play for the weather.
- That the two lines between days are repeated for any other line, and that `rules` fits 24 lines.
- That a seed repeats its deals however you play, and that each day is added to the totals once.
  That the shuffle is even rests on Stet's library.

The best arrangement is also compared with trying every way, whole days with a plain account of each
card, the cloud that's taken on a last turn with the loose weight that each would leave, and the one
that's dropped with what the forecast would charge for each.
