# The Pipe Smokers' Weather

This is a card game for one person at a terminal. You play against two old giants, Grom and Hulda,
and all three of you try to gather clouds into sets. Whatever you drop drifts round the table and
grows, until somebody takes it or it rains. At the end of each day, the clouds that you couldn't use
and the rain that fell on you count as gloom. The giant with the least gloom after three days wins.

## Starting a game

    stet build
    tmp/main                      # a new game of three days
    tmp/main --seed 13 --days 1   # one day, with a deal that you can repeat
    tmp/main --weather fog,gale   # choose the days' weathers: fog, gale, fog

A game prints its seed first. The seed fixes each day's deal, however you play. Nothing is saved.

## How to play a day

**The clouds.** The pouch has one cloud of each of 8 kinds at each height from 1 to 12, and each
giant is dealt 9. F7 is a fleece of height 7, and it weighs 7.

**Sets.** A *front* is four or more heights in a row, of any kinds, such as A5 F6 C7 V8. A *bank* is
four or more of one kind, at any heights, such as F2 F5 F9 F12. A cloud that's in no set is *loose*.
The game arranges your hand for you, so that it has the least loose weight.

**A turn.** First you draw from the pouch or take any cloud from the sky, and then you drop one. An
*hour* is one turn for each giant, starting with the day's leader. You lead on the first day, Grom
on the second, Hulda on the third, and so on.

**The sky.** After every turn, the dropped clouds drift over the giant who plays next, and each
grows by one. Your F7 is F8 for Grom, F9 for Hulda, and F10 when it's back with you. A cloud that
would pass 14 bursts, and soaks the giant that it reaches.

**The end of the day.** From hour 4, you may *call* the forecast with a drop that leaves you a loose
weight of 3 or less. Each rival then has one last turn, even if that runs past hour 10. If nobody
calls, dusk ends the day after 10 hours.

**The forecast.** Your gloom for the day is your loose weight, plus 2 for each soaking. The caller
takes off 5, but adds 10 instead if a rival ends with less loose weight. Giants who tie for the
least gloom after the last day share the win.

Type one command on each line, in capitals or small letters.

| Command | What it does |
|-|-|
| `draw` or `d` | takes the top cloud of the pouch |
| `take F7` or `F7` | takes a cloud from the sky |
| `drop F7` or `F7` | lets a cloud go, which ends your turn |
| `call F7` | drops it, and calls the forecast |
| `undo` | takes back your last move, if that's allowed |
| `next` or an empty line | begins the next day, after a forecast |
| `look` | shows the table again |
| `hint` | tells you what Hulda would do in your place |
| `rules` | shows the rules, on one screen |
| `help` or `?` | lists these commands |
| `quit` or the end of the input | leaves the game |

### An example
Run `tmp/main --seed 13 --days 1`. After the welcome, you'll see this. The lines that you type are
marked here with `>`, which you don't type.

    Hour 1 of 10
      Sky      clear
      Front    A3 C4 V5 H6 H7 C8
      Loose    A5 S7 M10  (weight 22)
      By kind  A3 A5 | C4 C8 | H6 H7 | M10 | S7 | V5
    Nothing to take, so type draw.
    > draw
    You draw M6.
      Front    A3 C4 V5 M6 H7
      Front    A5 H6 S7 C8
      Loose    M10  (weight 10)
      By kind  A3 A5 | C4 C8 | H6 H7 | M6 M10 | S7 | V5
      Move      leaves  Grom sees  Hulda sees  rains on
      drop A3       10  A4         A5          you
      drop C4       31  C5         C6          Hulda
      drop A5       23  A6         A7          Grom
      drop V5       23  V6         V7          Grom
      drop H6       22  H7         H8          you
      drop M6       22  M7         M8          you
      drop H7       10  H8         H9          Hulda
      drop S7       10  S8         S9          Hulda
      drop C8       28  C9         C10         Grom
      drop M10       0  M11        M12         Hulda
    Which cloud will you drop?
    > drop M10
    You drop M10.
    Grom takes M11 from the sky and drops F1.
    Hulda takes F2 from the sky and drops V11.

    Hour 2 of 10
      Grom     took and holds M11
      Hulda    took and holds F2
      Sky      V12 (due to soak you)
      Front    A3 C4 V5 M6 H7
      Front    A5 H6 S7 C8
      Loose    none
      By kind  A3 A5 | C4 C8 | H6 H7 | M6 | S7 | V5
    Draw, or take a cloud from the sky?

The table of moves gives the loose weight that each drop would leave you, and where its cloud would
go if nobody took it and no rival called. You have nothing loose now, but can't call until hour 4.
So type `draw`, `drop A5`, `draw`, `drop H6`, `draw` and `call S7`, each on its own line. The
forecast shows all three hands, and the game ends:

    Total gloom: you -3, Grom 0, Hulda 0.
    You win! The valley will speak well of your weather for years.

### The weather
Every day has one weather, which holds for all three giants. After each forecast but the last, the
game announces tomorrow's, and waits for you.

| Weather | What changes |
|-|-|
| calm | Nothing changes. These are the usual rules. |
| gale | A set needs five clouds or more. |
| fog | There are no fronts, only banks. |
| downpour | Clouds burst past 12 and not 14, and a soaking costs 4 and not 2. |

Day 1 is calm. For a later day, add the seed and the day's number, and divide by 3. A remainder of 0
is a gale, 1 is fog, and 2 is a downpour. With `--weather`, the days follow your list instead, and
it starts again when it runs out.

### Taking back a slip
`undo` goes back one move and no further, and shows the table as it stood. It's free, you may use it
as often as you like, and the rivals remember nothing of the move. But it never hides a cloud that
you've seen, which would tell you some of the pouch or of a rival's hand, and it never takes back a
call.

- **A take** from the sky can always be taken back until you drop, even on your last turn.
- **A draw** can't, since you've seen the top of the pouch.
- **A drop** seldom can, since both rivals play at once and show what they drop. It can only if
  neither called, and each dropped a cloud that the table had listed as "took and holds". Their
  turns are then undone too.
- **A call,** or a drop that ends the day, can't. A day that has been scored is final.

## What's proved
These hold for every deal, every weather and every way to play. A move that's taken back doesn't
count as played. They're about what the game works out, from a line that it has understood. Reading
your words and writing its own are among [what's only tested](#whats-only-tested).

**The weather**
- A day keeps one weather from its deal to its forecast, and all three giants' sets, calls, rain and
  scores go by it.
- That weather is the one that the seed or `--weather` gives the day, as described above.
- The weather that's announced after a forecast is the next day's, and that day waits for `next`.

**The clouds**
- A deal holds each of the 96 clouds once. A seed and a day's number give the same deal in all four
  weathers.
- A move changes no hand but the mover's, and that only by the cloud picked up or dropped. The
  number of clouds in the pouch, in hands, in the sky and fallen as rain never changes.
- At the end of each turn, and at no other time, the sky moves one seat. Each cloud in it keeps its
  kind and grows by exactly one, except that one that would pass 14, or 12 in a downpour, rains on
  the giant who plays next. Nothing else rains. A take removes only the cloud taken.

**The moves**
- A move is accepted exactly when the rules allow it, and they're the same for all three giants. A
  call needs hour 4 or later, no earlier call, and a loose weight of 3 or less after its drop.
- Only an accepted move, an accepted undo, `next` between days and `quit` change the game. A
  question or a refused line changes nothing.
- A day has 30 turns, or ends two turns after a call, so none has fewer than 12 or more than 32. The
  pouch has a cloud for each.
- A rival never chooses a forbidden move. The rivals never play your turn, and the game only waits
  on yours, or between two days.
- A rival that takes a cloud from the sky doesn't let it or its equal go in that turn, by a drop or
  a call.
- On a last turn, after a call or in hour 10, a rival that drops a cloud without calling picks one
  that leaves it the least gloom. That's its loose weight, plus a soaking if the cloud would drift
  back and rain on it before the day ends.
- No turn, hint or forecast can hang the game. Nor can one crash it, unless it runs out of stack or
  memory, or a total overflows, which would take more days than anyone could play.

**Undo**
- An undo puts the day back exactly as it stood before your last move, with all that the rivals
  remember, and changes no total. It leaves nothing more to take back. A refused one changes
  nothing.
- A take can always be taken back, whatever questions or refused lines follow it. A draw never can,
  and nor can a move of a day that has been scored.
- No undo takes back a call, whoever made it, so a drop is final if a rival has called since.
- A drop can be taken back only if each cloud that a rival has dropped since is one that it had
  taken from the sky earlier that day.

**The scores**
- A bank is four or more of one kind, and a front is four or more heights in a row. In a gale both
  need five, and fog has no fronts. In a scored hand, every card is either in exactly one of those
  or loose, and no other choice of sets leaves less loose weight.
- A soaking costs 2, or 4 in a downpour. A call costs the caller 10 if either rival ends with less
  loose weight, and otherwise takes off 5. Rain has no say in that, and only the caller's score
  changes.
- Closing a day adds each giant's loose weight, rain and call to their total. The winners are those
  with the least gloom.

**What's hidden**
- A giant's view is their own hand and what lies open on the table. Neither the deal nor any move or
  refusal lets the pouch or another hand into it, except for a cloud that they draw themselves. The
  record of a draw says only who drew.
- Each move that a rival makes is chosen from its own view alone.
- The game's replies, hints included, use only what you may know: your view, the day's number, the
  number of days, the totals and tomorrow's weather. An undo's reply uses your last move, and your
  view before it. Only a forecast shows more, and only of a day that's over.

That doesn't rule out clues. The rivals' open moves hint at their hands, even those that your undo
takes back. And since the seed fixes every deal, playing it again shows you the cards.

**The screen**
- No line of the Sky row is wider than 80 columns, and breaking it into lines loses, repeats and
  reorders no cloud.

## What's only tested
Tests check the following on examples and on generated games, but nothing proves them.

**What you type**
- Each word and option means the right command, cloud or weather.

**What you see**
- The screen shows the right clouds, sets, weather, scores and winner, in the right words.
- The Sky row lists every drifting cloud once, on lines as full as fit. A game's other lines fit 80
  columns too, and `rules` fits 24 lines.
- What the table foretells is what then happens: what each drop or call leaves, how its cloud will
  reach each rival, whom it will soak, when it's your last turn and when you could call.
- A rival does hold what the table says that it "took and holds".
- Between two days, the announcement is repeated for any line that doesn't begin the day or quit.

**The rivals and the hints**
- The hints keep a cloud that they've taken, and leave the least gloom with a last drop, as the
  rivals are proved to.
- On a last turn, feeding or soaking the others settles a tie between drops, and a cloud in the sky
  is judged by the loose weight that it would leave.
- The rivals and the hints otherwise choose sensibly among the allowed moves: they collect sets,
  track what the others take, defend against it and play for the weather.

**The run of a game**
- Each day starts from its seed's deal, however the earlier ones were played. That the shuffle is
  even rests on Stet's library.
- What a move does, and whether it can be undone, is proved as the move is made. Only tests show
  that nothing alters this before you're asked again.
- The drops that can be taken back are exactly those that the "took and holds" rows allow.
- Each day is added to the totals once.

The tests also check some of what's proved a second way. They compare the best arrangement with
trying every way, whole days with a plain account of each card, and a last drop with what the
forecast would charge for every other.
