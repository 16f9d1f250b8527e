# The Pipe Smokers' Weather

A card game for the terminal. You and two old giants, Grom and Hulda, gather clouds into **fronts**
(four or more heights in a row) and **banks** (four or more of one kind). Whatever you drop drifts
on with the turn and thickens: your F7 is F8 for Grom, F9 for Hulda, and F10 when it's back with
you. If nobody takes it, it bursts in the end and soaks someone. Each day closes with a forecast, in
which loose weight and soakings count as gloom. The least gloom after three days wins.

## Playing

    stet build
    tmp/main                      # a new game
    tmp/main --seed 11 --days 1   # one day, with a deal that you can repeat

Type one command on each line.

| Command | What it does |
|-|-|
| `draw` or `d` | takes the top cloud of the pouch |
| `take F7` or `F7` | takes a cloud from the sky |
| `drop F7` or `F7` | lets a cloud go, which ends your turn |
| `call F7` | drops it and calls the forecast: from hour 4, with a loose weight of 3 or less |
| `look`, `hint`, `rules`, `help`, `quit` | `rules` has all the rules, on one screen |

Your hand is arranged for you, and before each drop you're shown where it would go:

    You take V8.
      Front    S6 V7 V8 C9
      Front    B4 B5 M6 A7
      Loose    B1 V1  (weight 2)
      By kind  A7 | B1 B4 B5 | C9 | M6 | S6 | V1 V7 V8
      Drop  leaves  Grom sees  Hulda sees  rains on
      B1         1  B2         B3          Hulda     or: call B1
      V1         1  V2         V3          Hulda     or: call V1
    Which cloud will you drop?

## What's proved
- At the end of each turn, and at no other time, the sky moves one seat. Each cloud in it keeps its
  kind and grows by exactly one, except that a 14 leaves it. A take removes only the cloud taken.
- In a scored hand, every card is either in exactly one set or loose, and no other choice of sets
  leaves less loose weight. A bank is four or more of one kind. Recognizing a front is only tested.
- A move changes only the mover's hand, and only by the cloud picked up or dropped. The number of
  clouds in the pouch, the hands, the sky and the puddles never changes.
- The view from a seat doesn't depend on the pouch or on the other hands. A rival's choice is a
  function of that view alone.
- A refused move changes nothing. A draw that starts a turn is never refused, and nor is then
  dropping any cloud that you hold.
- No day has more than 32 turns, and the pouch has a cloud for each.
- Only the caller gains or loses by a call, and the winners are those with the least gloom.

## What's only tested
The shuffle, who gets soaked, when a call is allowed and whether it was right, adding up the gloom,
how the rivals track and defend, reading commands, and all that's printed. The best arrangement is
also compared with trying every way, and whole days with a plain account of each card. That a
rival's move is legal is checked on every move, by the same code that checks yours.
