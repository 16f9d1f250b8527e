# Reviews

## 2027-01-07, after `undo` (e38597c)
**No bug found.**

### What was tried
- 3,500 games of one to four days, in all four weathers, through the built program. The moves were
  hints, random ones or a mix. A separate model checked every table, drop row, soaking, arrangement,
  forecast, total and winner, and each line's width. The games had ties, and calls that ran past
  dusk.
- Thousands of undos in those games: of takes, of drops, and of drops followed by rain or a rival's
  call, with questions and refused lines in between. Undo was also tried twice running, after a
  draw, at dawn and between days. It was accepted exactly when NOTES.md says, and printed what
  `look` had. Each game was then replayed without the undone moves, and printed the same.
- Odd text: mixed case, CR LF, tabs, a NUL, `V07`, `V+7`, a 23-digit height, a 300 MB line, no last
  newline, and the game piped into itself. Also a closed input, a full output, the largest seed and
  number of days, and empty, wrong or repeated options.

### For the owner to decide
These look deliberate, but a player could mind them.

1. **Most slips can't be taken back.** This is the open question in NOTES.md. With `--seed 7`, type
   `draw`, `drop A12`, `undo`. The reply is "There's no move that you can take back." Fewer than 1
   drop in 100 could be undone, and no draw can.
2. **The drops that can be undone may warn you of a rival's call.** With `--seed 3302 --days 1`,
   type `draw`, `drop F10`, `take M3`, `drop M1`, `draw`, `drop B8`, `draw`, `drop A6`. Grom calls.
   `undo` takes that back, and `call M3` then gets in first. No hidden cloud is shown, so rule 8
   holds, and README.md counts such moves as fair clues. But you've learned that Grom is ready to
   call. Should a rival's call make your drop final?
3. **A last hint may cost you points, to deny a rival.** With `--seed 1837 --days 1`, type `draw`,
   `drop F12`, `draw`, `drop F8`, `draw`, `drop C4`, `draw`, `drop V8`, `take B14`, `hint`. It says
   `drop F4`, which leaves 21, though `drop C9` leaves 16 and neither would rain. It's keeping C10
   from Grom, as Hulda would. About 1 in 20 hints for a last drop left more than the least, by up to
   10. Should a last hint just leave the least gloom?

## 2027-01-07, a second look (b396f48)
**No bug found.** This review looked where the one above didn't.

### What was tried
- **The rivals' hidden play.** In 4,000 games of three days, in all four weathers, a separate model
  knew the deal and followed every hand and the pouch. Each day began from its seed's deal, however
  the earlier ones were played. No rival or hint let go the cloud that it had just taken, and each
  call of theirs left the least that it could. Every "took and holds" row was true of the real hand,
  and every score was right. In 9,000 turns your hand held two equal clouds.
- **The shuffle.** Over 36,000 deals, each cloud fell evenly in each place. Your hand never
  repeated, and was no more alike than chance on the next day or the next seed. Forty games that
  were started at once got forty seeds.
- **A real terminal.** Each question appears before the game waits. Also tried: backspace, an arrow
  key, pasted lines, Ctrl-D in mid-line, Ctrl-C, a hang-up, the signals for a resize, a stop and a
  resume, and an input that's non-blocking or a folder.
- **A long game.** 3,000 days played by the hints stayed under 1 MB, with no reply slower than 25 ms
  and no line over 80 columns.
- A byte order mark, letters and spaces that only look like ASCII, commands with a word too few or
  too many, and other spellings of options, such as `--seed=7`, `--seed 007` and `--see 7`.

### For the owner to decide
Points 1 to 3 above still stand. These two break no rule either, but a player could mind them.

4. **A hint or a rival may pass over a cloud that would let it call.** With `--seed 510 --days 1`,
   type `draw`, `drop F9`, `draw`, `drop C12`, `draw`, `drop B2`, `hint`. It says `draw`. Yet after
   `take H7`, the hint is `call A2`, which leaves 1. The hints did this 10 times in 8,400 days, and
   the rivals 165 times in 12,000, mostly Grom. It isn't always a loss: that call turns out wrong.
   Should the chance to call count when a giant chooses a cloud?
5. **Hulda may take a cloud on her last turn, and end heavier than she began.** This is point 3 at
   its worst. With `--seed 306 --weather gale`, type `draw`, `drop C10`, `take C13`, `drop A4`,
   `draw`, `drop S2`, `take C14`, `drop F2`, `draw`, `drop C6`, `draw`, `drop B9`, `next`, `draw`,
   `drop V12`, `take C10`, `drop B6`, `take B11`, `drop V6`, `take M7`, `drop S9`, `take S12`,
   `drop C3`. Hulda has 9 loose, and takes M4, with which she could leave 5. She then drops A6 from
   her own front, and is scored 13. Only twice in 12,000 days did a last take add more loose weight
   than a soaking costs. Should there be a limit on what she pays to deny you a cloud?
