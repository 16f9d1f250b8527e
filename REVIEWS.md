# Reviews

## 2027-01-07, after `undo` (e38597c)
**No bug found.**

### What was tried
- 3,500 games of one to four days, in all four weathers, through the built program. The moves were
  hints, random ones or a mix. A separate model checked every table, drop row, soaking, arrangement,
  forecast, total and winner, and each line's width. The games had ties, and calls that ran past
  dusk.
- Thousands of undos in those games: of takes, of drops, and of drops followed by rain or a rival's
  call, with questions and refused lines in between. Undo was also tried twice running, after a
  draw, at dawn and between days. It was accepted exactly when NOTES.md says, and printed what
  `look` had. Each game was then replayed without the undone moves, and printed the same.
- Odd text: mixed case, CR LF, tabs, a NUL, `V07`, `V+7`, a 23-digit height, a 300 MB line, no last
  newline, and the game piped into itself. Also a closed input, a full output, the largest seed and
  number of days, and empty, wrong or repeated options.

### For the owner to decide
These look deliberate, but a player could mind them.

1. **Most slips can't be taken back.** This is the open question in NOTES.md. With `--seed 7`, type
   `draw`, `drop A12`, `undo`. The reply is "There's no move that you can take back." Fewer than 1
   drop in 100 could be undone, and no draw can.
2. **The drops that can be undone may warn you of a rival's call.** With `--seed 3302 --days 1`,
   type `draw`, `drop F10`, `take M3`, `drop M1`, `draw`, `drop B8`, `draw`, `drop A6`. Grom calls.
   `undo` takes that back, and `call M3` then gets in first. No hidden cloud is shown, so rule 8
   holds, and README.md counts such moves as fair clues. But you've learned that Grom is ready to
   call. Should a rival's call make your drop final?
3. **A last hint may cost you points, to deny a rival.** With `--seed 1837 --days 1`, type `draw`,
   `drop F12`, `draw`, `drop F8`, `draw`, `drop C4`, `draw`, `drop V8`, `take B14`, `hint`. It says
   `drop F4`, which leaves 21, though `drop C9` leaves 16 and neither would rain. It's keeping C10
   from Grom, as Hulda would. About 1 in 20 hints for a last drop left more than the least, by up to
   10. Should a last hint just leave the least gloom?
