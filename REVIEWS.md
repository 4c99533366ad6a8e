# Reviews

## 2027-01-09, of commit 7bcc930
**No bug found.**

### What was tried, on the built program
- All 77,131 arrangements, listed independently and typed in. None crashes or prints past 78 columns.
  The stories were searched for quarrels with the stars, the casualties and the ending.
- 60,000 random adjustments, `undo`, `reset`, `keep`, `forget`, `recall`, `resume` and `clue`, beside
  a separate model. Each room gave the same words however it was reached.
- 240 spoilers from kept rooms, up to 6 steps long, typed back and compared with a separate search.
  All were shortest and reached their ending. The slowest reply took 0.33 s.
- Odd numbers, capitals, accents and control characters, 300,000 lines of jumbled words, a terminal,
  and the game piped into itself.
- The diary's file: cut short at every byte, doubled, inside other JSON, with forbidden arrangements,
  through links, in a missing folder, and removed, emptied or replaced during a game. Sixteen games
  saved to one file at once, 40 times over, and lost no entry.

### For the owner to decide
README.md or NOTES.md allows each of these, but a player could be caught out.
1. **The same commands in another order can give another evening.** After `turn cork toward colonel`,
   `turn tureen toward critic` and then `swap tureen with ring` gives "It's the Thought That Counts"
   (3 stars). With the swap before that turn, it's "A Favourable Notice" (4 stars). A heading stays
   with the place, so these count as two arrangements. Is that what SPEC.md's "whatever order it was
   made in" means?
2. **The game's advice can be a dead end while a room is kept.** Make three adjustments, `keep`, and
   try a fourth. The refusal suggests RESET, which changes nothing, and the fourth is refused again.
   It doesn't mention FORGET.
3. **A clue can be longer than the quickest way,** since `forget`, `undo` and `recall` aren't steps.
   Type `nudge chef`, `swap lobster tureen`, `turn air to aunt`, `keep`, `undo` three times,
   `swap bouquet ring`, `swap violin bouquet` and `swap chop bouquet`. `clue 2` says 6 steps, but
   after `forget` it says 4, which is 5 commands in all. This is NOTES.md's open question.
4. **`quit` doesn't retry a failed save.** Start with `--diary late/x` where late/ is missing, and
   `resume`. The game warns. Make the folder and `quit`: nothing is saved, there's no second warning,
   and it exits with 0. Only another `resume` would have kept the entry.
5. **What hits the gong drops out of the story.** After `turn cork toward gong` and
   `swap tureen with cork`, four pints of soup hit the gong and are never mentioned again. The proof
   that nothing vanishes counts them as lying there, but the player isn't told.

## 2027-01-09, a second look, of commit 628208f
**No bug found.** This looked where the review above didn't.

### What was tried, on the built program
- For all 77,131 arrangements, the pad was read beside the story. Each heading was kept or intercepted,
  each throw went where its "If" said, and "in the same instant" agreed with the times. The pad's
  adjustments, typed back as commands, gave the same evening.
- 480 spoilers with no room kept, followed to all sixteen endings, and each diary entry recalled in a
  new run. The slowest reply took 0.12 s. The fifth hint gives five stars.
- The diary's file and its folder without permission to read, write or search. A full disk and a kill
  at the real write, sync and rename of a save. Earlier entries always survived, and each failed save
  was reported and retried.
- Odd paths and options, and diaries edited by hand: a byte-order mark, a repeated or unknown key, deep
  nesting, 200,000 entries, and 500 MB of noise.
- Ctrl-C, Ctrl-D, a closed terminal, a suspended game beside another, closed or full standard streams,
  and playing a line at a time through pipes.

### For the owner to decide
The five above are still open. These are new.
1. **Two things thrown in the same instant don't always arrive in the cast's order.** Type
   `turn beatrice toward edwin`, `nudge chef`, `nudge head waiter` and `resume`. Aunt Augusta and
   Beatrice both throw at Edwin at 0.20 seconds. NOTES.md settles a tie by which "set off first", and
   then by the cast's table, where Beatrice is higher. By the table, her bouquet would hit him and he'd
   catch the lobster. In the game the lobster is first, and he's a casualty. That's right only if "set
   off first" means told first, even within one instant. About 400 arrangements have such a tie, nearly
   all between things with different targets.
2. **An accepted token isn't held by anyone, and the player isn't told.** Type `swap ring with tray`,
   `nudge edwin` and `resume`. Beatrice accepts the tray, and is then soaked by the soup, while Edwin
   catches the lobster by hand. Examining the tray promises that the first thing thrown at whoever
   holds it lands safely. Neither the story nor NOTES.md says that she has put it down.
3. **Some of the game's own words are refused.** `examine chef` calls him Monsieur Gaspard, but
   `examine Gaspard` says "You don't see that here". So do Mrs. Thrale, Sprague and Bellini, and
   `turn cork toward Colonel Bagshot` is refused too. Bismarck and Augusta are understood.
4. **Swapping two people swaps what they hold.** `swap chef with critic` exchanges the crêpe and the
   chop, and both people stay put. The reply says so, but the rule is that only what you name moves,
   and README.md makes an exception only for a turn or a nudge.
