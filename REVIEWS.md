# Reviews

## 2027-01-09, of commit 7bcc930
**No bug found.**

### What was tried, on the built program
- All 77,131 arrangements, listed independently and typed in. None crashes or prints past 78 columns.
  The stories were searched for quarrels with the stars, the casualties and the ending.
- 60,000 random adjustments, `undo`, `reset`, `keep`, `forget`, `recall`, `resume` and `clue`, beside
  a separate model. Each room gave the same words however it was reached.
- 240 spoilers from kept rooms, up to 6 steps long, typed back and compared with a separate search.
  All were shortest and reached their ending. The slowest reply took 0.33 s.
- Odd numbers, capitals, accents and control characters, 300,000 lines of jumbled words, a terminal,
  and the game piped into itself.
- The diary's file: cut short at every byte, doubled, inside other JSON, with forbidden arrangements,
  through links, in a missing folder, and removed, emptied or replaced during a game. Sixteen games
  saved to one file at once, 40 times over, and lost no entry.

### For the owner to decide
README.md or NOTES.md allows each of these, but a player could be caught out.
1. **The same commands in another order can give another evening.** After `turn cork toward colonel`,
   `turn tureen toward critic` and then `swap tureen with ring` gives "It's the Thought That Counts"
   (3 stars). With the swap before that turn, it's "A Favourable Notice" (4 stars). A heading stays
   with the place, so these count as two arrangements. Is that what SPEC.md's "whatever order it was
   made in" means?
2. **The game's advice can be a dead end while a room is kept.** Make three adjustments, `keep`, and
   try a fourth. The refusal suggests RESET, which changes nothing, and the fourth is refused again.
   It doesn't mention FORGET.
3. **A clue can be longer than the quickest way,** since `forget`, `undo` and `recall` aren't steps.
   Type `nudge chef`, `swap lobster tureen`, `turn air to aunt`, `keep`, `undo` three times,
   `swap bouquet ring`, `swap violin bouquet` and `swap chop bouquet`. `clue 2` says 6 steps, but
   after `forget` it says 4, which is 5 commands in all. This is NOTES.md's open question.
4. **`quit` doesn't retry a failed save.** Start with `--diary late/x` where late/ is missing, and
   `resume`. The game warns. Make the folder and `quit`: nothing is saved, there's no second warning,
   and it exits with 0. Only another `resume` would have kept the entry.
5. **What hits the gong drops out of the story.** After `turn cork toward gong` and
   `swap tureen with cork`, four pints of soup hit the gong and are never mentioned again. The proof
   that nothing vanishes counts them as lying there, but the player isn't told.
