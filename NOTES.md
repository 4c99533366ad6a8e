# Notes

## Rules that must always hold
1. Nothing moves while time is stopped unless I move it, and then only what I named moves.
2. The same arrangement gives me the same evening, whatever order I made it in and wherever I stand.
3. What examining a thing promises is what happens. If I'm told where it's heading, it gets there when
   I was told, or the story says what intercepted it.
4. The story tells things in the order that they happen, in one paragraph, and it ends.
5. Nothing vanishes or is in two places at once.
6. I get three adjustments, and they're enough for a perfect evening.
7. If I keep typing exactly what `spoil N` tells me, every step is accepted, and I reach that ending
   in just the number of steps that I was told, whether or not a room is kept. There's no shorter way.
8. `recall N` and then `resume` gives the ending and stars that `endings` lists, in this run or any
   later one, and an entry never gets worse.
9. `keep` and `forget` move nothing. After `keep`, `reset` gives me exactly that room, whatever I've
   done since, until I keep another or forget it.
10. When I leave, by `quit` or by ending the input, every entry is saved, or I'm told that some are
    lost.
11. Everyone answers to the name that examining them gives.

## Other rules that a player would notice
These are the ones that neither SPEC.md nor README.md gives.

### Adjusting the room
- Adjustments are counted by how the room differs from how it was found, so putting something back
  frees its adjustment.
- A heading or a nudge stays with the place when two things are swapped.
- Each thing can be turned toward only three to five targets, which examining it lists.
- A thing can be turned toward a place if just one of its targets is there. If two are, the turn is
  refused and names both in the cast's order, even if it already faces one. If none is, it's refused
  with a list of its targets.
- A nudge halves a moving thing's time, or adds half. Opposite nudges cancel, and two the same way
  are refused.
- A `reset` or a `recall` is one change for `undo`, or none if the room is already so.
- While a room is kept, `reset` says "as you kept it", even if that's the room as it was found.
- A fourth adjustment is advised to `forget` before `reset` while the kept room itself has three, and
  only then. It's always advised to `undo`, even where one `undo` frees nothing, as after a `recall`
  or a `reset` from one full room to another.

### The evening
- Of two things that arrive together, the one that set off first is first. Of two things thrown in the
  same instant, the one whose throw is told first set off first. Those that are already moving when
  time resumes go by the cast's table.
- Each person throws or bats at most once, and one who was nudged into letting go has had their
  throw. A nudge only hurries or delays Edwin. The Colonel never throws. The gong and the violin
  both say so when they're examined.
- The Colonel can't catch while he's tipping, but he can from the aquarium. Someone on fire can catch
  the dog, but nothing that's thrown. Someone with the dog under one arm can still catch. Nobody can
  catch the trolley.
- Soup puts out a fire, whichever comes first, but the person is still a casualty.
- A squashed cake is still delivered as "all three tiers".
- A proposal is refused by anyone who is a casualty by then, and otherwise accepted, whatever is
  offered. Beatrice is also engaged if she catches the ring, even as a casualty, and whatever she
  says to a proposal before or after.
- Whoever accepts anything but the ring sets it down beside her at once, and the story says so. She
  isn't holding it, so a tray or a violin is then no use to her.
- A thing that isn't caught, served or batted stays by what it hit, and the story doesn't mention it
  again. So soup that hits the gong splashes nobody. A thing that's sent into midair ends up in the
  chandelier.
- The aftermath may run a little past one second.

### Commands and replies
- `again`, `restart` and `rewind` are other words for `reset`. `keep` and `forget` are whole commands,
  so `keep cork` is refused.
- Two names with no word between them are refused, as in `turn cork colonel`. Only a swap of two
  one-word names, such as `swap ring cork`, needs none.
- A title counts only just before its owner's name, so `Miss Beatrice` is understood, and `Miss` and
  `Colonel Thrale` aren't. `Colonel` and `Aunt` are names by themselves. Words that each name the same
  person can go together, as in `chef Gaspard`.
- `Lark` and `Miss Lark` are refused as fitting two people, even where only one could be the target.
- An ending's number is in digits. It may have "please" or closing punctuation with it, as any
  command may, but nothing else, so `clue table 9` is refused.
- `recall`, `clue` and `spoil` don't move the waiter or count as examining.
- The same room, with the same one kept, always gets the same advice from `spoil`.
- Replies are wrapped at 78 columns, and a list's entries keep their indent. The `> ` prompt appears
  only at a terminal.

### The diary's file
- A signal, such as Ctrl-C, or a reply to a closed pipe ends the game with no last try at saving. The
  last try is made if the input can't be read or the prompt can't be shown, and the exit code is then 1.
- Two games can share a diary's file, which keeps the better entry of each ending. A game sees the
  other's entries only when it's next started.
