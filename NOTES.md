# Notes

## Open questions about the spec
- Is Ctrl-C, or a hang-up, a way of leaving (rule 12)? For now a signal ends the game at once, with no
  last try at saving, and so does a reply to a closed pipe before `quit`. The warning at the failed
  `resume` is then all that's said.
- Should a fourth adjustment always be advised to UNDO? Just after a `recall` or a `reset` from one
  full room to another, a single `undo` frees nothing. For now the words are the same then.

## Rules that must always hold
1. Nothing moves while time is stopped unless I move it, and then only what I named moves.
2. The same arrangement gives me the same evening, whatever order I made it in.
3. If I'm told where something is heading, it gets there when I was told, or the story says what
   intercepted it.
4. The story tells things in the order that they happen, in one paragraph, and it ends.
5. Nothing vanishes or is in two places at once.
6. I get three adjustments, and they're enough for a perfect evening.
7. What examining a thing promises is what happens.
8. If I keep typing exactly what `spoil N` tells me, every step is accepted, and I reach that ending
   in just the number of steps that I was told, whether or not a room is kept. There's no shorter way.
9. `recall N` and then `resume` gives the ending and stars that `endings` lists, in this run or any
   later one, and an entry never gets worse.
10. `keep` and `forget` move nothing.
11. After `keep`, `reset` gives me exactly that room, whatever I've done since, until I keep another
    or forget it.
12. When I leave, every entry is saved, or I'm told that some are lost.
13. Everyone answers to the name that examining them gives.
14. Every arrangement keeps its ending, stars and casualties.

## Other rules that a player would notice
- "A few" adjustments is three. They're counted by how the room differs from how it was found, so
  putting something back frees its adjustment.
- "The same arrangement" is the same things in the same places, with the same headings and nudges. A
  heading or a nudge stays with the place when two things are swapped, so "turn the tureen, then
  swap it" and "swap the tureen, then turn it" make two different arrangements.
- `again` resets the room, like `restart` and `rewind`, and `undo` takes it back.
- While a room is kept, `reset` and its other words go back to it, and say "as you kept it" even if
  it's the room as it was found. That's one change for `undo`, or none if the room is already so.
- Kept adjustments can be changed or undone, and count toward the three. A fourth adjustment is advised
  to `forget` before `reset` while the kept room itself has three, and only then.
- `keep` and `forget` are whole commands. They don't move the waiter or touch the diary, and `undo`
  doesn't take them back. Every run starts with nothing kept.
- Each thing can be turned toward only three to five targets, which examining it lists.
- A nudge halves a moving thing's time, or adds half. Opposite nudges cancel, and two the same way
  are refused.
- Of two things that arrive together, the one that set off first is first. Of two things thrown in the
  same instant, the one whose throw is told first set off first. Those that are already moving when
  time resumes go by the cast's table.
- To swap a person is to swap what they have.
- Each person throws or bats at most once, and one who was nudged into letting go has had their
  throw. A nudge only hurries or delays Edwin. The Colonel never throws. The gong and the violin
  both say so when they're examined.
- The Colonel can't catch while he's tipping, and nobody can catch a thrown thing while on fire.
  Nobody can catch the trolley.
- Soup puts out a fire, whichever comes first, but the person is still a casualty.
- A proposal is refused by anyone who is a casualty by then, and otherwise accepted, whatever is
  offered. Beatrice is also engaged if she catches the ring, even as a casualty, and whatever she
  says to a proposal before or after.
- Whoever accepts anything but the ring sets it down beside her at once, and the story says so. She
  isn't holding it, so a tray or a violin is then no use to her.
- The Colonel can catch while he's in the aquarium, someone on fire can catch the dog, and someone
  with the dog under one arm can still catch. A squashed cake is still delivered as "all three tiers".
- The story doesn't say what becomes of a thing that hits the gong, even the soup. Nobody is splashed.
- A thing that isn't caught, served or batted stays by what it hit, and takes no further part. The
  story doesn't mention it again. One that's sent into midair ends up in the chandelier.
- Two names with no word between them are refused, as in `turn cork colonel`. Only a swap of two
  one-word names, such as `swap ring cork`, needs none.
- A title counts only just before its owner's name, so `Miss Beatrice` is understood, and `Miss` and
  `Colonel Thrale` aren't. `Colonel` and `Aunt` are names by themselves. Words that each name the same
  person can go together, as in `chef Gaspard`.
- `Lark` and `Miss Lark` are refused as fitting two people, even where only one could be the target.
- A thing can be turned toward a place if just one of its targets is there. If two are, the turn is
  refused and names both in the cast's order, even if it already faces one. If none is, it's refused
  with a list of its targets.
- Where the waiter stands has no effect on the evening.
- The aftermath may run a little past one second.
- Replies are wrapped at 78 columns, and a list's entries keep their indent.
  The `> ` prompt appears only at a terminal.
- Each `resume` enters its arrangement in the diary. An ending keeps one entry: the most stars, then
  the fewest adjustments, then the earliest.
- `recall` is one change for `undo`, or none if the room is already so.
- A step is one `turn`, `nudge`, `swap` or `reset` that the game would accept at that point. While
  a room is kept, `clue` and `spoil` count `reset` as a step to that room. `spoil` advises `reset`
  only when nothing else is as short, and the same room, with the same one kept, always gets the
  same advice.
- `spoil` never advises `forget`, so following a spoiler never costs you the room that you kept.
- `recall`, `clue` and `spoil` don't move the waiter or count as examining. A clue or a spoiler takes
  under a second.
- An ending's number is in digits. It may have "please" or closing punctuation with it, as any
  command may, but nothing else, so `clue table 9` is refused.
- With `--diary`, an entry is saved at the `resume` that makes it. A failed save is reported, and
  tried again at each later `resume` and on leaving. A file that can't be used is never overwritten.
- To leave is to `quit` or to end the input. The last try is also made if the input can't be read or
  the prompt can't be shown, though the exit code is then 1.
- Two games can share a diary's file, which keeps the better entry of each ending. A game sees the
  other's entries only when it's next started.
