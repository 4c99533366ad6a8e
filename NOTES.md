# Notes

## Open questions about the spec
- **How many is "a few"?** Three. They're counted by how the room differs from how it was found, so
  putting something back frees its adjustment.
- **What is "the same arrangement"?** The same things in the same places, with the same headings and
  nudges. A heading or a nudge stays with the place when two things are swapped, so "turn the tureen,
  then swap it" and "swap the tureen, then turn it" make two different arrangements. The alternative
  is for a heading to travel with the thing, so that those two would agree.
- **Should Beatrice accept a ring that she catches when she's a casualty?** She does, as after
  `swap ring with tray` and `turn cork toward dog`, though examining her says that she means to say yes
  "provided that she's fit to be seen". The alternative is for her only to hold it.
- **Should the story tell of every spill?** It doesn't say what becomes of a thing that hits the gong,
  even the soup, as after `swap tureen with cork` and `turn tureen toward gong`. Nobody is splashed.
- **How far may the farce stretch?** The Colonel can catch while he's in the aquarium, someone on fire
  can catch the dog, someone with the dog under one arm can still catch, and a squashed cake is still
  delivered as "all three tiers". Forbidding those catches would change some scores.
- **Should `again` reset the room?** It does, like `restart` and `rewind`, though in many text games
  it repeats the last command. `undo` takes it back.

## Rules that must always hold
1. Nothing moves while time is stopped unless I move it, and then only what I named moves.
2. The same arrangement gives me the same evening, whatever order I made it in.
3. If I'm told where something is heading, it gets there when I was told, or the story says what
   intercepted it.
4. The story tells things in the order that they happen, in one paragraph, and it ends.
5. Nothing vanishes or is in two places at once.
6. I get three adjustments, and they're enough for a perfect evening.
7. What examining a thing promises is what happens.

## Other rules that a player would notice
- Each thing can be turned toward only three to five targets, which examining it lists.
- A nudge halves a moving thing's time, or adds half. Opposite nudges cancel, and two the same way
  are refused.
- Of two things that arrive together, the one that set off first is first. After that, the order is
  that of the cast's table.
- Each person throws or bats at most once, and one who was nudged into letting go has had their
  throw. A nudge only hurries or delays Edwin. The Colonel never throws. The gong and the violin
  both say so when they're examined.
- The Colonel can't catch while he's tipping, and nobody can catch a thrown thing while on fire.
  Nobody can catch the trolley.
- Soup puts out a fire, whichever comes first, but the person is still a casualty.
- A proposal is refused by anyone who is a casualty by then, and otherwise accepted, whatever is
  offered. Beatrice is also engaged if she catches the ring, whatever she says to a proposal before
  or after.
- A thing that isn't caught, served or batted stays by what it hit, and takes no further part. The
  story doesn't mention it again. One that's sent into midair ends up in the chandelier.
- Two names with no word between them are refused, as in `turn cork colonel`. Only a swap of two
  one-word names, such as `swap ring cork`, needs none.
- A thing can be turned toward a place if just one of its targets is there. Otherwise the turn is
  refused, with a list of its targets.
- Where the waiter stands has no effect on the evening.
- The aftermath may run a little past one second.
- Replies are wrapped at 78 columns, and a list's entries keep their indent.
  The `> ` prompt appears only at a terminal.
