# Notes

## Open questions about the spec
- **How many is "a few"?** Three. They're counted by how the room differs from how it was found, so
  putting something back frees its adjustment.
- **What is "the same arrangement"?** The same things in the same places, with the same headings and
  nudges. A heading or a nudge stays with the place when two things are swapped, so "turn the tureen,
  then swap it" and "swap the tureen, then turn it" make two different arrangements.

## Rules that must always hold
1. Nothing moves while time is stopped unless I move it, and then only what I named moves.
2. The same arrangement gives me the same evening, whatever order I made it in.
3. If I'm told where something is heading, it gets there when I was told, or the story says what
   intercepted it.
4. The story tells things in the order that they happen, in one paragraph, and it ends.
5. Nothing vanishes or is in two places at once.
6. I get three adjustments, and they're enough for a perfect evening.
