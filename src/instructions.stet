// What the game says about itself: the opening, and the reply to `help`.

pub const opening = """
  ONE SECOND AT TABLE NINE

  At nineteen minutes to nine you catch your foot in the carpet, the soup leaves your hands, and you wish with your whole heart that everything would just stop.

  It does.

  A tureen hangs in the air. A chair is tipping. At table nine, a young man is about to offer a ring. You have all the time in the world to look around, and nerve enough for three small adjustments.

  EXAMINE things to see where they're heading. TURN, NUDGE or SWAP a few, and then RESUME. You can always come back and try again. HELP has the rest.
  """

pub const help = """
  Looking costs nothing, and you walk over to whatever you name.
    look, map                 where you are, and who is where
    north, go to the bar      walk about
    examine tureen (or x)     what it is, and where it's heading
    pad                       your changes, and the headings you've noted
  You can have three adjustments at a time. Putting one back frees it.
    turn cork toward gong     change where it will go
    nudge dog, nudge dog back make it sooner or later, or set a still thing off
    swap ring with lobster    each takes the other's place and heading
    undo, reset               take back the last change, or all of them
    keep, forget              have RESET come back to this room, or let it go
  And then:
    resume                    let time run, and read what happens
    endings                   your diary: each ending's number and best stars
    recall 11                 set the room as it was for that ending
    clue 11                   how many steps the room is from that ending
    spoil 11                  the same, and the first step to take
    hint, quit
  To keep your diary between runs, start the game with --diary FILE.
  """
