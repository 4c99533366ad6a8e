# One Second at Table Nine

Time has stopped in a restaurant, with a tureen in midair, a chair tipping and a ring about to be
offered. You're the waiter. Walk about, see where things are heading, make up to three adjustments,
and read what happens when time resumes. Then go back and try for a better evening: there are five
stars to earn and sixteen endings to find.

## Playing

    stet build
    tmp/main

Type one command on each line. For a first evening, try:

    examine tureen
    turn cork toward gong
    swap ring with lobster
    resume

| Command | What it does |
|-|-|
| `look`, `map`, `north`, `go to the bar` | Look and walk. You also walk to whatever you name |
| `examine dog`, `x dog` | Says what it is, where it's heading and where it could be turned |
| `turn cork toward gong`, `turn cork` | Changes where it will go. With no target, tries the next one |
| `nudge dog`, `nudge dog back` | Makes it arrive sooner or later. A forward nudge sets a still thing off |
| `swap ring with lobster` | Each takes the other's place and heading |
| `undo`, `reset` | Takes back the last change, or all of them |
| `pad` | Lists your adjustments, and the headings of what you've examined |
| `resume` | Tells the evening, and returns you to the frozen second as you arranged it |
| `endings`, `hint`, `help`, `quit` | The fifth hint gives a solution away |

Empty hands catch things. Someone with full hands is hit, and throws what they were holding, but
nobody throws twice. The rest is there to be examined. Nothing is saved between runs.

## What's proved
- Only turning, nudging, swapping, `undo` and `reset` change the frozen room, and a command that's
  refused leaves it alone. An adjustment that's accepted moves what it names as asked, and nothing
  else. Understanding the typed words, and choosing what to refuse, are only tested.
- Two adjustments make the same arrangement in either order, unless both turn the same thing, both
  nudge it or both swap it. The compiler checks that an evening is worked out from the arrangement
  alone, with no clock or randomness.
- Everything that's moving when time resumes arrives where and when its heading says, unless an
  event that comes no later is recorded as intercepting it. Putting headings and events into words
  is only tested.
- Events come in time order, and every evening ends.

## What's tested, or checked as it runs
The limit of three is checked at each adjustment. The tests play every arrangement within that
limit, about 77,000 of them, and check that:
- nothing panics, nothing is in two places or is thrown by someone who isn't holding it, and all
  that's thrown comes down;
- each forecast's words come true unless it's intercepted, and what's set off later goes where the
  forecast said that it would;
- the story is one sentence that names each arrival in order;
- every ending can be reached, and a perfect evening takes all three adjustments.

Particular catches and spills, the scoring and the commands have example tests.

## The code
In src/, `cast` and `arrangement` are the frozen room, and `flight` works out the headings. `room`
decides what one arrival does, `evening` runs the arrivals in order and `verdict` scores them.
`scenery`, `story` and `report` are the prose. `command`, `game` and `notebook` run a session, and
only `main` reads or prints.
