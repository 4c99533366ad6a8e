# One Second at Table Nine

Time has stopped in a restaurant, with a tureen in midair, a chair tipping and a ring about to be
offered. You're the waiter. Walk about, see where things are heading, make up to three adjustments,
and read what happens when time resumes. Then go back and try for a better evening: there are five
stars to earn and sixteen endings to find.

## Playing

    stet build
    tmp/main

Type one command on each line. For a first evening, try:

    examine tureen
    turn cork toward gong
    swap ring with lobster
    resume

| Command | What it does |
|-|-|
| `look`, `map`, `north`, `go to the bar` | Look and walk. You also walk to whatever you name |
| `examine dog`, `x dog` | Says what it is, where it's heading and where it could be turned |
| `turn cork toward gong`, `turn cork` | Changes where it will go. With no target, tries the next one |
| `nudge dog`, `nudge dog back` | Makes it arrive sooner or later. A forward nudge sets a still thing off |
| `swap ring with lobster` | Each takes the other's place and heading |
| `undo`, `reset` | Takes back the last change, or all of them |
| `keep` | Remembers the room as it stands, so that `reset` comes back to it |
| `forget` | Drops the kept room, so that `reset` puts everything back as you found it |
| `pad` | Lists your adjustments, and the headings of what you've examined |
| `resume` | Tells the evening, and returns you to the frozen second as you arranged it |
| `endings` | Lists the sixteen endings by number, with the stars of your diary's entry for each |
| `recall 11` | Sets the whole room to that ending's entry. It's one change, which `undo` takes back |
| `clue 11` | Says how many steps the room is from that ending, whether or not you've seen it |
| `spoil 11` | Says the same, and gives the first step of a shortest route |
| `hint`, `help`, `quit` | The fifth hint gives a solution away |

People answer to the names that examining them gives, with or without the title, or by the surname
alone: `Mrs. Thrale`, `Mrs Thrale` or `Thrale`. There are two Miss Larks, so say which.

Empty hands catch things. Someone with full hands is hit, and throws what they were holding, but
nobody throws twice. The rest is there to be examined.

To try one idea after another on top of a good start, `keep` it. Only a later `keep` replaces the kept
room, and every run starts with nothing kept. Kept adjustments can be changed or undone, and still
count toward the three. `undo` doesn't take back a `keep` or a `forget`.

Each `resume` enters its arrangement in your diary. An ending keeps one entry: the most stars, then
the fewest adjustments, then the earliest.

A step is one `turn`, `nudge`, `swap` or `reset` that the game would accept at that point, so no
route passes through a fourth adjustment. `undo`, `recall`, `keep` and `forget` aren't steps. While a
room is kept, `reset` is a step to that room, so an ending may be nearer or further than it was.
`spoil` advises `reset` only when nothing else is as short.

### Keeping the diary

    tmp/main --diary evenings

This keeps the diary in that file between runs. Without it, no file is read or written. Only the
diary is kept, so every run opens with the room as it was found.
- A missing or empty file is an empty diary.
- An entry is saved at the `resume` that makes it, and an interrupted save never spoils earlier ones.
- A file that can't be read, isn't a diary or holds an arrangement that the game wouldn't allow is
  left untouched. The game names it on standard error, and exits with 1.
- A file of more than 1,000,000 bytes, even an endless one, is refused in the same way, without being
  read to its end. Finding one when saving is a failed save.
- If saving fails, the game says so on standard error, plays on, and tries again at the next `resume`.
- If anything is unsaved at `quit` or the end of the input, the game tries once more. If that fails too,
  it says on standard error that the newest entries are lost, and still exits with 0. With nothing
  unsaved, leaving doesn't touch the file.

## What's proved
The proofs are about the room, the diary, its file and the events of an evening. These are only tested,
for every rule below:
- that the game doesn't crash;
- reading your words as a command;
- putting the answer into words, including the story and the times and counts that you're told;
- which ending and stars an evening earns.

The rules:
- **Only what you name moves.** A turn, nudge or swap either changes nothing, or moves what it names
  as asked and nothing else. To turn or nudge a thing that someone has is to turn or nudge that
  person, and to swap a person is to swap what they have. `undo` takes back the last change that hasn't
  been undone. `reset` restores the room as it was kept, or else as it was found. `recall` sets it to
  the diary's entry. No other command changes the room, and nor does a line that isn't understood.
- **A kept room stays kept.** After `keep`, `reset` gives exactly that room, whatever you've done
  since, until you keep another or forget it. A new game has nothing kept. `keep` and `forget` change
  nothing else: not the room, where you stand, what `undo` takes back or the diary.
- **You get three adjustments.** The room is never more than three adjustments from how it was found,
  and no turn, nudge or swap counts for more than one. The limit never stops one that leaves you
  within three.
- **The same arrangement gives the same evening.** Every word of the reply to `resume` depends only
  on where things are, which way they face and how they're nudged.
- **The order of unrelated adjustments doesn't matter.** If both orders are accepted, they make the
  same arrangement. Two are related if both turn the same thing, both nudge it, or one swaps a thing
  that the other names. Then the order can matter: `turn tureen toward critic` and then
  `swap tureen with ring` sends the ring to the critic, but the other way round, Edwin offers her the
  tureen.
- **The diary keeps your best.** Each entry is within three adjustments and gives the ending that it's
  kept under, even if it came from a file. After `resume`, that evening's ending has an entry at least
  as good. An entry is only replaced by one with more stars, or as many and fewer adjustments, and no
  other command changes the diary. Saving it to a file and getting it back are only tested.
- **Leaving loses nothing in silence.** With `--diary`, when the game stops, its diary is one that it
  loaded or saved without a failure, or it has written the warning that entries are lost. That doesn't
  cover being ended by a signal or a closed pipe. That it only warns after a last try is only tested.
- **The diary's file is read with a limit.** Loading and saving both ask for at most 1,000,000 bytes.
  That a larger file is refused and left untouched, and that one of just that size opens, is only tested.
- **A clue is exact, and a spoiler keeps its word.** No route to the ending has fewer steps than the
  one that's found, whether or not a room is kept. The game accepts its first step, and the ending is
  then just one step nearer, until the room gives it. `undo`, `recall` and `forget` aren't steps, so
  they may get you there sooner. Advising `reset` last and answering within a second are only tested.
- **Headings come true.** Whatever is moving when time resumes goes the way it faces. Everything that
  moves, then or later, either arrives when it's due or is intercepted, just once. Nothing else
  arrives. How long each journey takes, nudged or not, is only tested. So are the forecasts that begin
  with "If": that a fright or a fall does set a still thing off, and toward where you turned it.
- **An interception has a cause.** Something has arrived first, or in the same instant: at the
  Colonel to stop his fall, at the dog to stop his leap, in midair to stop what's passing there, or at
  Edwin or the gong to stop the proposal. Nothing else can be intercepted. That such an arrival does
  intercept is only tested.
- **Nothing vanishes or is in two places.** After each arrival, each of the nine small things is in
  just one place: in the air, with one person, or where it came to rest. Nobody has two in their
  hands. That it's the right person or resting place is only tested.
- **Events come in time order,** and every evening ends.

## What's tested
The tests play all 77,131 arrangements within the limit, count them a second way, and check that:
- nothing panics, and each thing moves from where it was last seen and ends where the events left it;
- nobody throws twice, and of two things that arrive together, the first to set off is first;
- each forecast's words come true unless it's intercepted, including those that begin with "If";
- what you're told of the gong, the violin, the tray, empty hands, the dog, the Colonel's chair and
  the air above the aisle is what happens;
- the story is one sentence that names each arrival in order, and tells with it what that arrival
  intercepted, set off or stole, and what was put down;
- the story remembers who has been asked and who has said yes, agrees with the score about it, and
  brings the dog or the trolley back before it's met again;
- each ending speaks of something that its story told;
- each arrangement has the ending, stars and casualties that are on record for it;
- every ending can be reached, and there are perfect evenings, which take all three adjustments.

Every pair of the game's names, including those that examining people gives, is tried in each command
that takes a name. Particular catches and spills, the stars, the pad, the rest of reading commands and
printing have example tests.

Every arrangement is written as a diary's entry and read back. The real `main` saves on a simulated
disk, through kills, power cuts and failed writes, on leaving, and beside a second game. Routes to the
four rarest endings are compared with a plain model, and spoilers are typed back into the game until it
gets there, both with and without a kept room. The reset that a fourth adjustment is advised is tried
for every room that can be kept.

## The code
In src/, `cast` and `arrangement` are the frozen room, and `flight` works out the headings. `room`
decides what one arrival does, `evening` runs the arrivals in order and `verdict` scores them.
`route` searches for the way to an ending. `scenery`, `story`, `report` and `advice` are the prose.
`command`, `game`, `notebook` and `diary` run a session. Only `main` reads commands or prints, and
only `diary_file` uses a file. saved/ records that file's layout.

`obedience` and `ledger` define the terms of the claims on commands and arrivals, and src/proofs/ has
lemmas. onlooker.tests follows an evening from its events alone, for the tests that play them all.
