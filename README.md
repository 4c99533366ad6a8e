# One Second at Table Nine

This is a farce that you play at a terminal, one line at a time. Time has stopped in a restaurant, with
a tureen in midair, a chair tipping and a ring about to be offered. You're the waiter. You walk about,
see where things are heading, make up to three adjustments, and read what happens when time resumes.
Then you go back and try for a better evening. There are five stars to earn and sixteen endings to find.

## Building and playing
The game is written in Stet. From this folder, these commands build it and start it:

    stet build
    tmp/main

After the opening, type one command on each line. Here is a first evening, in which you type what
follows each `>`.

```text
> examine tureen
Four pints of mock turtle, ordered by table four and until very lately carried
by you. Not a drop has left it yet.
The tureen is heading for Beatrice, and will get there in 0.56 seconds. You
could turn it toward the critic, Aunt Augusta or the Pekingese.
> turn cork toward colonel
(You thread your way to the bar.)
You apply two fingers, as if straightening a fork. The cork is heading for the
Colonel, and will get there in 0.12 seconds.
(1 of 3 adjustments used.)
> resume
Time resumes, and the cork whistles across to the Colonel and raps him smartly
behind the ear, which rocks his chair back onto all four legs, by which time
the tureen completes a stately somersault and descends upon Beatrice and
empties four pints of mock turtle soup over her new dress, so that she shrieks
and bowls the bouquet at the Colonel, and before anyone can breathe the
Pekingese comes in, ears streaming, to land on the critic, lifts the chop out
of her hand in passing and swallows it whole, and a blink later the bouquet
sails, moulting, over to the Colonel, who has been under heavier fire than
this and fields it like a bridesmaid, and now Edwin gets to "Will you" and
holds out the ring to Beatrice, who looks down at herself and says, "Not now,
Edwin", and somewhere, in the silence, a teaspoon stops spinning.

~ Not Now, Edwin ~
He'll ask again on Thursday, somewhere that serves only sandwiches. You're
dismissed, but with a reference.

1 of 5 stars
  [ ] Beatrice gets the ring, and has Edwin to herself
  [ ] The critic gets her soup, and nothing worse
  [*] The cake survives
  [ ] Beatrice's new dress survives
  [ ] Nobody is hurt or left wearing the dinner
Casualties: Beatrice (soaked).

You shut your eyes and wish, and it's nineteen minutes to nine again, just as
you arranged it. Adjust something and RESUME, or RESET, or see your ENDINGS.
(1 of 3 adjustments used.)
```

### The commands
| Command | What it does |
|-|-|
| `look`, `map`, `north`, `go to the bar` | These look around and walk about. You also walk to whatever you name. |
| `examine dog`, `x dog` | This says what it is, where it's heading and where it could be turned. |
| `turn cork toward gong`, `turn cork` | This changes where it will go. With no target, it tries the next one. |
| `nudge dog`, `nudge dog back` | This makes it arrive sooner or later. A forward nudge sets a still thing off. |
| `swap ring with lobster` | Each takes the other's place and heading. |
| `undo`, `reset` | These take back the last change, or all of them. |
| `keep` | This remembers the room as it stands, so that `reset` comes back to it. |
| `forget` | This drops the kept room, so that `reset` puts everything back as you found it. |
| `pad` | This lists your adjustments, and the headings of what you've examined. |
| `resume` | This tells the evening, and returns you to the frozen second as you arranged it. |
| `endings` | This lists the sixteen endings by number, with the stars of your diary's entry for each. |
| `recall 11` | This sets the whole room to that ending's entry, and `undo` takes it back. |
| `clue 11` | This says how many steps the room is from that ending, whether or not you've seen it. |
| `spoil 11` | This says the same, and gives the first step of a shortest route. |
| `hint` | This gives the next of five hints. The fifth gives a solution away. |
| `help`, `quit` | These list the commands, and leave the game. |

People answer to the names that examining them gives, with or without the title, or by the surname
alone: `Mrs. Thrale`, `Mrs Thrale` or `Thrale`. There are two Miss Larks, so say which.

Empty hands catch things. Someone with full hands is hit, and throws what they were holding, but
nobody throws twice. The rest is there to be examined.

### Keeping a room
To try one idea after another on top of a good start, `keep` it. Only a later `keep` replaces the kept
room, and every run starts with nothing kept. Kept adjustments can be changed or undone, and still
count toward the three. `undo` doesn't take back a `keep` or a `forget`.

### Clues and spoilers
A step is one `turn`, `nudge`, `swap` or `reset` that the game would accept at that point, so no
route passes through a fourth adjustment. `undo`, `recall`, `keep` and `forget` aren't steps. While a
room is kept, `reset` is a step to that room, so an ending may be nearer or further than it was.
`spoil` advises `reset` only when nothing else is as short, and it never advises `forget`.

### The diary
Each `resume` enters its arrangement in your diary. An ending has one entry, which is the one with the
most stars, then the fewest adjustments, and then the earliest. To keep the diary between runs, name a
file for it:

    tmp/main --diary evenings

Without that option, no file is read or written. Only the diary is saved, so every run opens with the
room as it was found.
- A missing or empty file is an empty diary.
- An entry is saved at the `resume` that makes it, and an interrupted save never spoils earlier ones.
- A file that can't be read, isn't a diary or holds an arrangement that the game wouldn't allow is
  left untouched. The game names it on standard error, and exits with 1.
- A file of more than 1,000,000 bytes, even an endless one, is refused in the same way, without being
  read to its end. Finding one when saving is a failed save.
- If saving fails, the game says so on standard error, plays on, and tries again at the next `resume`.
- If anything is unsaved at `quit` or the end of the input, the game tries once more. If that fails too,
  it says on standard error that the newest entries are lost, and still exits with 0. With nothing
  unsaved, leaving doesn't touch the file.

## What's proved
`stet prove` proves the rules in this section. They're about the room, the diary, its file and the
events of an evening. They start from a command once your words have been read as one, and they assume
that the game doesn't crash. The next section has what they leave out.

- **Only what you name moves.** A turn, nudge or swap either changes nothing, or moves what it names
  as asked and nothing else. To turn or nudge a thing that someone has is to turn or nudge that
  person, and to swap a person is to swap what they have. `undo` takes back the last change that hasn't
  been undone. `reset` restores the room as it was kept, or else as it was found. `recall` sets it to
  the diary's entry. No other command changes the room, and nor does a line that isn't understood.
- **A kept room stays kept.** After `keep`, `reset` gives exactly that room, whatever you've done
  since, until you keep another or forget it. A new game has nothing kept. `keep` and `forget` change
  nothing else: not the room, where you stand, what `undo` takes back or the diary.
- **You get three adjustments.** The room is never more than three adjustments from how it was found,
  and no turn, nudge or swap counts for more than one. The limit never stops one that leaves you
  within three.
- **The same arrangement gives the same evening.** Every word of the reply to `resume` depends only
  on where things are, which way they face and how they're nudged.
- **The order of unrelated adjustments doesn't matter.** If both orders are accepted, they make the
  same arrangement. Two are related if both turn the same thing, both nudge it, or one swaps a thing
  that the other names. Then the order can matter: `turn tureen toward critic` and then
  `swap tureen with ring` sends the ring to the critic, but the other way round, Edwin offers her the
  tureen.
- **The diary keeps your best.** Each entry is within three adjustments and gives the ending that it's
  listed under, even if it came from a file. After `resume`, that evening's ending has an entry at least
  as good. An entry is only replaced by one with more stars, or as many and fewer adjustments, and no
  other command changes the diary.
- **Leaving loses nothing in silence.** With `--diary`, when the game stops, its diary is one that it
  loaded or saved without a failure, or it has written the warning that entries are lost. That doesn't
  cover being ended by a signal or a closed pipe.
- **The diary's file is read with a limit.** Loading and saving both ask for at most 1,000,000 bytes.
- **A clue is exact, and a spoiler keeps its word.** No route to the ending has fewer steps than the
  one that's found, whether or not a room is kept. The game accepts its first step, and the ending is
  then just one step nearer, until the room gives it. `undo`, `recall` and `forget` aren't steps, so
  they may get you there sooner.
- **Headings come true.** Whatever is moving when time resumes goes the way it faces. Everything that
  moves, then or later, either arrives when it's due or is intercepted, just once. Nothing else
  arrives.
- **An interception has a cause.** Whenever there's one, something has arrived first, or in the same
  instant: at the Colonel to stop his fall, at the dog to stop his leap, in midair to stop what's
  passing there, or at Edwin or the gong to stop the proposal. Nothing else can be intercepted.
- **Nothing vanishes or is in two places.** After each arrival, each of the nine small things is in
  just one place: in the air, with one person, or where it came to rest. Nobody has two in their
  hands.
- **Events come in time order,** and every evening ends.

## What's only tested
Everything in this section rests on tests, which `stet test --thorough --scripts` runs.

These are only tested, for every rule above:
- The game doesn't crash.
- Your words are read as the right command.
- The answer is put into the right words, including the story and the times and counts that you're told.
- An evening earns the right ending and stars.

These lie close to a rule above, but its proof doesn't cover them:
- A diary that's saved to a file comes back the same.
- The warning that entries are lost comes only after a last try at saving them.
- A file of more than 1,000,000 bytes is refused and left untouched, and one of just that size opens.
- `spoil` advises `reset` last, and a clue or a spoiler takes under a second.
- Each journey takes as long as it should, nudged or not.
- A forecast that begins with "If" comes true: a fright or a fall does set a still thing off, and
  toward where you turned it.
- An arrival that could intercept something does intercept it.
- Each small thing is with the right person, or in the right resting place.

### How it's tested
The tests play all 77,131 arrangements within the limit, count them a second way, and check that:
- nothing panics, and each thing moves from where it was last seen and ends where the events left it;
- nobody throws twice, and of two things that arrive together, the first to set off is first;
- each forecast's words come true unless it's intercepted, including those that begin with "If";
- what you're told of the gong, the violin, the tray, empty hands, the dog, the Colonel's chair and
  the air above the aisle is what happens;
- the story is one sentence that names each arrival in order, and tells with it what that arrival
  intercepted, set off or stole, and what was put down;
- the story remembers who has been asked and who has said yes, agrees with the score about it, and
  brings the dog or the trolley back before it's met again;
- each ending speaks of something that its story told;
- each arrangement has the ending, stars and casualties that are on record for it;
- every ending can be reached, and there are perfect evenings, which take all three adjustments.

Every pair of the game's names, including those that examining people gives, is tried in each command
that takes a name. Particular catches and spills, the stars, the pad, the rest of reading commands and
printing have example tests.

Every arrangement is written as a diary's entry and read back. The real `main` saves on a simulated
disk, through kills, power cuts and failed writes, on leaving, and beside a second game. Routes to the
four rarest endings are compared with a plain model, and spoilers are typed back into the game until it
gets there, both with and without a kept room. The reset that a fourth adjustment is advised is tried
for every room that can be kept.

## The code
Everything is in src/, apart from test/run.sh, which plays the built game, and saved/, which records
the layout of the diary's file. proofs/found/ holds what `stet prove` has saved to be quicker next time.

- **The frozen room.** `cast` has who and what is there, `place` the floor plan, and `arrangement` the
  adjustments and which are allowed. `flight` works out the headings.
- **The evening.** `room` decides what one arrival does, `evening` runs the arrivals in order, and
  `verdict` scores them. `route` searches for the way to an ending.
- **A session.** `command` reads a line, with `names` for what everything answers to. `planning` works
  out which adjustment it asks for, and `game` obeys it. `notebook` has the pad and the hints, and
  `diary` the best arrangement for each ending.
- **The prose.** `instructions` has the opening and the help, and `refusals` the words of every refusal.
  `scenery`, `story`, `report` and `advice` have the longer replies, and share `wording`.
- **The outside world.** Only `main` reads commands or prints replies. `saving` saves the diary when it
  has something new and warns if that fails, and only `diary_file` uses a file.
- **The proofs.** `asking`, `obedience` and `ledger` define the terms of the claims on plans, commands
  and arrivals. src/proofs/ has lemmas.

A module's tests are in the .tests file of the same name. Two subjects have files of their own,
kept_room.tests and adjustment_limit.tests. Three files only help the others: helpers.tests makes
arrangements and games, transcript.tests checks a transcript against the real `main`, and
onlooker.tests follows an evening from its events alone. main.tests plays the example above, straight
from this page.
