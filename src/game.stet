// A session: where the waiter is, what he has changed, and the reply to each command.
import ./arrangement { Adjustment, Arrangement, Nudge, Refusal, max_adjustments }
import ./cast { Figure, Prop }
import ./command { Command, Confusion, Noun, parse }
import ./place { Direction, Place, place_of }
import ./scenery
import ./wording { capitalized }

const opening = """
  ONE SECOND AT TABLE NINE

  At nineteen minutes to nine you catch your foot in the carpet, the soup leaves your hands, and you wish with your whole heart that everything would just stop.

  It does.

  A tureen hangs in the air. A chair is tipping. At table nine, a young man is about to offer a ring. You have all the time in the world to look around, and nerve enough for three small adjustments.

  EXAMINE things to see where they're heading. TURN, NUDGE or SWAP a few, and then RESUME. You can always come back and try again. HELP has the rest.
  """

const help = """
  Looking costs nothing, and you walk over to whatever you name.
    look, map                 where you are, and who is where
    north, go to the bar      walk about
    examine tureen (or x)     what it is, and where it's heading
  You can have three adjustments at a time. Putting one back frees it.
    turn cork toward gong     change where it will go
    nudge dog, nudge dog back make it sooner or later, or set a still thing off
    swap ring with lobster    each takes the other's place and heading
    undo, reset               take back the last change, or all of them
  And then:
    resume                    let time run, and read what happens
    quit
  """

pub type Game {
  pub readonly arrangement: Arrangement,
  pub readonly is_over: Bool = false,
  place: Place = :aisle,
}

pub fn Game.new() -> Game { Game { arrangement: Arrangement.as_found() } }

pub fn Game.introduction(self) -> Text { "{opening}\n\n{@look()}" }

fn Game.look(self) -> Text { scenery.describe_place(@arrangement, @place) }

fn Game.figure_for(self, noun: Noun) -> Figure? {
  match noun {
    :figure(figure) => figure
    :prop(prop) => @arrangement.holder(prop)
    :place(_) | :waiter => none
  }
}

// Returns the line that says so, which is empty if he's there already.
fn Game.walk_to(edit self, figure: Figure) -> Text {
  if place_of(figure) == @place { return "" }
  @place = place_of(figure)
  "(You thread your way to {@place.title}.)\n"
}

fn Game.step(edit self, direction: Direction) -> Text {
  @place =
    @place.neighbor(direction) else return "That way is the wall, which was always like that."
  @look()
}

fn Game.go(edit self, noun: Noun) -> Text {
  if noun is :place(place) { @place = place }
  if @figure_for(noun) is some(figure) { @place = place_of(figure) }
  @look()
}

fn Game.examine(edit self, noun: Noun) -> Text {
  match noun {
    :figure(figure) => @walk_to(figure) + scenery.describe_figure(@arrangement, figure)
    :prop(prop) => @walk_to(@arrangement.holder(prop)) + scenery.describe_prop(@arrangement, prop)
    :place(_) => @go(noun)
    :waiter => "The junior waiter, three weeks in the job. When time resumes you'll be face down in the aisle, and no use to anyone."
  }
}

fn Game.obey(edit self, command: Command) -> Text {
  // Only an adjustment, or taking one back, moves anything.
  claim command is :turn(_, _) | :nudge(_, _) | :swap(_, _) | :undo | :reset
    or @arrangement == old @arrangement

  match command {
    :look => @look()
    :map => scenery.draw_map(@place)
    :step(direction) => @step(direction)
    :go(noun) => @go(noun)
    :examine(noun) => @examine(noun)
    :turn(_, _) | :nudge(_, _) | :swap(_, _) | :undo | :reset | :resume => "Not yet."
    :help => help
    :quit => {
      @is_over = true
      "You hang your apron on the air, where it stays, and leave by the kitchen."
    }
  }
}

fn explain(confusion: Confusion) -> Text {
  match confusion {
    :blank => "No time passes."
    :unknown_verb => "That's not among your duties. HELP lists them."
    :unknown_noun => "You don't see that here. LOOK or MAP will show you what matters."
    :usage(example) => "Try it like this: {example}."
  }
}

pub fn Game.respond(edit self, line: Str) -> Text {
  command = parse(line) catch confusion { return explain(confusion) }
  @obey(command)
}
