// A session: where the waiter is, what he has changed, and what each command does to that.
part obedience

import ./advice
import ./arrangement { Adjustment, Arrangement, max_adjustments }
import ./cast { Figure }
import ./command { Command, parse }
import ./diary { Diary }
import ./evening { Evening, play }
import ./instructions
import ./names { Noun }
import ./notebook { Notebook }
import ./place { Direction, Place, place_of }
import ./planning { asks_for, figure_for, plan_nudge, plan_swap, plan_turn }
import ./refusals { Objection, explain_confusion, explain_objection }
import ./report
import ./route { Step, is_one_step }
import ./scenery
import ./story
import ./verdict { Ending }

pub type Game {
  pub readonly arrangement: Arrangement,
  pub readonly is_over: Bool = false,
  place: Place = :aisle,

  // The arrangements that undo goes back to, oldest first.
  past: List<Arrangement> = [],

  // The room that reset goes back to, in place of the room as it was found.
  kept_room: Arrangement? = none,
  notebook: Notebook,
  pub readonly diary: Diary,
}
  // The waiter never has more than three adjustments, and can't undo or reset his way to more.
  claim @arrangement.cost() <= 3
  claim every earlier in @past { earlier.cost() <= 3 }
  claim if @kept_room is some(room) { room.cost() <= 3 }

pub data Reply {
  text: Text,

  // It answers a `resume`, which is when the diary is saved, or a failed save is tried again.
  tells_an_evening: Bool = false,
}

pub fn Game.new(take diary: Diary = Diary()) -> Game {
  claim result.arrangement == Arrangement.as_found() and result.past.is_empty()
  claim result.kept_room is none

  Game { arrangement: Arrangement.as_found(), notebook: Notebook(), diary }
}

pub fn Game.introduction(self) -> Text { "{instructions.opening}\n\n{@look()}" }

fn Game.look(self) -> Text { scenery.describe_place(@arrangement, @place) }

// Walks up to a figure and notes it. Returns a line about the walk, unless he was there already.
fn Game.visit(edit self, figure: Figure) -> Text {
  @notebook.note(figure)
  if place_of(figure) == @place { return "" }
  @place = place_of(figure)
  "(You thread your way to {@place.title}.)\n"
}

fn Game.walk(edit self, direction: Direction) -> Text {
  @place = @place.neighbor(direction) else fail Objection.wall
  @look()
}

fn Game.go(edit self, noun: Noun) -> Text {
  if noun is :place(place) { @place = place }
  if figure_for(@arrangement, noun) is some(figure) { @place = place_of(figure) }
  @look()
}

fn Game.examine(edit self, noun: Noun) -> Text {
  match noun {
    :figure(figure) => @visit(figure) + scenery.describe_figure(@arrangement, figure)
    :prop(prop) => @visit(@arrangement.holder(prop)) + scenery.describe_prop(@arrangement, prop)
    :place(_) => @go(noun)
    :waiter => "The junior waiter, three weeks in the job. When time resumes you'll be face down in the aisle, and no use to anyone."
  }
}

fn Game.rearrange(edit self, next: Arrangement) {
  proved require next.cost() <= 3

  @past.push(@arrangement)
  @arrangement = next
}

fn tally(arrangement: Arrangement) -> Text {
  "({arrangement.changes().size} of {max_adjustments} adjustments used.)"
}

fn Game.adjust(edit self, adjustment: Adjustment) -> Text {
  claim if fails { identical(self, old self) }
  claim if succeeds { adjustment.is_possible() }
  claim if succeeds {
    is_remembered(old self, self) and adjustment.leads(old @arrangement, @arrangement)
  }

  claim if adjustment.is_possible() and (old @arrangement).can_afford(adjustment) {
    adjustment.leads(old @arrangement, @arrangement)
  }

  next = @arrangement.adjusted(adjustment) catch refusal {
    fail Objection.against_the_rules(refusal)
  }

  if next == @arrangement { fail Objection.no_change }
  (deed, moved): (Text, List<Figure>) = match adjustment {
    :turn(figure, _) => ("You apply two fingers, as if straightening a fork.", [figure])
    :nudge(figure, _) => ("You give it the merest touch of the elbow.", [figure])
    :swap(one, other) =>
      ("You exchange {one.title} and {other.title}.", [next.holder(one), next.holder(other)])
  }

  @rearrange(next)
  for figure in moved { @notebook.note(figure) }
  forecasts = moved.filter_map(figure => scenery.forecast(next, figure)).join(" ")
  "{@visit(moved[0])}{deed} {forecasts}\n{tally(@arrangement)}"
}

fn Game.undo(edit self) -> Text {
  @arrangement = @past.pop() else fail Objection.nothing_to_undo
  "You think better of it. {tally(@arrangement)}"
}

fn Game.reset_to(self) -> Arrangement { @kept_room else Arrangement.as_found() }

fn Game.reset(edit self) -> Text {
  room = @reset_to()
  if @arrangement != room { @rearrange(room) }
  how = if @kept_room is none { "as you found it, heaven help you" } else { "as you kept it" }
  "Everything is back {how}. {tally(@arrangement)}"
}

fn Game.keep(edit self) -> Text {
  @kept_room = @arrangement
  "You fix the room in your mind. RESET will bring you back to this. {tally(@arrangement)}"
}

fn Game.forget(edit self) -> Text {
  if @kept_room is none { fail Objection.nothing_to_forget }
  @kept_room = none
  "You let it go. RESET will put everything back as you found it."
}

fn Game.recall(edit self, wanted: Ending) -> Text {
  entry = @diary.entry(wanted) else fail Objection.unseen_ending
  if @arrangement != entry { @rearrange(entry) }
  "You put everything as it was for \"{wanted.title}\". {tally(@arrangement)}"
}

// The whole reply to `resume`. It isn't given the Game, so it can't depend on the session so far.
fn account(arrangement: Arrangement, evening: Evening) -> Text uses nothing {
  [
    story.tell(evening),
    report.summary(evening),
    "You shut your eyes and wish, and it's nineteen minutes to nine again, just as you arranged it. Adjust something and RESUME, or RESET, or see your ENDINGS. {tally(arrangement)}",
  ].join("\n\n")
}

fn Game.resume(edit self) -> Text {
  @place = :aisle
  @diary.enter(@arrangement)
  account(@arrangement, play(@arrangement))
}

fn Game.obey(edit self, command: Command) -> Text {
  claim moves_only_as_told(old self, command, self)
  claim grants_what_is_allowed(old self, command, self)
  claim if fails { is_undisturbed(old self, self) }
  claim keeps_the_diary(old self, command, self)
  claim keeps_only_as_told(old self, command, self)
  claim if command is :clue(_) | :spoil(_) {
    succeeds and is_fair_advice(old self, command, result)
  }

  claim if command == :resume {
    succeeds and result == account(@arrangement, play(@arrangement))
  }

  match command {
    :look => @look()
    :map => scenery.draw_map(@place)
    :walk(direction) => @walk(direction)
    :go(noun) => @go(noun)
    :examine(noun) => @examine(noun)
    :turn(noun, toward) => @adjust(plan_turn(@arrangement, noun, toward))
    :nudge(noun, push) => @adjust(plan_nudge(@arrangement, noun, push))
    :swap(one, other) => @adjust(plan_swap(@arrangement, one, other))
    :undo => @undo()
    :reset => @reset()
    :keep => @keep()
    :forget => @forget()
    :resume => @resume()
    :pad => @notebook.pad(@arrangement)
    :endings => @diary.endings()
    :recall(wanted) => @recall(wanted)
    :clue(wanted) => advice.clue(@arrangement, @reset_to(), wanted)
    :spoil(wanted) => advice.spoiler(@arrangement, @reset_to(), wanted)
    :hint => @notebook.next_hint()
    :help => instructions.help
    :quit => {
      @is_over = true
      "You hang your apron on the air, where it stays, and leave by the kitchen."
    }
  }
}

pub fn Game.respond(edit self, line: Str) -> Reply {
  claim if parse(line) returns command { moves_only_as_told(old self, command, self) }
  claim if parse(line) returns command { grants_what_is_allowed(old self, command, self) }
  claim if parse(line) returns command { keeps_the_diary(old self, command, self) }
  claim if parse(line) returns command { keeps_only_as_told(old self, command, self) }
  claim if parse(line) returns command { is_fair_advice(old self, command, result.text) }
  claim if parse(line) fails _ { identical(self, old self) }

  // Every word of the reply to `resume` depends on the arrangement alone.
  claim if parse(line) returns :resume {
    result.text == account(old @arrangement, play(old @arrangement))
  }

  command = parse(line) catch confusion { return Reply { text: explain_confusion(confusion) } }
  text = @obey(command) catch objection { explain_objection(objection, @arrangement, @reset_to()) }
  Reply { text, tells_an_evening: command == :resume }
}
