// Works out which adjustment a turn, a nudge or a swap asks for. Whether that adjustment is allowed
// is for `Arrangement.adjusted` to say.
part asking

import ./arrangement { Adjustment, Arrangement, Nudge, why_no_turn }
import ./cast { Figure, Prop }
import ./command { Command }
import ./names { Noun }
import ./place { place_of }
import ./refusals { Objection }

pub fn figure_for(room: Arrangement, noun: Noun) -> Figure? {
  match noun {
    :figure(figure) => figure
    :prop(prop) => room.holder(prop)
    :place(_) | :waiter => none
  }
}

// This is none if the words pick out no figure. With no words, it's the next of the figure's aims.
fn target_for(room: Arrangement, figure: Figure, toward: Noun?) -> Figure? {
  aims = figure.aims()
  match toward {
    none => {
      facing = try room.aim(figure)
      at = aims.find(facing) else panic("it faces one of its aims")
      aims[(at + 1) % aims.size]
    }
    some(:place(place)) => {
      there = aims.filter(aim => place_of(aim) == place)
      if there.size > 1 { fail Objection.ambiguous_target(there) }
      there.first()
    }
    some(named) => figure_for(room, named)
  }
}

pub fn plan_turn(room: Arrangement, noun: Noun, toward: Noun?) -> Adjustment {
  claim if succeeds { asks_for(:turn(noun, toward), room, result) }
  claim every adjustment: Adjustment {
    if asks_for(:turn(noun, toward), room, adjustment) and adjustment.is_possible() {
      succeeds and result == adjustment
    }
  }

  figure = figure_for(room, noun) else fail Objection.not_a_thing
  target =
    target_for(room, figure, toward) else fail Objection.against_the_rules(why_no_turn(figure))
  :turn(figure, target)
}

// A nudge one way cancels a nudge the other way.
pub fn plan_nudge(room: Arrangement, noun: Noun, push: Nudge) -> Adjustment {
  claim if succeeds { asks_for(:nudge(noun, push), room, result) }
  claim every adjustment: Adjustment {
    if asks_for(:nudge(noun, push), room, adjustment) and adjustment.is_possible() {
      succeeds and result == adjustment
    }
  }

  figure = figure_for(room, noun) else fail Objection.not_a_thing
  current = room.nudge(figure)
  if current == push { fail Objection.already_nudged }
  :nudge(figure, if current == :untouched { push } else { :untouched })
}

fn swappable(room: Arrangement, noun: Noun) -> Prop {
  claim every prop: Prop {
    names_prop(noun, room, prop) == (succeeds and result == prop)
  }

  if noun is :prop(prop) { return prop }
  if noun is :figure(figure) and room.load(figure) is some(prop) { return prop }
  fail Objection.not_portable
}

pub fn plan_swap(room: Arrangement, first: Noun, second: Noun) -> Adjustment {
  claim every adjustment: Adjustment {
    asks_for(:swap(first, second), room, adjustment) == (succeeds and result == adjustment)
  }

  :swap(swappable(room, first), swappable(room, second))
}
