// Which adjustment a command asks for, as the claims put it. None of this calls the code that plans
// an adjustment, so a slip there can't change it too.
part of planning

// Naming a thing names whoever has it.
spec fn names_figure(noun: Noun, room: Arrangement, figure: Figure) -> Bool {
  noun == :figure(figure) or (noun is :prop(prop) and room.holder(prop) == figure)
}

// In a swap, naming someone names what they have.
spec fn names_prop(noun: Noun, room: Arrangement, prop: Prop) -> Bool {
  noun == :prop(prop) or noun == :figure(room.holder(prop))
}

spec fn names_target(toward: Noun?, room: Arrangement, figure: Figure, target: Figure) -> Bool {
  aims = figure.aims()
  match toward {
    none => any at in 0..aims.size {
      aims[at] == room.aim(figure)
        and target == if at + 1 < aims.size { aims[at + 1] } else { aims[0] }
    }
    some(:place(place)) => aims.has(target)
      and every aim in aims { (place_of(aim) == place) == (aim == target) }
    some(noun) => names_figure(noun, room, target)
  }
}

pub spec fn asks_for(command: Command, room: Arrangement, adjustment: Adjustment) -> Bool {
  match (command, adjustment) {
    (:turn(noun, toward), :turn(figure, target)) =>
      names_figure(noun, room, figure) and names_target(toward, room, figure, target)
    (:nudge(noun, push), :nudge(figure, nudge)) => names_figure(noun, room, figure)
      and match (room.nudge(figure), push) {
        (:untouched, :forward) | (:untouched, :back) => nudge == push
        (:forward, :back) | (:back, :forward) | (:forward, :untouched) | (:back, :untouched) =>
          nudge == :untouched
        else => false
      }
    (:swap(first, second), :swap(one, other)) =>
      names_prop(first, room, one) and names_prop(second, room, other)
    else => false
  }
}
