// The replies to `clue` and `spoil`. They aren't given the Game, so the advice depends only on
// the room and on where `reset` leads.
import ./arrangement { Arrangement, Nudge }
import ./route { Route, Step, shortest_route }
import ./verdict { Ending }
import ./wording { mover_title }

fn distance(wanted: Ending, route: Route?) -> Text {
  length = route?.length else return "The room is set for \"{wanted.title}\". RESUME when you dare."
  "\"{wanted.title}\" is {length.with_noun("step", "steps")} away."
}

// What to type. A nudge is taken off by a nudge the other way.
fn instruction(room: Arrangement, step: Step) -> Text {
  match step {
    :adjust(:turn(figure, target)) => "turn {mover_title(room, figure)} toward {target.title}"
    :adjust(:nudge(figure, nudge)) => {
      push: Nudge = if nudge == :back or room.nudge(figure) == :forward { :back } else { :forward }
      "nudge {mover_title(room, figure)} {push}"
    }
    :adjust(:swap(one, other)) => "swap {one.title} with {other.title}"
    :reset => "reset"
  }
}

pub fn clue(room: Arrangement, reset_to: Arrangement, wanted: Ending) -> Text {
  distance(wanted, shortest_route(room, reset_to, wanted))
}

pub fn spoiler(room: Arrangement, reset_to: Arrangement, wanted: Ending) -> Text {
  route = shortest_route(room, reset_to, wanted) else return distance(wanted, none)
  "{distance(wanted, route)}\nTry: {instruction(room, route.first)}"
}
