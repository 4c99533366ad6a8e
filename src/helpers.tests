// Ways for tests to make arrangements, and to play a game without the terminal.
import ./arrangement { Adjustment, Arrangement, Nudge }
import ./cast { Figure, Prop }
import ./game { Game }

pub fn arranged(adjustments: [Adjustment]) -> Arrangement {
  var arrangement = Arrangement.as_found()
  for adjustment in adjustments { arrangement = arrangement.adjusted(adjustment) }
  arrangement
}

// Skips the adjustments that are refused, as the game does.
pub fn attempted(adjustments: [Adjustment]) -> Arrangement {
  var arrangement = Arrangement.as_found()
  for adjustment in adjustments {
    arrangement = arrangement.adjusted(adjustment) catch _ { continue }
  }

  arrangement
}

fn every_adjustment() -> List<Adjustment> {
  var adjustments = List<Adjustment>()
  for figure in Figure.all {
    for target in Figure.all { adjustments.push(:turn(figure, target)) }
    for nudge in Nudge.all { adjustments.push(:nudge(figure, nudge)) }
  }

  for at, one in Prop.all {
    for other in Prop.all[at + 1..] { adjustments.push(:swap(one, other)) }
  }

  adjustments.filter(adjustment => adjustment.refusal() is none)
}

// Every arrangement that's within this many adjustments of the room as it was found.
pub fn every_arrangement(depth: Int) -> List<Arrangement> {
  adjustments = every_adjustment()
  var found: List<Arrangement> = [Arrangement.as_found()]
  var seen = Set.of([List<Adjustment>()])
  var done = 0
  for _ in 0..depth {
    frontier = copy found[done..]
    done = found.size
    for arrangement in frontier {
      for adjustment in adjustments {
        next = arrangement.adjusted(adjustment)
        changes = next.changes()
        if seen.has(changes) { continue }
        seen.add(changes)
        found.push(next)
      }
    }
  }

  found
}

pub fn after(lines: [Str]) -> Game {
  var game = Game()
  for line in lines { _ = game.respond(line) }
  game
}

pub fn last_reply(lines: [Str]) -> Text {
  var game = after(lines[..lines.size - 1])
  game.respond(lines[lines.size - 1]).text
}

pub fn changes_after(lines: [Str]) -> List<Adjustment> { after(lines).arrangement.changes() }
