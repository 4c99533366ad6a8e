// Which adjustment a turn, a nudge or a swap makes. refusals.tests has those that make none.
import ./arrangement { Adjustment }
import ./cast { Figure }
import ./game { Game, with_room }
import ./helpers { arranged, changes_after, last_reply }
import ./place { Place }

test "a turn takes a figure, a thing, a place or no target at all" {
  expect changes_after(["turn cork toward gong"]) == [:turn(:bottle, :gong)]
  expect changes_after(["turn cork toward tureen"]) == [:turn(:bottle, :midair)]
  expect changes_after(["turn soup to table four"]) == [:turn(:midair, :critic)]
  expect changes_after(["turn chair"]) == [:turn(:colonel, :tank)]
  expect changes_after(["turn chair", "turn chair", "turn chair"]).is_empty()
}

test "examining a figure offers just the turns that can then be typed" (figure: Figure) {
  offer = last_reply(["x {figure.title}"]).cut_text("You could turn").1 else ""
  for target in Figure.all {
    turns: List<Adjustment> = if offer.contains(target.title) {
      [:turn(figure, target)]
    } else {
      []
    }

    expect changes_after(["turn {figure.title} toward {target.title}"]) == turns
  }
}

test "a turn toward a place is answered by what the turns toward each one there would do" {
  for figure in Figure.all {
    for facing in figure.aims() {
      start = with_room(Game(), arranged([:turn(figure, facing)]))
      for place in Place.all {
        var replies = List<(Text, Text)>()
        for target in place.figures() {
          var game = copy start
          reply = game.respond("turn {figure.title} toward {target.title}").text
          if not reply.contains("more than a small turn") { replies.push((target.title, reply)) }
        }

        var game = copy start
        reply = game.respond("turn {figure.title} toward {place.title}").text
        match replies {
          [] => expect reply.starts_with("That would be more than a small turn. You could try ")
          [(_, only)] => expect reply == only
          else => expect reply
            == "That could mean {replies.map(each => each.0).join(" or ")}. Be more particular."
        }

        if replies.size != 1 { expect game == start }
      }
    }
  }
}

test "opposite nudges cancel" {
  expect changes_after(["nudge dog", "nudge dog back"]).is_empty()
  expect changes_after(["nudge chef", "pull chef"]).is_empty()
  expect changes_after(["pull dog", "pull dog"]) == [:nudge(:dog, :back)]
}

test "to swap a person is to swap what they have" {
  expect changes_after(["swap chef with critic"]) == [:swap(:chop, :crepe)]
}

test "a heading stays with the place when things are swapped" {
  expect last_reply(["turn tureen toward dog", "swap edwin with tureen"])
    .contains("The ring is heading for the Pekingese")
}
