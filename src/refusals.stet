// The words of every refusal, whether a line isn't understood or its command can't be obeyed.
import ./arrangement { Arrangement, Refusal, max_adjustments }
import ./cast { Figure, Prop }
import ./command { Confusion }
import ./scenery
import ./verdict { Ending }
import ./wording { listed, too_heavy }

// Why a command that was understood isn't obeyed.
pub type Objection =
  | against_the_rules(Refusal)
  | not_a_thing
  | ambiguous_target(List<Figure>)
  | already_nudged
  | not_portable
  | no_change
  | wall
  | nothing_to_undo
  | nothing_to_forget
  | unseen_ending

// They're named in the cast's order.
fn could_mean(figures: [Figure]) -> Text {
  titles: List<Text> = Figure.all.filter(figure => figures.has(figure)).map(figure => figure.title)
  "That could mean {listed(titles, "or")}. Be more particular."
}

pub fn explain_confusion(confusion: Confusion) -> Text {
  match confusion {
    :blank => "No time passes."
    :unknown_verb => "That's not among your duties. HELP lists them."
    :unknown_noun => "You don't see that here. LOOK or MAP will show you what matters."
    :unknown_ending => "Give an ending's number, from 1 to {Ending.all.size}."
    :usage(example) => "Try it like this: {example}."
    :ambiguous(figures) => could_mean(figures)
  }
}

fn too_many(reset_to: Arrangement) -> Text {
  frees_one = reset_to.changes().size < max_adjustments
  way_out = if frees_one { "RESET" } else { "FORGET and then RESET" }
  "Three adjustments are all that you dare. UNDO the last, put one back by hand, or {way_out}."
}

// `reset_to` is the room that `reset` goes back to.
pub fn explain_objection(objection: Objection, room: Arrangement, reset_to: Arrangement) -> Text {
  match objection {
    :against_the_rules(:immovable) => too_heavy
    :against_the_rules(:out_of_reach(figure)) =>
      "That would be more than a small turn. You could try {scenery.other_aims(room, figure)}."
    :against_the_rules(:not_moving) =>
      "That isn't going anywhere yet, so there's nothing to hold back."
    :against_the_rules(:too_many) => too_many(reset_to)
    :not_a_thing => "That's not a small adjustment."
    :ambiguous_target(figures) => could_mean(figures)
    :already_nudged => "Any further and it would be a shove."
    :not_portable =>
      "You can only swap what you can carry: {listed(Prop.all.map(prop => prop.title))}."
    :no_change => "That's how it is already."
    :wall => "That way is the wall, which was always like that."
    :nothing_to_undo => "There's nothing to take back."
    :nothing_to_forget => "You aren't keeping anything."
    :unseen_ending => "You haven't seen that ending yet."
  }
}
