// What the player reads after the story: the ending, the stars and the casualties.
import ./cast { Figure }
import ./evening { Evening }
import ./room { Mark }
import ./verdict { Ending, Goal, ending, stars }
import ./wording { listed }

table epilogue(ending: Ending) -> Str {
  :perfect        => "The Courier calls it \"a quiet little place where nothing ever happens\". Nobody will ever know, which is the whole art of waiting."
  :two_fiancees   => "Edwin is engaged to two people, and is looking up the boat trains."
  :aunt_engaged   => "Edwin is too well brought up to explain. Beatrice will be a bridesmaid, and afterward his niece."
  :critic_engaged => "Edwin is too well brought up to explain. The honeymoon gets two stars."
  :odd_token      => "They're engaged. It isn't a ring, but Beatrice will show it to everyone."
  :ring_swallowed => "The ring is perfectly safe, and Edwin has offered to take Bismarck for all his walks."
  :ring_caught    => "Beatrice will always say that he proposed beautifully, with a little spin on it."
  :fire_brigade   => "The insurers write to ask whether the soup could be kept on the premises at all times."
  :new_dessert    => "The burnt cake goes on the menu, and the chef is soon explaining how he thought of it."
  :juggling       => "A man at the back, who books acts for the Palladium, leaves his card."
  :colonel_dunked => "The Colonel surfaces with a lobster on each epaulette, and asks who is in command here."
  :lobster_home   => "One diner, at least, gets home early, and dines out on the story for years."
  :not_now        => "He'll ask again on Thursday, somewhere that serves only sandwiches."
  :engaged        => "They'll be married in June, and will tell this story rather differently."
  :catastrophe    => "The premises are now a bank."
  :muddle         => "The bills are torn up, the cabs are called, and it's agreed that the weather has been close."
}

table fate(star_count: Int) -> Str {
  0    => "You're dismissed before you have finished falling over."
  1    => "You're dismissed, but with a reference."
  2    => "You're kept on, in the scullery."
  3    => "You're kept on, and it's stopped out of your wages."
  4    => "The head waiter very nearly nods to you."
  else => "Somebody leaves you sixpence."
}

fn casualty(marks: [(Figure, Mark)], person: Figure) -> Text? {
  var injuries = List<Text>()
  for (marked, mark) in marks {
    if marked == person {
      injuries.push_unique(if mark == :gravy { "in gravy" } else { mark.name })
    }
  }

  if injuries.is_empty() { none } else { "{person.title} ({listed(injuries)})" }
}

pub fn summary(evening: Evening) -> Text {
  reached = ending(evening)
  star_count = stars(evening)
  var lines: List<Text> = [
    "~ {reached.title} ~",
    "{epilogue(reached)} {fate(star_count)}",
    "",
    "{star_count} of {Goal.all.size} stars",
  ]
  for goal in Goal.all {
    lines.push("  [{if goal.is_met(evening) { "*" } else { " " }}] {goal.wish}")
  }

  casualties = Figure.all.filter_map(person => casualty(evening.aftermath.marks, person))
  if not casualties.is_empty() { lines.push("Casualties: {listed(casualties)}.") }
  lines.join("\n")
}
