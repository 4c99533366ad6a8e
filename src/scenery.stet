// What the waiter sees while time is stopped. The fixed descriptions say nothing about what anyone
// holds or faces, since he can change that.
import ./arrangement { Arrangement }
import ./cast { Figure, Prop }
import ./flight { Cargo, Flight, heading, reflex }
import ./place { Direction, Place }
import ./wording { capitalized, cargo_title, listed, pronouns, seconds, too_heavy }

table setting(place: Place) -> Str {
  :alcove       => "A cool green corner, where the management keeps the things that must on no account be knocked over."
  :bandstand    => "A foot-high stage with a potted palm. The last note played here is still in the air, and slightly flat."
  :table_four   => "The best table in the house, laid for one. It has been waiting for its soup for twenty-five minutes."
  :table_six    => "The Battle of Omdurman is laid out here in cruets, and has reached a critical stage."
  :table_nine   => "Two candles with flames like amber beads, and the only two people in London who haven't noticed anything."
  :table_two    => "Chosen for its uninterrupted view of table nine."
  :kitchen_door => "The door has stopped halfway through its swing, with a slab of steam wedged in the gap."
  :aisle        => "Here is the ruck in the carpet that you've been meaning to mention since Tuesday, with your toe print in it."
  :bar          => "The barman is bent double behind the counter, looking for a lemon, and will miss everything."
}

const one_throw = "Each person has just one throw, and spends it by throwing, by batting or by being nudged into letting go. The Colonel has none."

table portrait(figure: Figure) -> Text {
  :midair      => "A stretch of air about seven feet up, directly over the head waiter. Anything knocked out of it will come down on him."
  :bottle      => "The '11, shaken all the way up from the cellar. You carried it yourself."
  :edwin       => "Edwin Pell has rehearsed this for three months, and one good fright will drive it clean out of his head."
  :beatrice    => "Miss Beatrice Lark means to say yes, provided that she's fit to be seen. She kept wicket for her school, and like anyone who isn't tipping or on fire, she could catch anything that's thrown if only her hands were empty."
  :aunt        => "Miss Augusta Lark is here as a chaperone. She wears a hat with most of an ostrich on it, and nobody has ever asked her anything on one knee."
  :colonel     => "Colonel Bagshot has leaned back to show how the Lancers took it. He is only just past the point of no return, and the slightest tap, or something wedged behind him, would set him right."
  :critic      => "Mrs. Thrale of the Evening Courier has closed eleven restaurants. She would forgive a good deal if the soup were put into her hands."
  :violinist   => "Signor Bellini, of Leeds, has his eyes shut and his nerves on the outside."
  :chef        => "Monsieur Gaspard has come out to be admired. He does not like surprises."
  :head_waiter => "Mr. Sprague has seen what you've done, and one eyebrow has already started up."
  :dog         => "Bismarck has left Aunt Augusta's lap like a muff from a cannon. He'll steal a mouthful so neatly that nobody jumps, but anything larger he treats as a welcome. He is easily distracted."
  :trolley     => "Three tiers of engagement cake, ordered on spec, riding on four beautifully oiled wheels."
  :tank        => "Forty gallons of cold sea water and five lobsters, who have left a space for a sixth."
  :gong        => "A yard of Burmese brass. If it were struck, everyone with a throw left would throw whatever they were holding. {one_throw}"
}

table close_up(prop: Prop) -> Text {
  :tureen  => "Four pints of mock turtle, ordered by table four and until very lately carried by you. Not a drop has left it yet."
  :cork    => "Too small to hurt anyone, but just the size to make them jump."
  :ring    => "A very small diamond, doing its best. It would fit Beatrice, or the inside of a dog."
  :bouquet => "Two dozen roses, thorns removed. Quite harmless, but it takes both hands."
  :lobster => "Alive, shown for approval, and in no mood to be approved of."
  :chop    => "A lamb chop in a paper frill, sent out as an apology for the soup. To a small dog, it's one mouthful."
  :violin  => "Whoever holds it with a throw left will bat the next thing that's thrown at them onward, without even meaning to. {one_throw}"
  :crepe   => "A crêpe Suzette, under a foot of blue flame as stiff as a feather."
  :tray    => "Solid silver. Whoever holds it will find that the first thing thrown at them lands on it safely."
}

fn posture(arrangement: Arrangement, figure: Figure) -> Text {
  who = capitalized(figure.title)
  is_moving = heading(arrangement, figure) is not none
  if arrangement.load(figure) is some(prop) {
    return match figure {
      :midair => "{capitalized(prop.title)} hangs in midair."
      :bottle => "{who} has just fired {prop.title}, which stands on a stalk of foam."
      :edwin => "{who} is down on one knee, about to offer {prop.title}."
      _ if is_moving => "{who} has just lost hold of {prop.title}."
      else => "{who} is holding {prop.title}."
    }
  }

  match figure {
    :colonel => "{who} is tipping backward in his chair."
    :dog => "{who} is four feet off the ground."
    :trolley if is_moving => "{who} has just begun to roll."
    else => "{who} stands here."
  }
}

table motion(cargo: Cargo) -> Str {
  :thrown(_)  => "is heading for"
  :offered(_) => "is being offered to"
  :colonel    => "is falling toward"
  :dog        => "is leaping at"
  :trolley    => "is rolling toward"
}

pub fn course(flight: Flight) -> Text {
  "{capitalized(cargo_title(flight.cargo))} {motion(flight.cargo)} {flight.target.title}"
}

// Where a figure or its load is going, or would go. The fixtures aren't going anywhere.
pub fn forecast(arrangement: Arrangement, figure: Figure) -> Text? {
  if heading(arrangement, figure) is some(flight) {
    return "{course(flight)}, and will get there in {seconds(flight.due)}."
  }

  target = (try reflex(arrangement, figure)).target.title
  prop = arrangement.load(figure)
    else return "If anyone falls on {figure.title}, it will roll toward {target}."

  // Batting spends the one throw, and some other things can be stolen or put down first.
  they = pronouns(figure).they
  if prop == :violin {
    return "If {figure.title} is startled before {they} has batted anything, {they} will throw {prop.title} at {target}."
  }

  "If {figure.title} is startled while {they} still has {prop.title}, {they} will throw it at {target}."
}

pub fn other_aims(arrangement: Arrangement, figure: Figure) -> Text {
  others = figure.aims().filter(aim => aim != arrangement.aim(figure))
  listed(others.map(aim => aim.title), "or")
}

fn prospects(arrangement: Arrangement, figure: Figure) -> Text {
  var text = forecast(arrangement, figure) else return too_heavy
  if figure == :edwin and reflex(arrangement, figure) is some(fumble) {
    text += " If Edwin is startled while he's offering it, it will go over his shoulder at {fumble.target.title}."
  }

  if figure.is_person
      and arrangement.load(figure) == :violin
      and reflex(arrangement, figure) is not none {
    text += " The first thing thrown at {figure.title} while {pronouns(figure).they} still has the violin will be batted that way instead."
  }

  subject = if figure.is_person or figure == :dog { pronouns(figure).them } else { "it" }
  text + " You could turn {subject} toward {other_aims(arrangement, figure)}."
}

pub fn describe_figure(arrangement: Arrangement, figure: Figure) -> Text {
  "{portrait(figure)}\n{prospects(arrangement, figure)}"
}

pub fn describe_prop(arrangement: Arrangement, prop: Prop) -> Text {
  holder = arrangement.holder(prop)
  "{close_up(prop)}\n{prospects(arrangement, holder)}"
}

pub fn describe_place(arrangement: Arrangement, place: Place) -> Text {
  postures = place.figures().map(figure => posture(arrangement, figure)).join(" ")
  exits = Direction.all.filter_map(way => place.neighbor(way).map(next => "{way} to {next.title}"))
  "{place.title.upper_ascii()}\n{setting(place)} {postures}\nYou can walk {listed(exits, "or")}."
}

table map_label(figure: Figure) -> Str {
  :head_waiter => "head waiter"
  :tank        => "aquarium"
  :aunt        => "Aunt Augusta"
  :edwin       => "Edwin"
  :beatrice    => "Beatrice"
  :colonel     => "Colonel"
  else         => figure.name
}

pub fn draw_map(here: Place) -> Text {
  width = 23
  rule = "+" + "{"-".repeat(width + 1)}+".repeat(3)
  var lines: List<Text> = [rule]
  for row in Place.all.chunks(3) {
    var names = "|", contents = "|"
    for place in row {
      name = place.title.trim_prefix("the ").upper_ascii()
        + if place == here { " (you)" } else { "" }
      names += " {name.pad_end(width)}|"
      contents += " {place.figures().map(figure => map_label(figure)).join(", ").pad_end(width)}|"
    }

    lines += [names, contents, rule]
  }

  lines.join("\n")
}
