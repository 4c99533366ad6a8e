// What each person, thing and place answers to, in every command that takes a name.
import server/scenarios
import ./arrangement { Arrangement }
import ./command { Command, parse }
import ./game { Game }
import ./helpers { after, changes_after, last_reply }
import ./scenery { describe_figure }
import ./transcript { check_transcript }
import ./wording { capitalized }

fn understood(line: Str) -> Command? {
  parse(line) catch _ { return none }
}

test parse {
  "aunt augusta"      => :examine(:figure(:aunt))
  "aunt augusta lark" => :examine(:figure(:aunt))
  "x Miss Beatrice"   => :examine(:figure(:beatrice))
  "x chef Gaspard"    => :examine(:figure(:chef))
}

test "everything can be called by the name that the game gives it" {
  for figure in Figure.all {
    expect parse("x {figure.title}") == :examine(:figure(figure))
  }

  for prop in Prop.all {
    expect parse(capitalized(prop.title)) == :examine(:prop(prop))
  }

  for place in Place.all { expect parse("go to {place.title}") == :go(:place(place)) }
}

// The words of the name that examining someone opens with, such as "Mrs." and "Thrale".
fn introduced_as(figure: Figure) -> List<Text> {
  var name = List<Text>()
  for word in describe_figure(Arrangement.as_found(), figure).words() {
    if not (word[0] is 'A'..='Z') { break }
    name.push(word.trim_suffix(","))
  }

  name
}

fn everyone() -> List<Figure> {
  Figure.all.filter(figure => figure.is_person or figure == :dog)
}

// Someone's whole name and each tail of it, with and without a full stop, unless it's shared.
fn own_names(figure: Figure) -> Set<Text> {
  words = introduced_as(figure)
  var forms = Set<Text>()
  for at in 0..words.size {
    form = words[at..].join(" ")
    if everyone().count(other => introduced_as(other).join(" ").ends_with(form)) == 1 {
      forms.extend([form, form.replace(".", "")])
    }
  }

  forms
}

test "everyone answers to the name that examining them gives" {
  for figure in everyone() {
    expect own_names(figure).has(introduced_as(figure).join(" "))
    for name in own_names(figure) {
      for line in [name, "examine {name}"] { expect parse(line) == :examine(:figure(figure)) }
      expect parse("go to {name}") == :go(:figure(figure))
      expect parse("nudge {name} back") == :nudge(:figure(figure), :back)
      expect parse("turn {name} left") fails :usage(_)
    }
  }
}

test "people answer to their own names as they do to the game's" {
  (line, as_before) = each(
    ("examine Gaspard", "examine chef"),
    ("x Mrs. Thrale", "x critic"),
    ("Mr Sprague", "head waiter"),
    ("go to Signor Bellini", "go to violinist"),
    ("x Edwin Pell", "x edwin"),
    ("x Miss Beatrice Lark", "x beatrice"),
    ("x Augusta Lark", "x aunt"),
    ("turn cork toward Colonel Bagshot", "turn cork toward colonel"),
    ("nudge Pell back", "nudge edwin back"),
    ("swap Monsieur Gaspard with Thrale", "swap chef with critic"),
    ("swap Thrale Gaspard", "swap critic chef"),
  )
  expect last_reply([line]) == last_reply([as_before]) and after([line]) == after([as_before])
}

test "a title is no name by itself, or with someone else's" {
  for title in ["Miss", "Mrs.", "Mrs", "Mr.", "Mr", "Signor", "Monsieur"] {
    expect parse(title) fails :unknown_verb
    expect parse("x {title}") fails :unknown_noun
  }

  for one in everyone() {
    title = introduced_as(one)[0]
    for other in everyone().filter(other => introduced_as(other)[0] != title) {
      for name in own_names(other) { expect understood("x {title} {name}") is none }
    }
  }
}

test "a name that fits both Miss Larks is refused, and changes nothing" {
  name = each("Lark", "Miss Lark")
  line = each(
    "{name}",
    "x {name}",
    "go to {name}",
    "turn {name}",
    "turn tureen toward {name}",
    "turn chef toward {name}",
    "nudge {name} back",
    "swap {name} with ring",
    "swap ring with {name}",
    "swap Edwin Lark",
  )
  var game = Game()
  expect game.respond(line).text == "That could mean Beatrice or Aunt Augusta. Be more particular."
  expect game == Game()
}

test "a missing word doesn't get the wrong thing moved" {
  line =
    each("turn cork colonel", "turn tureen critic", "nudge dog, cork", "swap ring, cork and tray")
  var game = Game()
  expect game.respond(line).text.starts_with("Try it like this")
  expect game == Game()
}

test "a swap that names only one thing moves nothing" {
  expect changes_after(["swap cork with tray", "swap champagne cork"]) == [:swap(:cork, :tray)]
}

test "a swap with no word between its names needs two names of one word each" with scenarios {
  check_transcript("""
    > swap Mrs. Thrale
    Try it like this: swap the ring with the cork.
    > swap Miss Lark
    Try it like this: swap the ring with the cork.
    > swap champagne cork
    Try it like this: swap the ring with the cork.
    > swap Beatrice Lark
    Try it like this: swap the ring with the cork.
    > swap Aunt Thrale
    (You thread your way to table four.)
    You exchange the lobster and the chop. If the critic is startled while she
    still has the lobster, she will throw it at the head waiter. If Aunt Augusta
    is startled while she still has the chop, she will throw it at Edwin.
    (1 of 3 adjustments used.)
    """)
}

test "a wrong title is unknown, and a name with too much after it is shown an example"
    with scenarios {
  check_transcript("""
    > x Miss
    You don't see that here. LOOK or MAP will show you what matters.
    > x Mrs Sprague
    You don't see that here. LOOK or MAP will show you what matters.
    > x Colonel Thrale
    Try it like this: examine the tureen.
    > Colonel Thrale
    That's not among your duties. HELP lists them.
    > turn Miss Lark Beatrice
    Try it like this: turn the cork toward the gong.
    """)
}

// Each thing under the name that the game gives it, and some under the other names that it knows.
fn sample_names() -> List<(Text, Noun)> {
  var names: List<(Text, Noun)> = [
    ("the lobster tank", :figure(:tank)),
    ("the champagne cork", :prop(:cork)),
    ("the soup tureen", :prop(:tureen)),
    ("the lamb chop", :prop(:chop)),
    ("the crêpe Suzette", :prop(:crepe)),
    ("the Colonel's chair", :figure(:colonel)),
    ("me", :waiter),
  ]
  for figure in Figure.all { names.push((figure.title, :figure(figure))) }
  for figure in everyone() {
    for name in own_names(figure) { names.push((name, :figure(figure))) }
  }

  for prop in Prop.all { names.push((prop.title, :prop(prop))) }
  for place in Place.all { names.push((place.title, :place(place))) }
  names
}

test "a command that's understood is about the things that it names, each in its place" {
  for (first, one) in sample_names() {
    expect understood("swap {first}") is none
    for (second, other) in sample_names() {
      expect parse("turn {first} toward {second}") == :turn(one, other)
      expect parse("swap {first} with {second}") == :swap(one, other)
      if one == other { continue }

      // With nothing between them, two names are still two things, and neither may be dropped.
      both = "{first} {second}"
      if understood("swap {both}") is some(command) { expect command == :swap(one, other) }
      for line in [
        "{both}",
        "go to {both}",
        "examine {both}",
        "turn {both}",
        "turn {both} toward the gong",
        "turn the cork toward {both}",
        "nudge {both}",
        "nudge {both} back",
        "swap {both} with the ring",
        "swap the ring with {both}",
      ] {
        expect understood(line) is none
      }
    }
  }
}
