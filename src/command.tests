import ./arrangement { Arrangement }
import ./scenery { describe_figure }
import ./wording { capitalized }

test parse {
  "LOOK"                              => :look
  "  n "                              => :step(:north)
  "go west"                           => :step(:west)
  "walk to table 9"                   => :go(:place(:table_nine))
  "look at the lobster tank."         => :examine(:figure(:tank))
  "x CRÊPE"                           => :examine(:prop(:crepe))
  "aunt augusta"                      => :examine(:figure(:aunt))
  "aunt augusta lark"                 => :examine(:figure(:aunt))
  "x Miss Beatrice"                   => :examine(:figure(:beatrice))
  "x chef Gaspard"                    => :examine(:figure(:chef))
  "turn the Colonel's chair"          => :turn(:figure(:colonel), none)
  "turn cork towards the head waiter" => :turn(:prop(:cork), :figure(:head_waiter))
  "nudge dog"                         => :nudge(:figure(:dog), :forward)
  "nudge the soup back"               => :nudge(:prop(:tureen), :back)
  "pull edwin"                        => :nudge(:figure(:edwin), :back)
  "swap ring cork"                    => :swap(:prop(:ring), :prop(:cork))
  "swap the lamb chop for the tray"   => :swap(:prop(:chop), :prop(:tray))
  "resume time"                       => :resume
  "again"                             => :reset
  "KEEP."                             => :keep
  "forget, please"                    => :forget
}

test "a line that's only partly understood isn't guessed at" {
  expect parse(" ") fails :blank
  expect parse("the") fails :unknown_verb
  expect parse("eat the cake") fails :unknown_verb
  expect parse("undo everything") fails :unknown_verb
  expect parse("keep cork") fails :unknown_verb
  expect parse("forget dog") fails :unknown_verb
  expect parse("examine the ceiling") fails :unknown_noun
  expect parse("turn cork toward") fails :usage(_)
  expect parse("turn cork left") fails :usage(_)
  expect parse("swap ring") fails :usage(_)
  expect parse("nudge back") fails :usage(_)
  expect parse("swap Mrs. Thrale") fails :usage(_)
  expect parse("swap Miss Lark") fails :usage(_)
  expect parse("turn Miss Lark Beatrice") fails :usage(_)
}

test "an ending is named by its number in digits, and by nothing else" {
  for at, each in Ending.all { expect parse("recall {at + 1}") == :recall(each) }
  expect parse("Recall 11, please.") == :recall(:colonel_dunked)
  for rest in [
    "", "0", "17", "dog", "1 2", "nine", "table 9", "the 3", "+1", "-1", ".5", "1.5", "1,2", "٣",
    "99999999999999999999",
  ] {
    expect parse("recall {rest}") fails :unknown_ending
  }
}

test "a no-break space is a space" {
  expect parse("\u{a0}") fails :blank
  expect parse("nudge\u{a0}dog") == :nudge(:figure(:dog), :forward)
}

test "everything can be called by the name that the game gives it" {
  for figure in Figure.all {
    expect parse("x {figure.title}") == :examine(:figure(figure))
  }

  for prop in Prop.all {
    expect parse(capitalized(prop.title)) == :examine(:prop(prop))
  }

  for place in Place.all { expect parse("go to {place.title}") == :go(:place(place)) }
}

// The words of the name that examining someone opens with, such as "Mrs." and "Thrale".
fn introduced_as(figure: Figure) -> List<Text> {
  var name = List<Text>()
  for word in describe_figure(Arrangement.as_found(), figure).words() {
    if not (word[0] is 'A'..='Z') { break }
    name.push(word.trim_suffix(","))
  }

  name
}

fn everyone() -> List<Figure> {
  Figure.all.filter(figure => figure.is_person or figure == :dog)
}

// Someone's whole name and each tail of it, with and without a full stop, unless it's shared.
fn own_names(figure: Figure) -> Set<Text> {
  words = introduced_as(figure)
  var forms = Set<Text>()
  for at in 0..words.size {
    form = words[at..].join(" ")
    if everyone().count(other => introduced_as(other).join(" ").ends_with(form)) == 1 {
      forms.extend([form, form.replace(".", "")])
    }
  }

  forms
}

test "everyone answers to the name that examining them gives" {
  for figure in everyone() {
    expect own_names(figure).has(introduced_as(figure).join(" "))
    for name in own_names(figure) {
      for line in [name, "examine {name}"] { expect parse(line) == :examine(:figure(figure)) }
      expect parse("go to {name}") == :go(:figure(figure))
      expect parse("nudge {name} back") == :nudge(:figure(figure), :back)
      expect parse("turn {name} left") fails :usage(_)
    }
  }
}

test "a title is no name by itself, or with someone else's" {
  for title in ["Miss", "Mrs.", "Mrs", "Mr.", "Mr", "Signor", "Monsieur"] {
    expect parse(title) fails :unknown_verb
    expect parse("x {title}") fails :unknown_noun
  }

  for one in everyone() {
    title = introduced_as(one)[0]
    for other in everyone().filter(other => introduced_as(other)[0] != title) {
      for name in own_names(other) { expect understood("x {title} {name}") is none }
    }
  }
}

// Each thing under the name that the game gives it, and some under the other names that it knows.
fn names() -> List<(Text, Noun)> {
  var names: List<(Text, Noun)> = [
    ("the lobster tank", :figure(:tank)),
    ("the champagne cork", :prop(:cork)),
    ("the soup tureen", :prop(:tureen)),
    ("the lamb chop", :prop(:chop)),
    ("the crêpe Suzette", :prop(:crepe)),
    ("the Colonel's chair", :figure(:colonel)),
    ("me", :waiter),
  ]
  for figure in Figure.all { names.push((figure.title, :figure(figure))) }
  for figure in everyone() {
    for name in own_names(figure) { names.push((name, :figure(figure))) }
  }

  for prop in Prop.all { names.push((prop.title, :prop(prop))) }
  for place in Place.all { names.push((place.title, :place(place))) }
  names
}

fn understood(line: Str) -> Command? {
  parse(line) catch _ { return none }
}

test "a command that's understood is about the things that it names, each in its place" {
  for (first, one) in names() {
    expect understood("swap {first}") is none
    for (second, other) in names() {
      expect parse("turn {first} toward {second}") == :turn(one, other)
      expect parse("swap {first} with {second}") == :swap(one, other)
      if one == other { continue }

      // With nothing between them, two names are still two things, and neither may be dropped.
      both = "{first} {second}"
      if understood("swap {both}") is some(command) { expect command == :swap(one, other) }
      for line in [
        "{both}",
        "go to {both}",
        "examine {both}",
        "turn {both}",
        "turn {both} toward the gong",
        "turn the cork toward {both}",
        "nudge {both}",
        "nudge {both} back",
        "swap {both} with the ring",
        "swap the ring with {both}",
      ] {
        expect understood(line) is none
      }
    }
  }
}

test "any line is either understood or refused" (line: Text) {
  _ = parse(line) catch e {
    expect (e == :blank) == line.is_blank()
    return
  }
}
