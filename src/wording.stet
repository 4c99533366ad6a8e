// The words that several kinds of reply share: pronouns, titles, times, lists and one refusal.
import ./arrangement { Arrangement }
import ./cast { Figure, Tick }
import ./flight { Cargo }

// This is said of a fixture that's examined, as well as of one that the waiter tries to move.
pub const too_heavy = "It's much too heavy to move."

pub data Pronouns { they: Str, them: Str, their: Str }

pub fn pronouns(figure: Figure) -> Pronouns {
  match figure {
    :beatrice | :aunt | :critic => Pronouns { they: "she", them: "her", their: "her" }
    :edwin | :colonel | :violinist | :chef | :head_waiter | :dog => Pronouns {
      they: "he",
      them: "him",
      their: "his",
    }
    :midair | :bottle | :trolley | :tank | :gong => Pronouns {
      they: "it",
      them: "it",
      their: "its",
    }
  }
}

pub fn cargo_title(cargo: Cargo) -> Text {
  match cargo {
    :thrown(prop) | :offered(prop) => prop.title
    :colonel => Figure.colonel.title
    :dog => Figure.dog.title
    :trolley => Figure.trolley.title
  }
}

pub fn mover_title(arrangement: Arrangement, figure: Figure) -> Text {
  if figure is :midair | :bottle and arrangement.load(figure) is some(prop) { return prop.title }
  figure.title
}

pub fn capitalized(phrase: Str) -> Text {
  require phrase.get(0) is some(first) and first.is_letter()  // Every title begins with one.

  phrase[..1].upper_ascii() + phrase[1..]
}

pub fn seconds(time: Tick) -> Text { "{time / 100}.{(time % 100).zero_pad(2)} seconds" }

// Joins phrases as in "a, b and c".
pub fn listed(phrases: [Text], conjunction: Str = "and") -> Text {
  if phrases.size <= 1 { return phrases.join("") }
  "{phrases[..phrases.size - 1].join(", ")} {conjunction} {phrases[phrases.size - 1]}"
}

expect capitalized("the crêpe") == "The crêpe"
expect seconds(6) == "0.06 seconds" and seconds(135) == "1.35 seconds"
expect listed(["a"]) == "a" and listed(["a", "b", "c"], "or") == "a, b or c"
