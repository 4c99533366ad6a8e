// What each person, thing and place answers to. The words are in lower case, without punctuation or
// fillers such as "the".
import ./cast { Figure, Prop }
import ./place { Place }

pub type Noun = figure(Figure) | prop(Prop) | place(Place) | waiter

// Whoever or whatever answers to just this name. A name of several words begins with a name of one
// word, or with a title. A title is listed with just the word that it comes before, so
// "miss beatrice" also allows "miss beatrice lark".
table answering_to(name: Str) -> [Noun] {
  "edwin" or "suitor" or "pell"                => [:figure(:edwin)]
  "beatrice" or "miss beatrice" or "beatrice lark" => [:figure(:beatrice)]
  "aunt" or "augusta" or "miss augusta" or "augusta lark" or "aunt augusta lark" => [:figure(:aunt)]

  // Beatrice and her aunt share a surname and a title.
  "lark" or "miss lark"                        => [:figure(:beatrice), :figure(:aunt)]

  "colonel" or "colonel's" or "chair" or "bagshot" => [:figure(:colonel)]
  "critic" or "thrale" or "mrs thrale"         => [:figure(:critic)]
  "violinist" or "musician" or "bellini" or "signor bellini" => [:figure(:violinist)]
  "chef" or "cook" or "gaspard" or "monsieur gaspard" => [:figure(:chef)]
  "head" or "waiter" or "headwaiter" or "sprague" or "mr sprague" => [:figure(:head_waiter)]
  "dog" or "pekingese" or "peke" or "bismarck" => [:figure(:dog)]
  "me" or "myself" or "self"                   => [:waiter]

  "tureen" or "soup"                           => [:prop(:tureen)]
  "cork" or "champagne cork"                   => [:prop(:cork)]
  "ring"                                       => [:prop(:ring)]
  "bouquet" or "roses" or "flowers"            => [:prop(:bouquet)]
  "lobster"                                    => [:prop(:lobster)]
  "chop" or "lamb"                             => [:prop(:chop)]
  "violin" or "fiddle"                         => [:prop(:violin)]
  "crêpe" or "crepe" or "pancake" or "suzette" => [:prop(:crepe)]
  "tray"                                       => [:prop(:tray)]
  "air" or "midair" or "air above aisle"       => [:figure(:midair)]
  "bottle" or "champagne"                      => [:figure(:bottle)]
  "trolley" or "cake"                          => [:figure(:trolley)]
  "aquarium" or "tank" or "lobster tank"       => [:figure(:tank)]
  "gong"                                       => [:figure(:gong)]

  "alcove"                                     => [:place(:alcove)]
  "bandstand"                                  => [:place(:bandstand)]
  "four" or "4"                                => [:place(:table_four)]
  "six" or "6"                                 => [:place(:table_six)]
  "nine" or "9"                                => [:place(:table_nine)]
  "two" or "2"                                 => [:place(:table_two)]
  "kitchen" or "door"                          => [:place(:kitchen_door)]
  "aisle"                                      => [:place(:aisle)]
  "bar"                                        => [:place(:bar)]
  else                                         => []
}

fn is_name(name: Str) -> Bool { not answering_to(name).is_empty() }

// A title is a word that's no name by itself, but makes one with the word after it.
fn without_title(words: [Text]) -> [Text] {
  if words is [title, next, ..] and not is_name(title) and is_name("{title} {next}") {
    words[1..]
  } else {
    words
  }
}

// Everything that answers to these words, taken as one name. Words that each name the same one
// thing can go together, as in "lamb chop" or "chef gaspard".
pub fn meanings(typed: [Text]) -> List<Noun> {
  words = without_title(typed)
  [first, ..] = words else return []
  nouns = answering_to(first)
  if nouns.is_empty() { return [] }
  if nouns.size == 1 and words[1..].all(word => answering_to(word) == nouns) { return nouns }
  answering_to(words.join(" "))
}

pub fn starts_with_a_name(words: [Text]) -> Bool {
  without_title(words).first() is some(word) and is_name(word)
}
