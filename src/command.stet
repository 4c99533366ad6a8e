// Reads a line that the player typed.
import unicode
import ./arrangement { Nudge }
import ./cast { Figure, Prop }
import ./place { Direction, Place }
import ./verdict { Ending }

pub type Noun = figure(Figure) | prop(Prop) | place(Place) | waiter

pub type Command =
  | look
  | map
  | step(Direction)
  | go(Noun)
  | examine(Noun)
  | turn(Noun, toward: Noun?)
  | nudge(Noun, Nudge)
  | swap(Noun, Noun)
  | undo
  | reset
  | keep
  | forget
  | resume
  | pad
  | endings
  | recall(Ending)
  | clue(Ending)
  | spoil(Ending)
  | hint
  | help
  | quit

// `usage` holds an example of how the verb is used, and `ambiguous` holds whoever a name fits.
pub type Confusion =
  | blank
  | unknown_verb
  | unknown_noun
  | unknown_ending
  | usage(Text)
  | ambiguous(List<Figure>)

const punctuation = ascii_set(".,!;")

table noun_for(word: Str) -> Noun? {
  "tureen" or "soup"                           => :prop(:tureen)
  "cork"                                       => :prop(:cork)
  "ring"                                       => :prop(:ring)
  "bouquet" or "roses" or "flowers"            => :prop(:bouquet)
  "lobster"                                    => :prop(:lobster)
  "chop" or "lamb"                             => :prop(:chop)
  "violin" or "fiddle"                         => :prop(:violin)
  "crêpe" or "crepe" or "pancake" or "suzette" => :prop(:crepe)
  "tray"                                       => :prop(:tray)
  "air" or "midair"                            => :figure(:midair)
  "bottle" or "champagne"                      => :figure(:bottle)
  "edwin" or "suitor" or "pell"                => :figure(:edwin)
  "beatrice"                                   => :figure(:beatrice)
  "aunt" or "augusta"                          => :figure(:aunt)
  "colonel" or "colonel's" or "chair" or "bagshot" => :figure(:colonel)
  "critic" or "thrale"                         => :figure(:critic)
  "violinist" or "musician" or "bellini"       => :figure(:violinist)
  "chef" or "cook" or "gaspard"                => :figure(:chef)
  "head" or "waiter" or "headwaiter" or "sprague" => :figure(:head_waiter)
  "dog" or "pekingese" or "peke" or "bismarck" => :figure(:dog)
  "trolley" or "cake"                          => :figure(:trolley)
  "aquarium" or "tank"                         => :figure(:tank)
  "gong"                                       => :figure(:gong)
  "alcove"                                     => :place(:alcove)
  "bandstand"                                  => :place(:bandstand)
  "four" or "4"                                => :place(:table_four)
  "six" or "6"                                 => :place(:table_six)
  "nine" or "9"                                => :place(:table_nine)
  "two" or "2"                                 => :place(:table_two)
  "kitchen" or "door"                          => :place(:kitchen_door)
  "aisle"                                      => :place(:aisle)
  "bar"                                        => :place(:bar)
  "me" or "myself" or "self"                   => :waiter
  else                                         => none
}

table direction_for(word: Str) -> Direction? {
  "north" or "n" => :north
  "east" or "e"  => :east
  "south" or "s" => :south
  "west" or "w"  => :west
  else           => none
}

fn is_filler(word: Str) -> Bool { word is "the" | "a" | "table" | "dinner" | "please" }

// The names whose words, one by one, would mean different things.
table compound_for(name: Str) -> Noun? {
  "air above aisle"                     => :figure(:midair)
  "lobster tank"                        => :figure(:tank)
  "champagne cork"                      => :prop(:cork)
  "beatrice lark"                       => :figure(:beatrice)
  "augusta lark" or "aunt augusta lark" => :figure(:aunt)
  else                                  => none
}

// The titles that name nobody by themselves.
table title_before(name: Str) -> Str? {
  "beatrice" or "augusta" or "lark" => "miss"
  "thrale"                          => "mrs"
  "bellini"                         => "signor"
  "gaspard"                         => "monsieur"
  "sprague"                         => "mr"
  else                              => none
}

fn without_title(words: [Text]) -> [Text] {
  if words is [title, name, ..] and title_before(name) == title { words[1..] } else { words }
}

// The one thing that these words name. In "lamb chop", both mean the same thing.
fn named_by(words: [Text]) -> Noun? {
  if compound_for(words.join(" ")) is some(noun) { return noun }
  first = noun_for(try words.first())
  if words.all(word => noun_for(word) == first) { first } else { none }
}

fn parse_noun(typed: [Text], example: Str) -> Noun {
  words = without_title(typed)
  if named_by(words) is some(noun) { return noun }
  if words is ["lark"] { fail Confusion.ambiguous([:beatrice, :aunt]) }
  if words.first() is some(word) and word != "lark" and noun_for(word) is none {
    fail Confusion.unknown_noun
  }

  fail Confusion.usage(example)
}

fn without_leading(words: [Text], word: Str) -> [Text] {
  if words.first() == word { words[1..] } else { words }
}

fn parse_go(words: [Text]) -> Command {
  if words is [word] and direction_for(word) is some(direction) { return :step(direction) }
  :go(parse_noun(without_leading(words, "to"), "go to table nine"))
}

fn parse_turn(words: [Text]) -> Command {
  example = "turn the cork toward the gong"
  at = words.find_where(word => word is "toward" | "towards" | "to" | "at")
    else return :turn(parse_noun(words, example), none)
  :turn(parse_noun(words[..at], example), parse_noun(words[at + 1..], example))
}

fn parse_nudge(words: [Text], unless_stated: Nudge) -> Command {
  example = "nudge the dog forward"
  last = words.last() else fail Confusion.usage(example)
  nudge: Nudge = match last {
    "back" | "backward" | "backwards" => :back
    "forward" | "forwards" | "on" => :forward
    else => return :nudge(parse_noun(words, example), unless_stated)
  }

  :nudge(parse_noun(words[..words.size - 1], example), nudge)
}

fn parse_swap(words: [Text]) -> Command {
  example = "swap the ring with the cork"
  if words.find_where(word => word is "with" | "and" | "for") is some(at) {
    return :swap(parse_noun(words[..at], example), parse_noun(words[at + 1..], example))
  }

  is_one_name = named_by(words) is not none or without_title(words) != words
  if words.size != 2 or is_one_name { fail Confusion.usage(example) }
  :swap(parse_noun(words[..1], example), parse_noun(words[1..], example))
}

// This reads the line itself, since its tidied words would make "table 9" or ".5" a number.
fn parse_ending(line: Str, verb: Str) -> Ending {
  rest = line.cut_text(verb).1 else panic("the verb came from this line")
  words = unicode.words(rest)
    .map(word => word.trim_end_chars(punctuation))
    .filter(word => word is not "" | "please")
  [digits] = words else fail Confusion.unknown_ending
  number = digits.parse_digits(10) else fail Confusion.unknown_ending
  Ending.all.get(number - 1) else fail Confusion.unknown_ending
}

table bare_command(phrase: Str) -> Command? {
  "look" or "l" or "look around"              => :look
  "map" or "m"                                => :map
  "undo" or "u"                               => :undo
  "reset" or "restart" or "rewind" or "again" => :reset
  "keep"                                      => :keep
  "forget"                                    => :forget
  "resume" or "resume time" or "r" or "play" or "wait" => :resume
  "pad" or "notes" or "p" or "inventory" or "i" => :pad
  "endings" or "score"                        => :endings
  "hint" or "hints"                           => :hint
  "help" or "h" or "?"                        => :help
  "quit" or "q" or "exit"                     => :quit
  else                                        => none
}

pub fn parse(line: Str) -> Command {
  if line.is_blank() { fail Confusion.blank }
  lower = unicode.lower(line)
  words: List<Text> = unicode.words(lower)
    .map(word => Text(word.trim_chars(punctuation)))
    .filter(word => not word.is_empty() and not is_filler(word))
  verb = words.first() else fail Confusion.unknown_verb
  if bare_command(words.join(" ")) is some(command) { return command }
  rest = words[1..]
  match verb {
    "go" | "walk" => parse_go(rest)
    "examine" | "x" | "look" | "l" | "inspect" =>
      :examine(parse_noun(without_leading(rest, "at"), "examine the tureen"))
    "turn" | "aim" | "point" | "rotate" => parse_turn(rest)
    "nudge" | "push" => parse_nudge(rest, :forward)
    "pull" => parse_nudge(rest, :back)
    "swap" | "switch" | "exchange" => parse_swap(rest)
    "recall" => :recall(parse_ending(lower, verb))
    "clue" => :clue(parse_ending(lower, verb))
    "spoil" => :spoil(parse_ending(lower, verb))
    _ if rest.is_empty() and direction_for(verb) is some(direction) => :step(direction)

    // A name by itself is examined.
    else => :examine(parse_noun(words, "") catch confusion {
      fail if confusion is :ambiguous(_) { confusion } else { Confusion.unknown_verb }
    })
  }
}
