// Reads a line that the player typed.
import unicode
import ./arrangement { Nudge }
import ./cast { Figure }
import ./names { Noun, meanings, starts_with_a_name }
import ./place { Direction }
import ./verdict { Ending }

pub type Command =
  | look
  | map
  | walk(Direction)
  | go(Noun)
  | examine(Noun)
  | turn(Noun, toward: Noun?)
  | nudge(Noun, Nudge)
  | swap(Noun, Noun)
  | undo
  | reset
  | keep
  | forget
  | resume
  | pad
  | endings
  | recall(Ending)
  | clue(Ending)
  | spoil(Ending)
  | hint
  | help
  | quit

// `usage` holds an example of how the verb is used, and `ambiguous` holds whoever a name fits.
pub type Confusion =
  | blank
  | unknown_verb
  | unknown_noun
  | unknown_ending
  | usage(Text)
  | ambiguous(List<Figure>)

const punctuation = ascii_set(".,!;")

table direction_for(word: Str) -> Direction? {
  "north" or "n" => :north
  "east" or "e"  => :east
  "south" or "s" => :south
  "west" or "w"  => :west
  else           => none
}

fn is_filler(word: Str) -> Bool { word is "the" | "a" | "table" | "dinner" | "please" }

// The one thing that these words name, if they name any.
fn named_by(words: [Text]) -> Noun? {
  nouns = meanings(words)
  if nouns.size <= 1 { return nouns.first() }
  fail Confusion.ambiguous(Figure.all.filter(figure => nouns.has(:figure(figure))))
}

fn parse_noun(words: [Text], example: Str) -> Noun {
  if named_by(words) is some(noun) { return noun }
  if words.is_empty() or starts_with_a_name(words) { fail Confusion.usage(example) }
  fail Confusion.unknown_noun
}

fn without_leading(words: [Text], word: Str) -> [Text] {
  if words.first() == word { words[1..] } else { words }
}

fn parse_go(words: [Text]) -> Command {
  if words is [word] and direction_for(word) is some(direction) { return :walk(direction) }
  :go(parse_noun(without_leading(words, "to"), "go to table nine"))
}

fn parse_turn(words: [Text]) -> Command {
  example = "turn the cork toward the gong"
  at = words.find_where(word => word is "toward" | "towards" | "to" | "at")
    else return :turn(parse_noun(words, example), none)
  :turn(parse_noun(words[..at], example), parse_noun(words[at + 1..], example))
}

fn parse_nudge(words: [Text], unless_stated: Nudge) -> Command {
  example = "nudge the dog forward"
  last = words.last() else fail Confusion.usage(example)
  nudge: Nudge = match last {
    "back" | "backward" | "backwards" => :back
    "forward" | "forwards" | "on" => :forward
    else => return :nudge(parse_noun(words, example), unless_stated)
  }

  :nudge(parse_noun(words[..words.size - 1], example), nudge)
}

fn parse_swap(words: [Text]) -> Command {
  example = "swap the ring with the cork"
  if words.find_where(word => word is "with" | "and" | "for") is some(at) {
    return :swap(parse_noun(words[..at], example), parse_noun(words[at + 1..], example))
  }

  // With nothing between them, it takes two words that aren't one name, as "lamb chop" is.
  if words.size != 2 or not meanings(words).is_empty() { fail Confusion.usage(example) }
  :swap(parse_noun(words[..1], example), parse_noun(words[1..], example))
}

// This reads the line itself, since its tidied words would make "table 9" or ".5" a number.
fn parse_ending(line: Str, verb: Str) -> Ending {
  rest = line.cut_text(verb).1 else panic("the verb came from this line")
  words = unicode.words(rest)
    .map(word => word.trim_end_chars(punctuation))
    .filter(word => word is not "" | "please")
  [digits] = words else fail Confusion.unknown_ending
  number = digits.parse_digits(10) else fail Confusion.unknown_ending
  Ending.all.get(number - 1) else fail Confusion.unknown_ending
}

table bare_command(phrase: Str) -> Command? {
  "look" or "l" or "look around"              => :look
  "map" or "m"                                => :map
  "undo" or "u"                               => :undo
  "reset" or "restart" or "rewind" or "again" => :reset
  "keep"                                      => :keep
  "forget"                                    => :forget
  "resume" or "resume time" or "r" or "play" or "wait" => :resume
  "pad" or "notes" or "p" or "inventory" or "i" => :pad
  "endings" or "score"                        => :endings
  "hint" or "hints"                           => :hint
  "help" or "h" or "?"                        => :help
  "quit" or "q" or "exit"                     => :quit
  else                                        => none
}

pub fn parse(line: Str) -> Command {
  if line.is_blank() { fail Confusion.blank }
  lower = unicode.lower(line)
  words: List<Text> = unicode.words(lower)
    .map(word => Text(word.trim_chars(punctuation)))
    .filter(word => not word.is_empty() and not is_filler(word))
  verb = words.first() else fail Confusion.unknown_verb
  if bare_command(words.join(" ")) is some(command) { return command }
  rest = words[1..]
  match verb {
    "go" | "walk" => parse_go(rest)
    "examine" | "x" | "look" | "l" | "inspect" =>
      :examine(parse_noun(without_leading(rest, "at"), "examine the tureen"))
    "turn" | "aim" | "point" | "rotate" => parse_turn(rest)
    "nudge" | "push" => parse_nudge(rest, :forward)
    "pull" => parse_nudge(rest, :back)
    "swap" | "switch" | "exchange" => parse_swap(rest)
    "recall" => :recall(parse_ending(lower, verb))
    "clue" => :clue(parse_ending(lower, verb))
    "spoil" => :spoil(parse_ending(lower, verb))
    _ if rest.is_empty() and direction_for(verb) is some(direction) => :walk(direction)

    // A name by itself is examined.
    else => :examine(named_by(words) else fail Confusion.unknown_verb)
  }
}
