// Reading a line as a command. names.tests has the names in it.

test parse {
  "LOOK"                              => :look
  "  n "                              => :walk(:north)
  "go west"                           => :walk(:west)
  "walk to table 9"                   => :go(:place(:table_nine))
  "look at the lobster tank."         => :examine(:figure(:tank))
  "x CRÊPE"                           => :examine(:prop(:crepe))
  "turn the Colonel's chair"          => :turn(:figure(:colonel), none)
  "turn cork towards the head waiter" => :turn(:prop(:cork), :figure(:head_waiter))
  "nudge dog"                         => :nudge(:figure(:dog), :forward)
  "nudge the soup back"               => :nudge(:prop(:tureen), :back)
  "pull edwin"                        => :nudge(:figure(:edwin), :back)
  "swap ring cork"                    => :swap(:prop(:ring), :prop(:cork))
  "swap the lamb chop for the tray"   => :swap(:prop(:chop), :prop(:tray))
  "resume time"                       => :resume
  "again"                             => :reset
  "KEEP."                             => :keep
  "forget, please"                    => :forget
}

test "a line that's only partly understood isn't guessed at" {
  expect parse(" ") fails :blank
  expect parse("the") fails :unknown_verb
  expect parse("eat the cake") fails :unknown_verb
  expect parse("undo everything") fails :unknown_verb
  expect parse("keep cork") fails :unknown_verb
  expect parse("forget dog") fails :unknown_verb
  expect parse("examine the ceiling") fails :unknown_noun
  expect parse("turn cork toward") fails :usage(_)
  expect parse("turn cork left") fails :usage(_)
  expect parse("swap ring") fails :usage(_)
  expect parse("nudge back") fails :usage(_)
}

test "an ending is named by its number in digits, and by nothing else" {
  for at, each in Ending.all { expect parse("recall {at + 1}") == :recall(each) }
  expect parse("Recall 11, please.") == :recall(:colonel_dunked)
  for rest in [
    "", "0", "17", "dog", "1 2", "nine", "table 9", "the 3", "+1", "-1", ".5", "1.5", "1,2", "٣",
    "99999999999999999999",
  ] {
    expect parse("recall {rest}") fails :unknown_ending
  }
}

test "a no-break space is a space" {
  expect parse("\u{a0}") fails :blank
  expect parse("nudge\u{a0}dog") == :nudge(:figure(:dog), :forward)
}

test "any line is either understood or refused" (line: Text) {
  _ = parse(line) catch e {
    expect (e == :blank) == line.is_blank()
    return
  }
}
