// Three adjustments, and what a player who tries a fourth is told.
import ./command { Command }
import ./game { Game, try_command, with_kept_room, with_room }
import ./helpers { after, arranged, changes_after, every_arrangement, last_reply }

test "a fourth adjustment waits until one is undone or put back, even if the three are kept" {
  var three: List<Str> = ["turn cork", "nudge dog", "swap ring tray"]
  if each(false, true) { three.push("keep") }
  expect last_reply(three + ["turn chef"]).starts_with("Three adjustments")
  expect changes_after(three + ["undo", "turn chef"]).has(:turn(:chef, :trolley))
  expect changes_after(three + ["pull dog", "turn chef"]).has(:turn(:chef, :trolley))
  expect changes_after(three + ["undo", "undo", "undo"]).is_empty()
}

test "a fourth adjustment is told to forget while the kept room has three, and only then" {
  lead = "Three adjustments are all that you dare. UNDO the last, put one back by hand, or"
  var game = after(["nudge dog", "nudge cork", "keep", "nudge chef"])
  expect game.respond("nudge aunt").text == "{lead} RESET."
  _ = game.respond("keep")
  expect game.respond("nudge aunt").text == "{lead} FORGET and then RESET."
  for line in ["undo", "nudge critic"] { _ = game.respond(line) }
  expect game.respond("nudge aunt").text == "{lead} FORGET and then RESET."
  _ = game.respond("forget")
  expect game.respond("nudge aunt").text == "{lead} RESET."
}

test "a fourth adjustment is told to undo, even where one undo frees nothing" {
  refusal =
    "Three adjustments are all that you dare. UNDO the last, put one back by hand, or RESET."
  var game = after([
    "swap violin tray",
    "turn colonel to tank",
    "pull dog",
    "resume",
    "reset",
    "nudge dog",
    "nudge cork",
    "nudge chef",
    "recall 11",
  ])
  for _ in 0..2 {
    expect game.respond("nudge aunt").text == refusal
    _ = game.respond("undo")
  }

  expect game.respond("nudge aunt").text.ends_with("(3 of 3 adjustments used.)")
}

test "whatever is kept, doing as a fourth adjustment is advised makes room, and forgets only if it must" {
  set_time_limit(120s)
  full = arranged([:nudge(:dog, :forward), :nudge(:bottle, :forward), :nudge(:chef, :forward)])
  for kept in [none] + every_arrangement(3).map(room => some(room)) {
    var game = with_kept_room(with_room(Game(), full), kept)
    var only_reset = copy game
    _ = only_reset.respond("reset")

    advice =
      game.respond("turn aunt").text.cut_text("by hand, or ").1 else panic("it wasn't refused")
    for line in advice.split_text(" and then ") { _ = game.respond(line) }
    expect game.respond("turn aunt").text.ends_with("adjustments used.)")
    has_forgotten = game != with_kept_room(game, kept)
    expect has_forgotten == (only_reset.arrangement.changes().size == 3)
  }
}

test "no run of commands gets more than three adjustments" (commands: List<Command>) {
  set_time_limit(120s)
  var game = Game()
  for command in commands {
    try_command(edit game, command)
    expect game.arrangement.changes().size <= 3
  }
}
