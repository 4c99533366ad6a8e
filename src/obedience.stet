// The terms of the claims on `respond`: what each command may and must do to the room, to what
// `undo` takes back, to the kept room and to the diary, and what advice it gives. Last comes the
// proof that the search for a route leaves out no command but `undo` and `recall`.
part of game

spec fn is_undisturbed(before: Game, after: Game) -> Bool {
  after.arrangement == before.arrangement and after.past == before.past
}

// Undo will go back to how the room was before this command, unless the command changed nothing.
spec fn is_remembered(before: Game, after: Game) -> Bool {
  if after.arrangement == before.arrangement {
    after.past == before.past
  } else {
    after.past == before.past + [before.arrangement]
  }
}

spec fn where_reset_leads(game: Game) -> Arrangement {
  if game.kept_room is some(room) { room } else { Arrangement.as_found() }
}

spec fn moves_only_as_told(before: Game, command: Command, after: Game) -> Bool {
  room = before.arrangement
  match command {
    :turn(_, _) | :nudge(_, _) | :swap(_, _) => is_remembered(before, after)
      and (after.arrangement == room or any adjustment: Adjustment {
        asks_for(command, room, adjustment)
          and adjustment.is_possible()
          and adjustment.leads(room, after.arrangement)
      })
    :undo if not before.past.is_empty() => after.past + [after.arrangement] == before.past
    :reset => after.arrangement == where_reset_leads(before) and is_remembered(before, after)
    :recall(wanted) if before.diary.entry(wanted) is some(entry) =>
      after.arrangement == entry and is_remembered(before, after)
    else => is_undisturbed(before, after)
  }
}

// A possible adjustment is made if the waiter has one to spare, or if it leaves him within three.
spec fn grants_what_is_allowed(before: Game, command: Command, after: Game) -> Bool {
  room = before.arrangement
  every adjustment: Adjustment {
    if asks_for(command, room, adjustment)
        and adjustment.is_possible()
        and room.can_afford(adjustment) {
      adjustment.leads(room, after.arrangement)
    }
  }
}

// Only `resume` writes in the diary, and it never makes an entry worse.
spec fn keeps_the_diary(before: Game, command: Command, after: Game) -> Bool {
  if command == :resume {
    after.diary.does_justice_to(before.arrangement) and after.diary.is_no_worse_than(before.diary)
  } else {
    after.diary == before.diary
  }
}

// Only `keep` and `forget` change what's kept, and they change nothing else, even where he stands.
spec fn keeps_only_as_told(before: Game, command: Command, after: Game) -> Bool {
  match command {
    :keep => identical(after, Game { ..before, kept_room: before.arrangement })
    :forget => identical(after, Game { ..before, kept_room: none })
    else => after.kept_room == before.kept_room
  }
}

// The route that's advised is for the room that `reset` would really give.
spec fn is_fair_advice(game: Game, command: Command, reply: Str) -> Bool {
  match command {
    :clue(wanted) => reply == advice.clue(game.arrangement, where_reset_leads(game), wanted)
    :spoil(wanted) => reply == advice.spoiler(game.arrangement, where_reset_leads(game), wanted)
    else => true
  }
}

// Apart from `undo` and `recall`, no command is a shortcut that the search for a route leaves out.
pub proof fn every_move_is_a_step(before: Game, command: Command, after: Game) {
  require moves_only_as_told(before, command, after) and command is not :undo | :recall(_)
  claim after.arrangement == before.arrangement
    or is_one_step(before.arrangement, where_reset_leads(before), after.arrangement)

  room = before.arrangement
  prove if command == :reset {
    Step.reset.leads(room, where_reset_leads(before), after.arrangement)
  }

  prove every adjustment: Adjustment {
    if asks_for(command, room, adjustment)
        and adjustment.is_possible()
        and adjustment.leads(room, after.arrangement) {
      Step.adjust(adjustment).leads(room, where_reset_leads(before), after.arrangement)
    }
  }
}
