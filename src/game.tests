fn after(lines: [Str]) -> Game {
  var game = Game()
  for line in lines { _ = game.respond(line) }
  game
}

fn last_reply(lines: [Str]) -> Text {
  var game = after(lines[..lines.size - 1])
  game.respond(lines[lines.size - 1])
}

test "the waiter walks by the compass or by name, and not through walls" {
  expect last_reply(["n", "e"]).starts_with("TABLE TWO")
  expect last_reply(["go to the chef"]).starts_with("THE KITCHEN DOOR")
  expect after(["s"]).place == :aisle
}

test "he walks over to what he examines" {
  expect last_reply(["x ring"]).starts_with("(You thread your way to table nine.)\n")
  expect last_reply(["x ring", "x beatrice"]).starts_with("Miss Beatrice Lark")
}
