import codec
import sha256
import ./evening { play }
import ./helpers { every_arrangement }

// The digest is of all 77,131 outcomes, and doesn't depend on the story's or the epilogues' words.
test "every arrangement keeps its ending, stars and casualties" {
  set_time_limit(120s)
  var outcomes = List<Text>()
  for arrangement in every_arrangement(3) {
    evening = play(arrangement)
    casualties = Figure.all.filter_map(person => casualty(evening.aftermath.marks, person))
    goals = Goal.all.filter(goal => goal.is_met(evening))
    outcomes.push("{arrangement.changes()} {ending(evening)} {stars(evening)} {goals} {casualties}")
  }

  expect codec.hex(sha256.sha256(outcomes.sorted().join("\n")))
    == "5ad95882cf32b08e0b551456b46ca27ea716fab37f5d3e6d0e99f639cdded95e"
}
