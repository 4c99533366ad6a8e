import ./arrangement { Adjustment }
import ./helpers { arranged, attempted }

fn arrivals(adjustments: [Adjustment]) -> List<Text> {
  play(arranged(adjustments)).beats.map(beat => "{beat.flight.due} {beat.flight.target.name}")
}

test "left alone, the disaster takes just under a second" {
  expect arrivals([]) == [
    "12 violinist", "32 chef", "38 trolley", "52 aunt", "56 beatrice", "66 critic", "68 critic",
    "72 edwin", "76 colonel", "92 tank",
  ]
}

test "an intercepted thing never arrives" {
  expect arrivals([:turn(:bottle, :colonel)])
    == ["12 colonel", "56 beatrice", "66 critic", "76 colonel", "90 beatrice"]
}

test "of two things that arrive together, the one that set off first is first" {
  beats = play(arranged([:nudge(:chef, :forward), :nudge(:aunt, :forward)])).beats
  expect beats.filter(beat => beat.flight.due == 20).map(beat => beat.flight.source)
    == [:aunt, :chef]
}
