import ./arrangement { Adjustment }
import ./evening { play }
import ./helpers { arranged, every_arrangement }

fn told(adjustments: [Adjustment]) -> Text { tell(play(arranged(adjustments))) }

test "a perfect evening, word for word" {
  expect told([:turn(:midair, :critic), :nudge(:midair, :back), :turn(:bottle, :colonel)])
    == [
      "Time resumes, and the cork whistles across to the Colonel and raps him smartly behind the",
      "ear, which rocks his chair back onto all four legs, by which time the Pekingese comes in,",
      "ears streaming, to land on the critic, lifts the chop out of her hand in passing and",
      "swallows it whole, and before anyone can breathe the tureen completes a stately somersault",
      "and descends upon the critic, who misses nothing and receives it by both handles without",
      "losing a drop, and a blink later Edwin gets to \"Will you\" and holds out the ring to",
      "Beatrice, who says yes before he has reached the verb, and the room, on reflection, goes on",
      "with its dinner.",
    ].join(" ")
}

test "the story says what intercepted each thing" {
  expect told([]).contains("hold of his nose (and there goes the proposal)")
  expect told([:turn(:bottle, :dog)]).contains("forgetting all about the critic")
  expect told([:turn(:bottle, :midair)]).contains("knocking it off its course for Beatrice")
  expect told([:turn(:trolley, :colonel), :nudge(:trolley, :forward)])
    .contains("wedges itself under him, which rocks his chair back onto all four legs")
}

test "the Colonel still meets a trolley that was nudged away" {
  expect told([:nudge(:trolley, :forward)]).contains("rebounded just in time")
  expect told([:nudge(:trolley, :forward), :nudge(:colonel, :forward)]).contains("its tail")
}

test "every story is one sentence that names each arrival and its target, in order" {
  set_time_limit(120s)
  for arrangement in every_arrangement(3) {
    evening = play(arrangement)
    story = tell(evening)
    expect story.find('.') == story.size - 1 and not story.has('\n')
    var rest = story[..]
    for beat in evening.beats {
      mover = if beat.flight.cargo is :offered(_) {
        "Edwin"
      } else {
        cargo_title(beat.flight.cargo)
      }

      for name in [mover[..], beat.flight.target.title] {
        rest = rest.cut_text(name).1 else panic("{name} is missing from: {story}")
      }
    }
  }
}
