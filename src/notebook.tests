// The pad and the hints.
import server/scenarios
import ./helpers { last_reply }
import ./transcript { check_transcript }

test "the pad lists the changes, and up-to-date headings for what was examined" {
  expect last_reply(["x dog", "x chef", "x gong", "x soup", "swap soup cork", "pull cork", "pad"])
    == """
      Adjustments:
        swapped the tureen with the cork
        nudged the cork back
      Moving:
        0.12 seconds  The tureen is heading for the violinist.
        0.66 seconds  The Pekingese is leaping at the critic.
        0.84 seconds  The cork is heading for Beatrice.
      Still, for now:
        If the chef is startled while he still has the crêpe, he will throw it at Aunt Augusta.
      """
}

test "the hints come in order, and the last is repeated" with scenarios {
  check_transcript("""
    > hint
    Hint 1 of 5: Five things are already moving: the cork, the chair, the tureen,
    the dog and the ring. Examine them all, and then read your PAD.
    > hint
    Hint 2 of 5: You can't stop five things with three adjustments, so have one
    accident prevent another.
    > hint
    Hint 3 of 5: The cork starts a great deal of trouble, and the Colonel only
    needs a tap.
    > hint
    Hint 4 of 5: The soup belongs to the critic, and it takes empty hands to
    catch. Watch what the dog does for her, and when.
    > hint
    Hint 5 of 5: One way of several: turn cork toward colonel, turn tureen toward
    critic, nudge tureen back.
    > hint
    Hint 5 of 5: One way of several: turn cork toward colonel, turn tureen toward
    critic, nudge tureen back.
    """)
}

test "the last hint, typed as it's written, makes a perfect evening" {
  hint = last_reply(List.filled(9, "hint"))
  solution = hint.cut_text("several: ").1 else panic("no solution in: {hint}")
  expect last_reply(solution.split(',').list() + ["resume"]).contains("5 of 5 stars")
}
