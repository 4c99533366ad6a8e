// Which entry an ending keeps, and what `endings` and `recall` do with it.
import server/scenarios
import ./arrangement { Adjustment }
import ./game { Game, with_room }
import ./helpers { arranged, attempted }
import ./transcript { check_transcript }

// Each of these leaves the Colonel in the aquarium.
fn dunked(also: [Adjustment]) -> Arrangement { arranged([Adjustment.turn(:colonel, :tank)] + also) }

fn entry_after(first: Arrangement, second: Arrangement) -> Arrangement? {
  var diary = Diary()
  diary.enter(first)
  diary.enter(second)
  diary.entry(:colonel_dunked)
}

test "an ending keeps the most stars, though they take more adjustments" {
  one_star = dunked([])
  three_stars = dunked([:turn(:violinist, :beatrice)])
  expect entry_after(one_star, three_stars) == three_stars
  expect entry_after(three_stars, one_star) == three_stars
}

test "of those with as many stars, it keeps the fewest adjustments" {
  plain = dunked([])
  fussy = dunked([:swap(:violin, :tray)])
  expect entry_after(plain, fussy) == plain and entry_after(fussy, plain) == plain
}

test "of those that are equally good, it keeps the earliest" {
  one = dunked([:turn(:violinist, :beatrice)])
  other = dunked([:turn(:violinist, :midair)])
  expect entry_after(one, other) == one and entry_after(other, one) == other
}

test "the endings are listed with their stars, once each, and are remembered through a reset"
    with scenarios {
  check_transcript("""
    > endings
    The evening hasn't ended yet. RESUME when you dare.
    > turn the cork toward the gong
    (You thread your way to the bar.)
    You apply two fingers, as if straightening a fork. The cork is heading for the
    dinner gong, and will get there in 0.12 seconds.
    (1 of 3 adjustments used.)
    > resume
    ~ The Flying Circus ~
    3 of 5 stars
    > reset
    Everything is back as you found it, heaven help you. (0 of 3 adjustments
    used.)
    > resume
    ~ The Full Catastrophe ~
    0 of 5 stars
    > resume
    ~ The Full Catastrophe ~
    0 of 5 stars
    > turn the Colonel toward the aquarium
    (You thread your way to table six.)
    You apply two fingers, as if straightening a fork. The Colonel is falling
    toward the aquarium, and will get there in 0.38 seconds.
    (1 of 3 adjustments used.)
    > resume
    ~ Naval Manoeuvres ~
    1 of 5 stars
    > endings
    Your best is 3 of 5 stars. You've seen 3 of 16 endings:
      1. Nothing Whatever Happened (not seen)
      2. An Embarrassment of Fiancées (not seen)
      3. The Wrong Miss Lark (not seen)
      4. A Favourable Notice (not seen)
      5. It's the Thought That Counts (not seen)
      6. A Three-Day Wait (not seen)
      7. Caught Behind (not seen)
      8. Soup to the Rescue (not seen)
      9. Gâteau Accident (not seen)
      10. The Flying Circus (3 of 5 stars)
      11. Naval Manoeuvres (1 of 5 stars)
      12. The Lobster's Night Off (not seen)
      13. Not Now, Edwin (not seen)
      14. Yes, on the Whole (not seen)
      15. The Full Catastrophe (0 of 5 stars)
      16. Least Said, Soonest Mended (not seen)
    """)
}

test "a recall gives the earliest best, as one change, or none if the room is already so"
    with scenarios {
  check_transcript("""
    > turn the Colonel toward the aquarium
    (You thread your way to table six.)
    You apply two fingers, as if straightening a fork. The Colonel is falling
    toward the aquarium, and will get there in 0.38 seconds.
    (1 of 3 adjustments used.)
    > resume
    ~ Naval Manoeuvres ~
    1 of 5 stars
    > turn the violinist toward Beatrice
    (You thread your way to the bandstand.)
    You apply two fingers, as if straightening a fork. If the violinist is
    startled before he has batted anything, he will throw the violin at Beatrice.
    (2 of 3 adjustments used.)
    > resume
    ~ Naval Manoeuvres ~
    3 of 5 stars
    > turn the violinist toward the air above the aisle
    (You thread your way to the bandstand.)
    You apply two fingers, as if straightening a fork. If the violinist is
    startled before he has batted anything, he will throw the violin at the air
    above the aisle.
    (2 of 3 adjustments used.)
    > resume
    ~ Naval Manoeuvres ~
    3 of 5 stars
    > reset
    Everything is back as you found it, heaven help you. (0 of 3 adjustments
    used.)
    > recall 11
    You put everything as it was for "Naval Manoeuvres". (2 of 3 adjustments
    used.)
    > recall 11
    You put everything as it was for "Naval Manoeuvres". (2 of 3 adjustments
    used.)
    > pad
    Adjustments:
      turned the Colonel toward the aquarium
      turned the violinist toward Beatrice
    Moving:
      0.38 seconds  The Colonel is falling toward the aquarium.
    Still, for now:
      If the violinist is startled before he has batted anything, he will throw
        the violin at Beatrice.
    > resume
    ~ Naval Manoeuvres ~
    3 of 5 stars
    > undo
    You think better of it. (0 of 3 adjustments used.)
    > clue 15
    The room is set for "The Full Catastrophe". RESUME when you dare.
    """)
}

test "a recall neither walks nor examines" {
  var diary = Diary()
  diary.enter(dunked([]))
  var game = Game(diary)
  _ = game.respond("east")
  before = copy game
  _ = game.respond("recall 11")
  expect game.arrangement == dunked([])
  _ = game.respond("undo")
  expect game == before
}

// Reads the words of the replies, which the claims leave out.
test "each ending lists the best stars that it has had, and recalling it gives them again" (
  evenings: List<List<Adjustment>>,
) {
  var game = Game(), best = Map<Ending, Int>()
  for adjustments in evenings {
    game = with_room(game, attempted(adjustments))
    reply = game.respond("resume").text
    for each in Ending.all.filter(each => reply.contains("~ {each.title} ~")) {
      best[each] = max(best.get(each) else 0, reply.count("[*]"))
    }
  }

  listing = game.respond("endings").text
  for each, star_count in best {
    expect listing.contains(" {Int(each) + 1}. {each.title} ({star_count} of 5 stars)")
    _ = game.respond("recall {Int(each) + 1}")
    reply = game.respond("resume").text
    expect reply.contains("~ {each.title} ~") and reply.count("[*]") == star_count
  }
}
