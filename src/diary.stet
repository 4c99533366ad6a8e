// The best arrangement that the player has tried for each ending. Only the arrangement is kept, and
// its stars are worked out afresh, so they can't disagree with what `resume` says.
import ./arrangement { Arrangement }
import ./evening { play }
import ./verdict { Ending, Goal, ending, stars }

pub type Diary { entries: Map<Ending, Arrangement> }

Diary is Equal

pub fn Diary.new() -> Diary { Diary { entries: Map() } }

pub fn Diary.entry(self, reached: Ending) -> Arrangement? { @entries.get(reached) }

pub fn Diary.arrangements(self) -> List<Arrangement> { Ending.all.filter_map(each => @entry(each)) }

// More stars are better, and then fewer adjustments.
fn merit(arrangement: Arrangement) -> (Int, Int) {
  (stars(play(arrangement)), -arrangement.changes().size)
}

// Of two that are equally good, the earlier one stays.
pub fn Diary.enter(edit self, arrangement: Arrangement) {
  reached = ending(play(arrangement))
  if @entry(reached) is some(kept) and merit(kept) >= merit(arrangement) { return }
  @entries[reached] = arrangement
}

fn Diary.stars_for(self, reached: Ending) -> Int? { stars(play(try @entry(reached))) }

fn rating(star_count: Int) -> Text { "{star_count} of {Goal.all.size} stars" }

pub fn Diary.endings(self) -> Text {
  best = Ending.all.filter_map(each => @stars_for(each)).max()
    else return "The evening hasn't ended yet. RESUME when you dare."
  var lines: List<Text> = [
    "Your best is {rating(best)}. You've seen {@entries.size} of {Ending.all.size} endings:",
  ]
  for at, each in Ending.all {
    lines.push("  {at + 1}. {each.title} ({@stars_for(each).map(rating) else "not seen"})")
  }

  lines.join("\n")
}
