// The best arrangement that the player has tried for each ending. Only the arrangement is stored,
// and its stars are worked out afresh, so they can't disagree with what `resume` says.
import ./arrangement { Arrangement }
import ./evening { play }
import ./verdict { Ending, Goal, ending, stars }

pub type Diary { entries: Map<Ending, Arrangement> }
  // Each entry is an arrangement that the game allows, and gives the ending that it's listed under.
  claim every reached, entry in @entries { entry.cost() <= 3 and ending(play(entry)) == reached }

Diary is Equal

pub fn Diary.new() -> Diary { Diary { entries: Map() } }

pub fn Diary.entry(self, reached: Ending) -> Arrangement? { @entries.get(reached) }

pub fn Diary.arrangements(self) -> List<Arrangement> { Ending.all.filter_map(each => @entry(each)) }

// More stars are better, and then fewer adjustments.
fn merit(arrangement: Arrangement) -> (Int, Int) {
  (stars(play(arrangement)), -arrangement.changes().size)
}

spec fn is_better(one: Arrangement, other: Arrangement) -> Bool {
  stars(play(one)) > stars(play(other))
    or (stars(play(one)) == stars(play(other)) and one.cost() < other.cost())
}

// No ending is forgotten or loses a star, and an entry is only replaced by a better one.
pub spec fn Diary.is_no_worse_than(self, earlier: Diary) -> Bool {
  every reached: Ending {
    if earlier.entry(reached) is some(was) {
      @entry(reached) is some(now) and (now == was or is_better(now, was))
    }
  }
}

// The arrangement's ending has this entry, or one that's at least as good.
pub spec fn Diary.does_justice_to(self, arrangement: Arrangement) -> Bool {
  @entry(ending(play(arrangement))) is some(best) and not is_better(arrangement, best)
}

// Of two that are equally good, the earlier one stays.
pub fn Diary.enter(edit self, arrangement: Arrangement) {
  proved require arrangement.cost() <= 3
  claim @does_justice_to(arrangement) and @is_no_worse_than(old self)
  claim every each: Ending {
    @entry(each) == (old self).entry(each) or @entry(each) == arrangement
  }

  reached = ending(play(arrangement))
  if @entry(reached) is some(best) and merit(best) >= merit(arrangement) { return }
  @entries[reached] = arrangement
}

// Keeps the better of the two diaries' entries for each ending, and this one's in a tie.
pub fn Diary.merge(edit self, other: Diary) {
  claim @is_no_worse_than(old self)
  claim every each: Ending {
    if other.entry(each) is some(entry) { @does_justice_to(entry) }
  }

  for at, each in Ending.all {
    invariant @is_no_worse_than(old self)
    invariant every done: Ending {
      if Int(done) < at and other.entry(done) is some(entry) { @does_justice_to(entry) }
    }

    if other.entry(each) is some(entry) { @enter(entry) }
  }
}

fn Diary.stars_for(self, reached: Ending) -> Int? { stars(play(try @entry(reached))) }

fn rating(star_count: Int) -> Text { "{star_count} of {Goal.all.size} stars" }

pub fn Diary.endings(self) -> Text {
  best = Ending.all.filter_map(each => @stars_for(each)).max()
    else return "The evening hasn't ended yet. RESUME when you dare."
  var lines: List<Text> = [
    "Your best is {rating(best)}. You've seen {@entries.size} of {Ending.all.size} endings:",
  ]
  for at, each in Ending.all {
    lines.push("  {at + 1}. {each.title} ({@stars_for(each).map(rating) else "not seen"})")
  }

  lines.join("\n")
}
