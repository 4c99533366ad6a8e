// What the waiter remembers from one try to the next: what he has examined and the hints that he
// has had.
import ./arrangement { Adjustment, Arrangement }
import ./cast { Figure }
import ./flight { heading }
import ./scenery
import ./wording { mover_title, seconds }

const hints: List<Text> = [
  "Five things are already moving: the cork, the chair, the tureen, the dog and the ring. Examine them all, and then read your PAD.",
  "You can't stop five things with three adjustments, so have one accident prevent another.",
  "The cork starts a great deal of trouble, and the Colonel only needs a tap.",
  "The soup belongs to the critic, and it takes empty hands to catch. Watch what the dog does for her, and when.",
  "One way of several: turn cork toward colonel, turn tureen toward critic, nudge tureen back.",
]

pub type Notebook { noted: List<Figure> = [], hints_given: Size = 0 }

Notebook is Equal

pub fn Notebook.new() -> Notebook { Notebook {} }

pub fn Notebook.note(edit self, figure: Figure) { @noted.push_unique(figure) }

// The last hint gives a solution away, and is repeated from then on.
pub fn Notebook.next_hint(edit self) -> Text {
  if @hints_given < hints.size { @hints_given += 1 }
  "Hint {@hints_given} of {hints.size}: {hints[@hints_given - 1]}"
}

fn change_entry(arrangement: Arrangement, change: Adjustment) -> Text {
  match change {
    :turn(figure, target) => "turned {mover_title(arrangement, figure)} toward {target.title}"
    :nudge(figure, nudge) => "nudged {mover_title(arrangement, figure)} {nudge}"
    :swap(one, other) => "swapped {one.title} with {other.title}"
  }
}

fn section(title: Str, entries: [Text], if_empty: Str) -> Text {
  if entries.is_empty() { return "{title}: {if_empty}" }
  "{title}:\n  {entries.join("\n  ")}"
}

// The headings are worked out afresh, so they're never out of date.
pub fn Notebook.pad(self, arrangement: Arrangement) -> Text {
  noted = Figure.all.filter(figure => @noted.has(figure))
  flights = noted.filter_map(figure => heading(arrangement, figure)).sorted_by(flight => flight.due)
  still = noted.filter(figure => heading(arrangement, figure) is none)
  changes = arrangement.changes().map(change => change_entry(arrangement, change))
  timetable = flights.map(flight => "{seconds(flight.due)}  {scenery.course(flight)}.")
  warnings = still.filter_map(figure => scenery.forecast(arrangement, figure))
  [
    section("Adjustments", changes, "none."),
    section("Moving", timetable, "nothing that you've examined."),
    section("Still, for now", warnings, "nothing that you've examined."),
  ].join("\n")
}
