// Who and what is in the restaurant, and how it all stands at the moment when time stops.

// A time in hundredths of a second, counted from when time resumes.
pub type Tick = Int

// Whatever can hold something, be aimed or be hit. `midair` and `bottle` are the two spots where
// something is already flying. When two things arrive together, the one that set off first is
// first. Of two that are already moving when time resumes, that's the one higher in this table.
pub table Figure | title: Str                | is_person: Bool {
  midair         | "the air above the aisle" | false
  bottle         | "the champagne bottle"    | false
  edwin          | "Edwin"                   | true
  beatrice       | "Beatrice"                | true
  aunt           | "Aunt Augusta"            | true
  colonel        | "the Colonel"             | true
  critic         | "the critic"              | true
  violinist      | "the violinist"           | true
  chef           | "the chef"                | true
  head_waiter    | "the head waiter"         | true
  dog            | "the Pekingese"           | false
  trolley        | "the cake trolley"        | false
  tank           | "the aquarium"            | false
  gong           | "the dinner gong"         | false
}

pub const figure_count = 14

// The things that are small enough to swap or throw. `home` is where the waiter finds each.
pub table Prop | title: Str    | home: Figure {
  tureen       | "the tureen"  | :midair
  cork         | "the cork"    | :bottle
  ring         | "the ring"    | :edwin
  bouquet      | "the bouquet" | :beatrice
  lobster      | "the lobster" | :aunt
  chop         | "the chop"    | :critic
  violin       | "the violin"  | :violinist
  crepe        | "the crêpe"   | :chef
  tray         | "the tray"    | :head_waiter
}

pub const prop_count = 9

// What a figure can be turned toward. It's found facing the first.
pub fn Figure.aims(self) -> List<Figure> {
  match self {
    :midair => [:beatrice, :critic, :aunt, :dog]
    :bottle => [:violinist, :colonel, :dog, :gong, :midair]
    :edwin => [:beatrice, :aunt, :critic]
    :beatrice => [:colonel, :violinist, :edwin]
    :aunt => [:edwin, :tank, :beatrice]
    :colonel => [:trolley, :tank, :gong]
    :critic => [:head_waiter, :dog, :colonel]
    :violinist => [:chef, :beatrice, :midair]
    :chef => [:aunt, :trolley, :tank]
    :head_waiter => [:beatrice, :critic, :gong]
    :dog => [:critic, :edwin, :chef]
    :trolley => [:critic, :colonel, :aunt]
    :tank | :gong => []
  }
}

// The aquarium and the gong, which can't be moved.
pub fn Figure.is_fixture(self) -> Bool { @aims().is_empty() }

// When a figure that's found in motion will arrive, if it isn't nudged. The rest are still.
pub table Figure.found_due(self) -> Tick? {
  :bottle  => 12
  :colonel => 38
  :midair  => 56
  :dog     => 66
  :edwin   => 90
  else     => none
}

expect Figure.all.size == figure_count and Prop.all.size == prop_count

test "nobody faces themselves or starts with two things" (figure: Figure) {
  expect not figure.aims().has(figure)
  expect Prop.all.count(prop => prop.home == figure) <= 1
}
