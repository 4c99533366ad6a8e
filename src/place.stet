// The floor plan: nine places in three rows. It's for walking about, and has no effect on the
// evening.
import ./cast { Figure }

pub table Place | title: Str         | row: Int | column: Int {
  alcove        | "the alcove"       | 0        | 0
  bandstand     | "the bandstand"    | 0        | 1
  table_four    | "table four"       | 0        | 2
  table_six     | "table six"        | 1        | 0
  table_nine    | "table nine"       | 1        | 1
  table_two     | "table two"        | 1        | 2
  kitchen_door  | "the kitchen door" | 2        | 0
  aisle         | "the aisle"        | 2        | 1
  bar           | "the bar"          | 2        | 2
}

pub table Direction | rows: Int | columns: Int {
  north             | -1        | 0
  east              | 0         | 1
  south             | 1         | 0
  west              | 0         | -1
}

pub fn Place.neighbor(self, direction: Direction) -> Place? {
  Place.all.first_where(
    place => place.row == @row + direction.rows and place.column == @column + direction.columns
  )
}

pub table place_of(figure: Figure) -> Place {
  :tank or :trolley       => :alcove
  :violinist or :gong     => :bandstand
  :critic                 => :table_four
  :colonel                => :table_six
  :edwin or :beatrice     => :table_nine
  :aunt or :dog           => :table_two
  :chef                   => :kitchen_door
  :midair or :head_waiter => :aisle
  :bottle                 => :bar
}

pub fn Place.figures(self) -> List<Figure> { Figure.all.filter(figure => place_of(figure) == self) }

expect Place.aisle.neighbor(:north) == :table_nine and Place.aisle.neighbor(:south) is none
expect Place.all.all(place => not place.figures().is_empty())
