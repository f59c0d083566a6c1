// The answers that she gives as figures, by typing or by sliding.
import ./answers
import ./rules/courtyard { Wall }

// A door, a tree or a seat is known by its position in its list.
pub type Figure =
  | latitude
  | longitude
  | bearing
  | width
  | depth
  | wall_height(Wall)
  | door_start(Size)
  | door_width(Size)
  | tree_x(Size)
  | tree_y(Size)
  | tree_height(Size)
  | tree_spread(Size)
  | seat_x(Size)
  | seat_y(Size)
  | liters

// The amount that stands, where it has slid to. There's none for a row that has been removed.
pub fn amount_of(figure: Figure) -> Int? {
  yard = answers.yard
  match figure {
    :latitude => yard.location.latitude
    :longitude => yard.location.longitude
    :bearing => yard.bearing
    :width => yard.width
    :depth => yard.depth
    :wall_height(wall) => yard.height(wall)
    :door_start(index) => yard.door_start(try yard.doors.get(index))
    :door_width(index) => (try yard.doors.get(index)).width
    :tree_x(index) => yard.standing(try yard.trees.get(index)).trunk.x
    :tree_y(index) => yard.standing(try yard.trees.get(index)).trunk.y
    :tree_height(index) => (try yard.trees.get(index)).height
    :tree_spread(index) => (try yard.trees.get(index)).spread
    :seat_x(index) => yard.seat_area(try yard.seats.get(index)).center.x
    :seat_y(index) => yard.seat_area(try yard.seats.get(index)).center.y
    :liters => answers.wishes.liters
  }
}
