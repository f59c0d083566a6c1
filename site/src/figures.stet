// The answers that she types as figures, and the notice that she gets when one is refused. A notice
// outlasts its box, since leaving a box is often leaving the step too.
import widgets/toasts
import ./answers
import ./rules/courtyard { Wall }

// A door, a tree or a seat is known by its position in its list.
pub type Figure =
  | latitude
  | longitude
  | bearing
  | width
  | depth
  | wall_height(Wall)
  | door_start(Size)
  | door_width(Size)
  | tree_x(Size)
  | tree_y(Size)
  | tree_height(Size)
  | tree_spread(Size)
  | seat_x(Size)
  | seat_y(Size)
  | liters
  | new_shadow

// The amount that stands, where it has slid to. There's none for a row that has been removed, or
// for a shadow that she has yet to give.
pub fn amount_of(figure: Figure) -> Int? {
  yard = answers.yard
  match figure {
    :latitude => yard.location.latitude
    :longitude => yard.location.longitude
    :bearing => yard.bearing
    :width => yard.width
    :depth => yard.depth
    :wall_height(wall) => yard.height(wall)
    :door_start(index) => yard.door_start(try yard.doors.get(index))
    :door_width(index) => (try yard.doors.get(index)).width
    :tree_x(index) => yard.standing(try yard.trees.get(index)).trunk.x
    :tree_y(index) => yard.standing(try yard.trees.get(index)).trunk.y
    :tree_height(index) => (try yard.trees.get(index)).height
    :tree_spread(index) => (try yard.trees.get(index)).spread
    :seat_x(index) => yard.seat_area(try yard.seats.get(index)).center.x
    :seat_y(index) => yard.seat_area(try yard.seats.get(index)).center.y
    :liters => answers.wishes.liters
    :new_shadow => none
  }
}

// What stood when each figure was last refused.
var refused = Map<Figure, Int?>()

pub action refuse(figure: Figure, reason: Text) {
  restart if running for figure

  @refused[figure] = amount_of(figure)

  // Only a toast with a button can be taken down again, which is done by stopping its caller.
  _ = await toasts.show_with_button("That wasn't taken. {reason}", "OK", kind: :error, duration: 0s)
}

pub fn withdraw_notice(figure: Figure) { refuse.stop_for(figure) }

// Call this once a row has gone. The later ones have moved up, but their figures haven't changed.
pub fn keep_notices() {
  @refused = Map.of(@refused.keys(), figure => (figure, amount_of(figure)))
}

// A correction, an Undo or another tab can change an answer while its box is out of sight.
task withdraw_stale_notices {
  restart on answers.yard, answers.wishes

  for figure, amount in @refused {
    if amount_of(figure) != amount { withdraw_notice(figure) }
  }
}
