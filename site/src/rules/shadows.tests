import ./courtyard { example }
import ./samples { on_9_january }
import ./sky { sun_at }

test "she's sent to the wall whose shadow is easiest to measure" {
  yard = example()
  expect easiest_wall(yard, sun_at(yard.location, on_9_january("12:30")).ray(yard.bearing)) == :near
  expect easiest_wall(yard, sun_at(yard.location, on_9_january("08:00")).ray(yard.bearing)) is none
  expect easiest_wall(yard, sun_at(yard.location, on_9_january("23:00")).ray(yard.bearing)) is none
}
