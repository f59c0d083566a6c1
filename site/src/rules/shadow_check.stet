// The verdict on one shadow that the owner has measured: whether it agrees with her answers.
import json { Json }
import ./courtyard { Courtyard, Wall }
import ./floor { Distance }
import ./shadows {
  any_edge_on_floor, casts_an_edge, expected_reach, shadow_reach, shortest_check, tape_error,
}
import ./sky { Ray, sun_at }

// At this moment, the wall's shadow reached this far straight out from its foot.
pub data Reading is Json { at: Moment, wall: Wall, reach: Distance }

// The sun's ray at that moment, if her answers are right.
pub fn Reading.ray(self, yard: Courtyard) -> Ray { sun_at(yard.location, @at).ray(yard.bearing) }

// Whether she saw the shadow end on the floor, as far as a tape measure can tell.
pub fn Reading.has_edge(self, yard: Courtyard) -> Bool {
  0 < @reach < yard.span_from(@wall) - tape_error
}

// A reading of 0 isn't a short shadow, but no shadow at all.
pub fn Reading.is_too_short(self) -> Bool { 0 < @reach < shortest_check }

// A shadow's edge is soft, and more so the longer it is.
fn Reading.is_close_to(self, reach: Int) -> Bool {
  (reach - @reach).abs() <= tape_error + @reach / 20
}

// A reading is `unrevealing` if it fits the answers, but has no edge on the floor and so would fit
// many others too. One that's `too_short` fits them as well.
pub type Verdict = agrees | too_short | unrevealing | disagrees(expected: Int) | sun_was_down

pub fn judge(yard: Courtyard, reading: Reading) -> Verdict {
  spec sunlight = sun_at(yard.location, reading.at).ray(yard.bearing)
  claim (result == :sun_was_down) == (sunlight.up <= 0)
  claim if sunlight.up > 0 {
    across = if reading.wall is :far | :near { yard.depth } else { yard.width }
    edge = shadow_reach(yard, reading.wall, sunlight)
    is_on_floor = casts_an_edge(yard, reading.wall, sunlight)
    predicted = if edge == 0 or is_on_floor { edge } else { across }
    calculated = if reading.reach < across - 10 {
      edge
    } else if any wall: Wall { casts_an_edge(yard, wall, sunlight) } {
      predicted
    } else {
      across
    }

    is_close = 20 * ((calculated - reading.reach).abs() - 10) <= reading.reach
    are_edges = is_on_floor and 0 < reading.reach < across - 10
    is_short = 0 < reading.reach < 50
    match result {
      :agrees => is_close and are_edges and not is_short
      :too_short => is_close and is_short
      :unrevealing => is_close and not are_edges and not is_short
      :disagrees(figure) => not is_close and figure == predicted
      :sun_was_down => false
    }
  }

  ray = reading.ray(yard)
  expected = expected_reach(yard, reading.wall, ray) else return :sun_was_down
  span = yard.span_from(reading.wall)

  // If no wall casts an edge, the whole floor is in shade, and she can't tell whose shade it is.
  fitting_reach = if reading.reach < span - tape_error {
    shadow_reach(yard, reading.wall, ray)
  } else if any_edge_on_floor(yard, ray) {
    expected
  } else {
    span
  }

  if not reading.is_close_to(fitting_reach) { return :disagrees(expected) }
  if reading.is_too_short() { return :too_short }
  if reading.has_edge(yard) and 0 < expected < span { :agrees } else { :unrevealing }
}

// Shade that covers the floor could come from any higher wall, and no shade from half of all
// bearings. So a check takes an edge that she saw, and that has to match the whole shadow's length.
// It has to be half a meter out too, or the tape's error would hide a wall of quite another height.
pub proof fn only_an_edge_that_she_saw_is_a_check(yard: Courtyard, reading: Reading) {
  spec ray = sun_at(yard.location, reading.at).ray(yard.bearing)
  spec span = if reading.wall is :far | :near { yard.depth } else { yard.width }
  spec saw_an_edge = 0 < reading.reach < span - 10
  claim if judge(yard, reading) == :agrees { saw_an_edge and reading.reach >= 50 }
  claim if saw_an_edge and ray.up > 0 {
    miss = (shadow_reach(yard, reading.wall, ray) - reading.reach).abs()
    contradicts(reading, yard) == (20 * (miss - 10) > reading.reach)
  }
}

pub fn contradicts(reading: Reading, yard: Courtyard) -> Bool {
  claim result == not (judge(yard, reading) is :agrees | :too_short | :unrevealing)

  judge(yard, reading) is :disagrees(_) | :sun_was_down
}
