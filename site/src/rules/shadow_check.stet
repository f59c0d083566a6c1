// Checks the owner's answers against shadows that she has measured, and suggests what's wrong.
import json { Json }
import ./courtyard { Bearing, Courtyard, Height, Wall, highest_wall, lowest_wall }
import ./floor { Distance, Point }
import ./light { approach, clears_walls, wall_ahead }
import ./sky { Ray, sun_at }

// At this moment, the wall's shadow reached this far straight out from its foot.
pub data Reading is Json { at: Moment, wall: Wall, reach: Distance }

// A length that she measures may be this many centimeters out.
const tape_error = 10

// A shadow that's shorter than this would fit walls of very different heights.
pub const shortest_check = 50

// A bearing is checked to within this many degrees.
pub const bearing_margin = 10

// Whether she saw the shadow end on the floor, as far as a tape measure can tell.
pub fn Reading.has_edge(self, yard: Courtyard) -> Bool {
  0 < @reach < yard.span_from(@wall) - tape_error
}

// A reading of 0 isn't a short shadow, but no shadow at all.
pub fn Reading.is_too_short(self) -> Bool { 0 < @reach < shortest_check }

// A shadow's edge is soft, and more so the longer it is.
fn Reading.is_close_to(self, reach: Int) -> Bool {
  (reach - @reach).abs() <= tape_error + @reach / 20
}

// How far out a wall's shadow would reach on a floor that had no end. It's 0 for a sunlit wall.
pub fn shadow_reach(yard: Courtyard, wall: Wall, ray: Ray) -> Int {
  require ray.up > 0

  // It's the first whole centimeter from which the ray gets over the wall.
  spec needed = yard.height(wall) * approach(ray, wall)
  claim result >= 0 and result * ray.up >= needed
  claim result == 0 or (result - 1) * ray.up < needed

  (yard.height(wall) * max(0, approach(ray, wall))).ceil_div(ray.up)
}

// The shadow that she's asked to measure is the one that the hours of sun are counted from.
pub proof fn the_shadow_is_the_unlit_floor(yard: Courtyard, spot: Point, ray: Ray) {
  require ray.up > 0 and spot.x <= yard.width and spot.y <= yard.depth

  spec wall = wall_ahead(yard, spot, ray)
  claim clears_walls(yard, spot, ray) == (yard.gap_to(wall, spot) >= shadow_reach(yard, wall, ray))
}

// The wall whose shadow is best to measure, if any could be a check. A long edge is easy to find,
// and one that's far out says the most about the wall's height.
pub fn easiest_wall(yard: Courtyard, ray: Ray) -> Wall? {
  claim (result is none)
    == (ray.up <= 0 or every wall: Wall {
      not casts_an_edge(yard, wall, ray) or shadow_reach(yard, wall, ray) < 50
    })

  // She's never sent to a shadow that would be too short to count.
  claim if result is some(chosen) { ray.up > 0 and shadow_reach(yard, chosen, ray) >= 50 }

  // She's never sent to a sliver of shade, or a scrap of an edge, when there's a better one.
  claim if result is some(chosen) {
    ray.up > 0 and casts_an_edge(yard, chosen, ray) and every size: Int {
      if any wall: Wall { has_edge_of(size, yard, wall, ray) } {
        has_edge_of(size, yard, chosen, ray)
      }
    }
  }

  if ray.up <= 0 { return none }
  Wall.all
    .filter(
      wall => casts_an_edge(yard, wall, ray) and shadow_reach(yard, wall, ray) >= shortest_check
    )
    .max_by(wall => min(shadow_reach(yard, wall, ray), edge_length(yard, wall, ray)))
}

// Whether a wall's shadow counts, and has an edge that's at least this long and this far out.
spec fn has_edge_of(size: Int, yard: Courtyard, wall: Wall, ray: Ray) -> Bool {
  ray.up > 0
    and casts_an_edge(yard, wall, ray)
    and shadow_reach(yard, wall, ray) >= max(size, 50)
    and edge_length(yard, wall, ray) >= size
}

pub fn any_edge_on_floor(yard: Courtyard, ray: Ray) -> Bool {
  ray.up > 0 and Wall.all.any(wall => casts_an_edge(yard, wall, ray))
}

// A shadow's edge can miss the floor by passing the opposite wall, or by sliding past a side wall.
fn casts_an_edge(yard: Courtyard, wall: Wall, ray: Ray) -> Bool {
  require ray.up > 0

  claim {
    (length, span, sideways) = match wall {
      :far | :near => (yard.width, yard.depth, ray.across)
      :left | :right => (yard.depth, yard.width, ray.along)
    }

    result
      == (0 < shadow_reach(yard, wall, ray) < span
        and yard.height(wall) * sideways.abs() < (length - 10) * ray.up)
  }

  0 < shadow_reach(yard, wall, ray) < yard.span_from(wall)
    and edge_length(yard, wall, ray) > tape_error
}

// A slanting sun slides the edge along its wall, and this much is left between the side walls.
fn edge_length(yard: Courtyard, wall: Wall, ray: Ray) -> Int {
  require ray.up > 0

  sideways = if wall is :far | :near { ray.across } else { ray.along }
  yard.length(wall) - yard.height(wall) * Int(sideways).abs() / ray.up
}

// What she should have measured if her answers are right. A shadow that has no edge on the floor
// counts as reaching right across it. It's none if the sun was down.
pub fn expected_reach(yard: Courtyard, wall: Wall, at: Moment) -> Int? {
  ray = sun_at(yard.location, at).ray(yard.bearing)
  if ray.up <= 0 { return none }
  reach = shadow_reach(yard, wall, ray)
  if reach == 0 or casts_an_edge(yard, wall, ray) { reach } else { yard.span_from(wall) }
}

// A reading is `unrevealing` if it fits the answers, but has no edge on the floor and so would fit
// many others too. One that's `too_short` fits them as well.
pub type Verdict = agrees | too_short | unrevealing | disagrees(expected: Int) | sun_was_down

pub fn judge(yard: Courtyard, reading: Reading) -> Verdict {
  spec sunlight = sun_at(yard.location, reading.at).ray(yard.bearing)
  claim (result == :sun_was_down) == (sunlight.up <= 0)
  claim if sunlight.up > 0 {
    across = if reading.wall is :far | :near { yard.depth } else { yard.width }
    edge = shadow_reach(yard, reading.wall, sunlight)
    is_on_floor = casts_an_edge(yard, reading.wall, sunlight)
    predicted = if edge == 0 or is_on_floor { edge } else { across }
    calculated = if reading.reach < across - 10 {
      edge
    } else if any wall: Wall { casts_an_edge(yard, wall, sunlight) } {
      predicted
    } else {
      across
    }

    is_close = 20 * ((calculated - reading.reach).abs() - 10) <= reading.reach
    are_edges = is_on_floor and 0 < reading.reach < across - 10
    is_short = 0 < reading.reach < 50
    match result {
      :agrees => is_close and are_edges and not is_short
      :too_short => is_close and is_short
      :unrevealing => is_close and not are_edges and not is_short
      :disagrees(figure) => not is_close and figure == predicted
      :sun_was_down => false
    }
  }

  expected = expected_reach(yard, reading.wall, reading.at) else return :sun_was_down
  ray = sun_at(yard.location, reading.at).ray(yard.bearing)
  span = yard.span_from(reading.wall)

  // If no wall casts an edge, the whole floor is in shade, and she can't tell whose shade it is.
  fitting_reach = if reading.reach < span - tape_error {
    shadow_reach(yard, reading.wall, ray)
  } else if any_edge_on_floor(yard, ray) {
    expected
  } else {
    span
  }

  if not reading.is_close_to(fitting_reach) { return :disagrees(expected) }
  if reading.is_too_short() { return :too_short }
  if reading.has_edge(yard) and 0 < expected < span { :agrees } else { :unrevealing }
}

// Shade that covers the floor could come from any higher wall, and no shade from half of all
// bearings. So a check takes an edge that she saw, and that has to match the whole shadow's length.
// It has to be half a meter out too, or the tape's error would hide a wall of quite another height.
pub proof fn only_an_edge_that_she_saw_is_a_check(yard: Courtyard, reading: Reading) {
  spec ray = sun_at(yard.location, reading.at).ray(yard.bearing)
  spec span = if reading.wall is :far | :near { yard.depth } else { yard.width }
  spec saw_an_edge = 0 < reading.reach < span - 10
  claim if judge(yard, reading) == :agrees { saw_an_edge and reading.reach >= 50 }
  claim if saw_an_edge and ray.up > 0 {
    miss = (shadow_reach(yard, reading.wall, ray) - reading.reach).abs()
    contradicts(reading, yard) == (20 * (miss - 10) > reading.reach)
  }
}

pub fn contradicts(reading: Reading, yard: Courtyard) -> Bool {
  claim result == not (judge(yard, reading) is :agrees | :too_short | :unrevealing)

  judge(yard, reading) is :disagrees(_) | :sun_was_down
}

// What the shadows say together, which is what the plan tells her.
pub type Support =
  | contradicted
  | checked(shadows: Int, walls: List<Wall>, is_bearing_settled: Bool)
  | unchecked

pub fn support_for(yard: Courtyard, readings: [Reading]) -> Support {
  // No number of shadows that agree can hide one that doesn't.
  claim (result == :contradicted)
    == any reading in readings { judge(yard, reading) is :disagrees(_) | :sun_was_down }
  claim if result is :checked(shadows, _, _) {
    shadows > 0 and shadows == readings.count(reading => judge(yard, reading) == :agrees)
  }

  // A wall is called checked just when a shadow of its own, at least half a meter long, agrees.
  claim if result is :checked(_, walls, _) {
    every wall: Wall {
      walls.has(wall) == any reading in readings {
        reading.wall == wall and reading.reach >= 50 and judge(yard, reading) == :agrees
      }
    }
  }

  // The bearing is settled just when every turn of over 10 degrees goes against a shadow.
  claim if result is :checked(_, _, is_settled) {
    is_settled == every bearing: Bearing {
      if 10 < (bearing - yard.bearing).abs() < 350 {
        any reading in readings { contradicts(reading, Courtyard { ..yard, bearing }) }
      }
    }
  }

  claim if result == :unchecked {
    every reading in readings { judge(yard, reading) is :too_short | :unrevealing }
  }

  if readings.any(reading => contradicts(reading, yard)) { return :contradicted }
  agreeing = readings.filter(reading => judge(yard, reading) == :agrees)
  if agreeing.is_empty() { return :unchecked }
  walls = Wall.all.filter(wall => agreeing.any(reading => reading.wall == wall))
  :checked(agreeing.size, walls, is_bearing_settled(yard, readings))
}

// The bearings that fit a shadow can lie far apart, so this tries them all. Even a shadow that
// confirms nothing can rule some out.
fn is_bearing_settled(yard: Courtyard, readings: [Reading]) -> Bool {
  claim result == every bearing: Bearing {
    degrees_between(yard.bearing, bearing) <= bearing_margin
      or is_ruled_out(bearing, yard, readings)
  }

  for bearing in 0..360 {
    is_near = degrees_between(yard.bearing, bearing) <= bearing_margin
    if not is_near and not is_ruled_out(bearing, yard, readings) { return false }
  }

  true
}

fn is_ruled_out(bearing: Bearing, yard: Courtyard, readings: [Reading]) -> Bool {
  claim result == any reading in readings { contradicts(reading, Courtyard { ..yard, bearing }) }

  turned = Courtyard { ..yard, bearing }
  readings.any(reading => contradicts(reading, turned))
}

// If her other answers are right, her shadows fit the real bearing. So one that's called checked is
// no more than 10 degrees from that.
pub proof fn a_checked_bearing_is_near_the_real_one(
  real: Courtyard,
  given: Bearing,
  readings: [Reading],
) {
  require every reading in readings { not contradicts(reading, real) }
  claim if support_for(Courtyard { ..real, bearing: given }, readings) is :checked(_, _, true) {
    (given - real.bearing).floor_mod(360) is 0..=10 | 350..=359
  }
}

pub type Fix = height(Wall, Height) | bearing(Bearing)

pub fn Fix.applied_to(self, yard: Courtyard) -> Courtyard {
  // A correction changes the one answer that it names.
  claim identical(result, Courtyard { ..yard, heights: result.heights, bearing: result.bearing })
  claim result.bearing == if self is :bearing(bearing) { bearing } else { yard.bearing }
  claim every other: Wall {
    result.height(other)
      == if self is :height(wall, height) and wall == other { height } else { yard.height(other) }
  }

  match self {
    :height(wall, height) => yard.with_height(wall, height)
    :bearing(bearing) => Courtyard { ..copy yard, bearing }
  }
}

// Each of these changes would explain `reading` by itself.
pub fn fixes(yard: Courtyard, reading: Reading, readings: [Reading]) -> List<Fix> {
  claim if reading.reach < 50 { result.is_empty() }
  claim every fix in result {
    fixed = fix.applied_to(yard)
    judge(fixed, reading) == :agrees and every other in readings {
      if contradicts(other, fixed) { contradicts(other, yard) }
    }
  }

  // If any height of that wall would do, she's offered one, and the same goes for a bearing.
  claim every height: Height {
    if explains(yard.with_height(reading.wall, height), yard, reading, readings) {
      any fix in result { fix is :height(wall, _) and wall == reading.wall }
    }
  }

  claim every bearing: Bearing {
    if explains(Courtyard { ..yard, bearing }, yard, reading, readings) {
      any fix in result { fix is :bearing(_) }
    }
  }

  var found = List<Fix>()
  if height_for(yard, reading, readings) is some(height) {
    found.push(:height(reading.wall, height))
  }

  if bearing_for(yard, reading, readings) is some(bearing) { found.push(:bearing(bearing)) }
  found
}

fn explains(fixed: Courtyard, yard: Courtyard, reading: Reading, readings: [Reading]) -> Bool {
  claim result
    == (judge(fixed, reading) == :agrees and every other in readings {
      if contradicts(other, fixed) { contradicts(other, yard) }
    })

  judge(fixed, reading) == :agrees
    and readings.all(other => contradicts(other, yard) or not contradicts(other, fixed))
}

// The best fit may be out of range, or ruled out by another shadow, so this tries every height. It
// prefers a multiple of 5 cm, and then the one that's closest to the best fit.
fn height_for(yard: Courtyard, reading: Reading, readings: [Reading]) -> Height? {
  claim if result is some(height) {
    explains(yard.with_height(reading.wall, height), yard, reading, readings)
  } else {
    every height: Height {
      not explains(yard.with_height(reading.wall, height), yard, reading, readings)
    }
  }

  ray = sun_at(yard.location, reading.at).ray(yard.bearing)
  closing = approach(ray, reading.wall)
  if closing <= 0 { return none }

  var candidates = List<Height>()
  for height in lowest_wall..=highest_wall {
    invariant if candidates.is_empty() {
      every tried in lowest_wall..height {
        not explains(yard.with_height(reading.wall, tried), yard, reading, readings)
      }
    }

    if explains(yard.with_height(reading.wall, height), yard, reading, readings) {
      candidates.push(height)
    }
  }

  best_fit = Int(reading.reach) * ray.up / closing
  candidates.min_by(height => (height % 5 != 0, (height - best_fit).abs()))
}

// One shadow usually fits two bearings, so this prefers the one that fits the most readings, and
// then the one that's closer to her answer.
fn bearing_for(yard: Courtyard, reading: Reading, readings: [Reading]) -> Bearing? {
  claim if result is some(bearing) {
    explains(Courtyard { ..yard, bearing }, yard, reading, readings)
  } else {
    every bearing: Bearing {
      not explains(Courtyard { ..yard, bearing }, yard, reading, readings)
    }
  }

  var candidates = List<Courtyard>()
  for bearing in 0..360 {
    invariant if candidates.is_empty() {
      every tried in 0..bearing {
        not explains(Courtyard { ..yard, bearing: tried }, yard, reading, readings)
      }
    }

    turned = Courtyard { ..yard, bearing }
    if explains(turned, yard, reading, readings) { candidates.push(turned) }
  }

  best = try candidates.min_by(turned => {
    miss = ((expected_reach(turned, reading.wall, reading.at) else 0) - reading.reach).abs()
    (
      readings.count(other => contradicts(other, turned)),
      miss + degrees_between(yard.bearing, turned.bearing),
    )
  })

  best.bearing
}

fn degrees_between(first: Bearing, second: Bearing) -> Int {
  apart = (Int(first) - second).abs()
  min(apart, 360 - apart)
}
