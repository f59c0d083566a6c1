// Shapes on the courtyard's floor. Every length is a whole number of centimeters, so that no rule
// depends on rounding.
import json { Json }
import ./proof/floor_spec { Speck }

pub const longest_side = 2000

pub type Distance = Int where 0 <= it <= longest_side

// How far something is above the floor.
pub type Elevation = Int where 0 <= it <= 1500

// `x` is measured from the left wall, and `y` from the far wall.
pub data Point is Json { x: Distance, y: Distance }
pub data Circle { center: Point, radius: Distance }

pub data Rectangle { left: Distance, top: Distance, right: Distance, bottom: Distance }
  where left <= right and top <= bottom

pub fn Point.squared_distance(self, other: Point) -> Int {
  across = Int(@x) - other.x
  along = Int(@y) - other.y
  across * across + along * along
}

pub fn Point.distance(self, other: Point) -> Int {
  F64(@squared_distance(other)).sqrt().round().to_int_clamped(0, 2 * longest_side)
}

pub fn Rectangle.has(self, point: Point) -> Bool {
  @left <= point.x <= @right and @top <= point.y <= @bottom
}

// The rim doesn't count, so a circle may just touch something and still be clear of it.
pub fn Circle.covers(self, point: Point) -> Bool {
  @center.squared_distance(point) < @radius * @radius
}

pub fn Circle.overlaps(self, other: Circle) -> Bool {
  claim if @radius > 0 and other.radius > 0 { result == floor_spec.share_floor(self, other) }

  proof {
    if @radius > 0 and other.radius > 0 {
      floor_spec.circles_meet_if_their_widths_span_the_gap(
        @center,
        2 * @radius,
        other.center,
        2 * other.radius,
      )
    }
  }

  reach = Int(@radius) + other.radius
  @center.squared_distance(other.center) < reach * reach
}

pub fn Circle.reaches_into(self, area: Rectangle) -> Bool {
  claim result == any point: Point { area.has(point) and @covers(point) }
  claim result == any speck: Speck { speck.is_in(area) and speck.is_under(self) }

  nearest = Point {
    x: @center.x.clamp(area.left, area.right),
    y: @center.y.clamp(area.top, area.bottom),
  }

  proof floor_spec.the_nearest_point_decides(self, area, nearest)
  @covers(nearest)
}

test "a circle reaches a rectangle's corner only if it covers that corner" {
  area = Rectangle { left: 0, top: 0, right: 100, bottom: 100 }
  center = Point { x: 130, y: 140 }
  expect not Circle { center, radius: 50 }.reaches_into(area)
  expect Circle { center, radius: 51 }.reaches_into(area)
}

test "circles that only touch don't overlap" {
  first = Circle { center: Point { x: 0, y: 0 }, radius: 20 }
  expect not first.overlaps(Circle { center: Point { x: 30, y: 40 }, radius: 30 })
  expect first.overlaps(Circle { center: Point { x: 30, y: 40 }, radius: 31 })
}
