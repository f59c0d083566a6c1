// The shapes on the floor that the claims in floor.stet and promises.stet are worded in, and the
// lemmas about them. None of it runs.
import ../floor { Circle, Point, Rectangle }

// A place that needn't be on a whole centimeter, so that a claim misses no sliver between two
// Points. It's `x / parts` from the left wall, and `y / parts` from the far wall.
pub spec data Speck { x: Int, y: Int, parts: Int }

// Whether a speck is less than `radius` from (x, y).
pub spec fn Speck.is_within(self, radius: Int, x: Int, y: Int) -> Bool {
  @parts > 0 and is_shorter(@x - x * @parts, @y - y * @parts, radius * @parts)
}

// Whether it's less than half of `width` from (x, y), even if that isn't a whole number.
pub spec fn Speck.is_within_half(self, width: Int, x: Int, y: Int) -> Bool {
  @parts > 0 and is_shorter(2 * (@x - x * @parts), 2 * (@y - y * @parts), width * @parts)
}

pub spec fn Speck.is_under(self, circle: Circle) -> Bool {
  @is_within(circle.radius, circle.center.x, circle.center.y)
}

pub spec fn Speck.is_in(self, area: Rectangle) -> Bool {
  area.left * @parts <= @x <= area.right * @parts
    and area.top * @parts <= @y <= area.bottom * @parts
}

spec fn is_shorter(across: Int, along: Int, length: Int) -> Bool {
  across * across + along * along < length * length
}

pub spec fn share_floor(first: Circle, second: Circle) -> Bool {
  any speck: Speck { speck.is_under(first) and speck.is_under(second) }
}

// These circles are known by their widths, since a crown's may be odd.
pub proof fn circles_meet_if_their_widths_span_the_gap(
  first: Point,
  first_width: Int,
  second: Point,
  second_width: Int,
) {
  require first_width > 0 and second_width > 0

  spec (across, along) = (2 * (first.x - second.x), 2 * (first.y - second.y))
  spec reach = first_width + second_width
  claim is_shorter(across, along, reach) == any speck: Speck {
    speck.is_within_half(first_width, first.x, first.y)
      and speck.is_within_half(second_width, second.x, second.y)
  }

  // The way from one center to the other is no longer than a detour through a speck under both.
  prove every speck: Speck {
    if speck.is_within_half(first_width, first.x, first.y)
        and speck.is_within_half(second_width, second.x, second.y) {
      is_shorter(across, along, reach)
    }
  } by {
    triangle_inequality(
      2 * (first.x * speck.parts - speck.x),
      2 * (first.y * speck.parts - speck.y),
      first_width * speck.parts,
      2 * (speck.x - second.x * speck.parts),
      2 * (speck.y - second.y * speck.parts),
      second_width * speck.parts,
    )
  }

  // This speck divides the line between the centers in the ratio of the widths.
  spec between = Speck {
    x: first.x * second_width + second.x * first_width,
    y: first.y * second_width + second.y * first_width,
    parts: reach,
  }

  if is_shorter(across, along, reach) {
    prove between.is_within_half(first_width, first.x, first.y)
      and between.is_within_half(second_width, second.x, second.y)
  }
}

pub proof fn the_nearest_point_decides(circle: Circle, area: Rectangle, nearest: Point) {
  require nearest.x == circle.center.x.clamp(area.left, area.right)
  require nearest.y == circle.center.y.clamp(area.top, area.bottom)

  spec (across, along) = (nearest.x - circle.center.x, nearest.y - circle.center.y)
  claim is_shorter(across, along, circle.radius)
    == any speck: Speck { speck.is_in(area) and speck.is_under(circle) }

  prove every speck: Speck {
    if speck.is_in(area) and speck.is_under(circle) { is_shorter(across, along, circle.radius) }
  } by {
    clamping_is_closest(circle.center.x, area.left, area.right, speck.x, speck.parts)
    clamping_is_closest(circle.center.y, area.top, area.bottom, speck.y, speck.parts)
    scaling_keeps_length(across, along, circle.radius, speck.parts)
  }

  spec closest = Speck { x: nearest.x, y: nearest.y, parts: 1 }
  prove closest.is_in(area) and closest.is_under(circle) == is_shorter(across, along, circle.radius)
}

proof fn clamping_is_closest(center: Int, low: Int, high: Int, other: Int, parts: Int) {
  require parts > 0 and low <= high and low * parts <= other <= high * parts

  spec least = (max(low, min(center, high)) - center) * parts
  spec offset = other - center * parts
  claim least * least <= offset * offset

  prove 0 <= least <= offset or offset <= least <= 0
}

proof fn scaling_keeps_length(across: Int, along: Int, length: Int, factor: Int) {
  require factor > 0
  claim is_shorter(across * factor, along * factor, length * factor)
    == is_shorter(across, along, length)
}

proof fn triangle_inequality(x1: Int, y1: Int, length1: Int, x2: Int, y2: Int, length2: Int) {
  require length1 >= 0 and length2 >= 0
  require is_shorter(x1, y1, length1) and is_shorter(x2, y2, length2)
  claim is_shorter(x1 + x2, y1 + y2, length1 + length2)

  spec (dot, cross, both) = (x1 * x2 + y1 * y2, x1 * y2 - y1 * x2, length1 * length2)
  product_grows(x1 * x1 + y1 * y1, x2 * x2 + y2 * y2, length1 * length1, length2 * length2)

  // Lagrange's identity shows that the dot product is no more than the product of the lengths.
  prove dot * dot + cross * cross == (x1 * x1 + y1 * y1) * (x2 * x2 + y2 * y2)
  prove cross * cross >= 0
  smaller_square(dot, both)
}

proof fn smaller_square(a: Int, b: Int) {
  require b >= 0 and a * a <= b * b
  claim a <= b
}
