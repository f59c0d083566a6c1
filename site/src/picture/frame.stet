// Fits a courtyard into the square picture. It's seen from above, as from a roof terrace, so the
// floor is true to scale and each wall leans outward to show its inner face.
import ../rules/courtyard { Courtyard, Wall }
import ../rules/floor { Point }

pub const size = 1000.0

// The rest of the picture is left for the labels, the compass and the sun.
const room = 850.0

// A position in the picture's own units.
pub data Dot { x: F64, y: F64 }

pub data Frame {
  yard: Courtyard,
  // The floor's far left corner, and the picture's units for each centimeter of floor.
  origin: Dot,
  scale: F64,
  // How much a wall's height is foreshortened.
  lean: F64,
}

pub fn Frame.new(yard: Courtyard) -> Frame {
  // High walls round a small floor lean less, or they would take up the whole picture.
  tallest = Wall.all.map(wall => yard.height(wall)).max() else panic("there are four walls")
  lean = min(0.33, 0.23 * F64(max(yard.width, yard.depth)) / F64(tallest))
  margins = Wall.all.map(wall => F64(yard.height(wall)) * lean)
  [far, right, near, left] = margins else panic("there are four walls")

  // The top of a wall overhangs both of its ends by as much as it leans.
  (before_x, after_x) = (max(left, max(far, near)), max(right, max(far, near)))
  (before_y, after_y) = (max(far, max(left, right)), max(near, max(left, right)))
  (wide, tall) = (before_x + F64(yard.width) + after_x, before_y + F64(yard.depth) + after_y)
  scale = room / max(wide, tall)
  origin = Dot {
    x: (size - wide * scale) / 2.0 + before_x * scale,
    y: (size - tall * scale) / 2.0 + before_y * scale,
  }

  Frame { yard, origin, scale, lean }
}

pub fn Frame.on_floor(self, x: F64, y: F64) -> Dot {
  Dot { x: @origin.x + x * @scale, y: @origin.y + y * @scale }
}

// `along` is measured as a door's offset is, and `up` from the floor. `beyond` moves the dot
// further out, in the picture's units.
pub fn Frame.on_wall(self, wall: Wall, along: F64, up: F64, beyond: F64 = 0.0) -> Dot {
  out = up * @lean + beyond / @scale
  spread = along + out * (2.0 * along / F64(@yard.length(wall)) - 1.0)
  match wall {
    :far => @on_floor(spread, -out)
    :near => @on_floor(spread, F64(@yard.depth) + out)
    :left => @on_floor(-out, spread)
    :right => @on_floor(F64(@yard.width) + out, spread)
  }
}

// The point on the floor that's nearest to a dot, rounded to 10 cm and kept off the walls.
pub fn Frame.point_at(self, dot: Dot, margin: Int) -> Point {
  x = ((dot.x - @origin.x) / @scale / 10.0).round().to_int_clamped(-1000, 1000)
  y = ((dot.y - @origin.y) / @scale / 10.0).round().to_int_clamped(-1000, 1000)
  @yard.point_inside(10 * x, 10 * y, margin)
}

pub fn Dot.text(self) -> Text { "{@x.to_fixed(1)},{@y.to_fixed(1)}" }

// The value for a polygon's `points`.
pub fn outline(dots: [Dot]) -> Text { dots.map(dot => dot.text()).join(" ") }

test "every wall's top stays inside the picture" (yard: Courtyard, wall: Wall) {
  for along in [0.0, F64(yard.length(wall))] {
    top = Frame(yard).on_wall(wall, along, F64(yard.height(wall)))
    expect 74.0 < top.x < 926.0 and 74.0 < top.y < 926.0
  }
}

test "pointing at a spot's dot finds that spot" (yard: Courtyard) {
  frame = Frame(yard)
  expect frame.point_at(frame.on_floor(70.0, 130.0), 10) == Point { x: 70, y: 130 }
}
