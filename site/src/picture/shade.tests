import ../rules/courtyard { Bearing, example }
import ../rules/light { clears_walls }
import ../rules/sky { Sun }

type Altitude = Int where -5 <= it <= 90

// A point is inside a convex polygon if it's on the same side of every edge.
fn is_inside(polygon: [Dot], x: F64, y: F64) -> Bool {
  sides = List.filled_by(polygon.size, i => {
    (from, to) = (polygon[i], polygon[(i + 1) % polygon.size])
    (to.x - from.x) * (y - from.y) - (to.y - from.y) * (x - from.x)
  })

  sides.all(side => side >= -0.001) or sides.all(side => side <= 0.001)
}

test "the shade that's drawn is the floor that's counted as unlit" (
  yard: Courtyard,
  altitude: Altitude,
  azimuth: Bearing,
) {
  ray = Sun { altitude: F64(altitude) + 0.123, azimuth: F64(azimuth) + 0.123 }.ray(yard.bearing)
  shadows = floor_shadows(yard, ray)
  for x in 7..yard.width by 61 {
    for y in 11..yard.depth by 59 {
      is_drawn_dark = shadows.any(shadow => is_inside(shadow, F64(x), F64(y)))
      expect is_drawn_dark != clears_walls(yard, yard.point_inside(x, y, 0), ray)
    }
  }
}

test "a shadow that crosses the floor climbs the opposite wall" {
  // This sun is behind the 4 m left wall, and rises 1 m in 3, so it drops 3 m over the 9 m floor.
  ray = Ray { across: -90_000, along: 0, up: 30_000 }
  expect shade_height(example(), :right, 400, ray) == 100
  expect shade_height(example(), :left, 400, ray) == 400
}

test "a sun that's square to the walls shades them evenly, right into the corners" {
  // This sun is behind the 6 m far wall, and drops 4 m over the 8 m floor.
  ray = Ray { across: 0, along: -80_000, up: 40_000 }
  expect shade_height(example(), :near, each(0, 450, 900), ray) == 200
}
