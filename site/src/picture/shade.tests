import random
import ../rules/courtyard { Bearing, example }
import ../rules/floor { Elevation, Point }
import ../rules/light { clears_walls }
import ../rules/sky { Sun }

type Altitude = Int where -5 <= it <= 90

// A point is inside a convex polygon if it's on the same side of every edge.
fn is_inside(polygon: [Dot], x: F64, y: F64) -> Bool {
  sides = List.filled_by(polygon.size, i => {
    (from, to) = (polygon[i], polygon[(i + 1) % polygon.size])
    (to.x - from.x) * (y - from.y) - (to.y - from.y) * (x - from.x)
  })

  sides.all(side => side >= -0.001) or sides.all(side => side <= 0.001)
}

test "the shade that's drawn is the floor that's counted as unlit" (
  yard: Courtyard,
  altitude: Altitude,
  azimuth: Bearing,
) {
  ray = Sun { altitude: F64(altitude) + 0.123, azimuth: F64(azimuth) + 0.123 }.ray(yard.bearing)
  shadows = floor_shadows(yard, ray)
  for x in 7..yard.width by 61 {
    for y in 11..yard.depth by 59 {
      is_drawn_dark = shadows.any(shadow => is_inside(shadow, F64(x), F64(y)))
      expect is_drawn_dark != clears_walls(yard, yard.point_inside(x, y, 0), ray)
    }
  }
}

test "a shadow that crosses the floor climbs the opposite wall" {
  // This sun is behind the 4 m left wall, and rises 1 m in 3, so it drops 3 m over the 9 m floor.
  ray = Ray { across: -90_000, along: 0, up: 30_000 }
  expect shade_height(example(), :right, 400, ray) == 100
  expect shade_height(example(), :left, 400, ray) == 400
}

test "a sun that's square to the walls shades them evenly, right into the corners" {
  // This sun is behind the 6 m far wall, and drops 4 m over the 8 m floor.
  ray = Ray { across: 0, along: -80_000, up: 40_000 }
  expect shade_height(example(), :near, each(0, 450, 900), ray) == 200
}

test "a crown's shadow is drawn on just the floor that it's counted as shading" (
  tree: Tree,
  altitude: Altitude,
  azimuth: Bearing,
) {
  ray = Sun { altitude: F64(altitude) + 0.123, azimuth: F64(azimuth) + 0.123 }.ray(0)
  if ray.up <= 0 { return }
  oval = crown_on_floor(tree, ray)
  (cos, sin) = (oval.degrees.to_radians().cos(), oval.degrees.to_radians().sin())
  for x in 7..2000 by 61 {
    for y in 11..2000 by 59 {
      (right, down) = (F64(x) - oval.center.x, F64(y) - oval.center.y)
      out = ((right * cos + down * sin) / oval.long).hypot((down * cos - right * sin) / oval.short)
      expect (out < 1.0) == tree.blocks(Point { x, y }, ray, 0)
    }
  }
}

// Some of these crowns reach over the walls. The outline is made of straight lines, so a few places
// at its very edge may differ.
test "a crown's shadow is drawn on the part of a sunny wall that it shades" {
  yard = example()
  var rng = random.new(3), shaded = 0, wrong = 0
  for _ in 0..200 {
    spread = 100 + rng.below(500)
    trunk = yard.point_inside(rng.below(900), rng.below(800), 30)
    tree = Tree { trunk, height: max(200, spread) + rng.below(200), spread, is_evergreen: true }
    ray = Sun { altitude: F64(5 + rng.below(70)), azimuth: F64(rng.below(360)) + 0.123 }.ray(0)
    for wall in Wall.all.filter(it => approach(ray, it) < 0) {
      strips = strips_of_shade(yard, wall, tree, ray)
      shadow = strips.map(it => Dot { x: it.along, y: it.low })
        + strips.reversed().map(it => Dot { x: it.along, y: it.high })
      for along in 7..yard.length(wall) by 41 {
        foot = match wall {
          :far => Point { x: along, y: 0 }
          :near => Point { x: along, y: 800 }
          :left => Point { x: 0, y: along }
          :right => Point { x: 900, y: along }
        }

        for up in 11..yard.height(wall) by 37 {
          is_shaded = tree.blocks(foot, ray, Elevation(up))
          if is_shaded { shaded += 1 }
          if is_shaded != is_outlined(shadow, F64(along), F64(up)) { wrong += 1 }
        }
      }
    }
  }

  expect shaded > 5000 and wrong < shaded / 200
}

// A point is inside any polygon if an odd number of its edges pass above it.
fn is_outlined(polygon: [Dot], x: F64, y: F64) -> Bool {
  var above = 0
  for i, from in polygon {
    to = polygon[(i + 1) % polygon.size]
    if (from.x <= x) != (to.x <= x)
        and from.y + (to.y - from.y) * (x - from.x) / (to.x - from.x) > y {
      above += 1
    }
  }

  above % 2 == 1
}
