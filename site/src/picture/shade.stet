// The shapes of the shadows that walls and crowns cast.
import ../rules/courtyard { Courtyard, Wall }
import ../rules/light { approach, wall_ahead }
import ../rules/sky { Ray }
import ../rules/trees { Tree }
import ./frame { Dot, Frame }

// A shadow that's this long crosses any courtyard, so a longer one needn't be drawn.
const longest_shadow = 3000.0

const slices_per_wall = 60
const slices_per_crown = 40

// Where the shadow of something this high falls, measured from its foot in centimeters.
pub fn shadow_offset(height: Int, ray: Ray) -> Dot {
  require ray.up > 0

  (across, along) = (F64(ray.across), F64(ray.along))
  stretch = min(F64(height) / F64(ray.up), longest_shadow / max(1.0, across.hypot(along)))
  Dot { x: -across * stretch, y: -along * stretch }
}

// The polygons of shade on the floor, in centimeters. They may run past the walls.
pub fn floor_shadows(yard: Courtyard, ray: Ray) -> List<List<Dot>> {
  (width, depth) = (F64(yard.width), F64(yard.depth))
  corners = [
    Dot { x: 0.0, y: 0.0 },
    Dot { x: width, y: 0.0 },
    Dot { x: width, y: depth },
    Dot { x: 0.0, y: depth },
  ]
  if ray.up <= 0 { return [corners.list()] }

  Wall.all.filter(wall => approach(ray, wall) > 0).map(wall => {
    (start, end) = (corners[Int(wall)], corners[(Int(wall) + 1) % 4])
    offset = shadow_offset(yard.height(wall), ray)
    [
      start,
      end,
      Dot { x: end.x + offset.x, y: end.y + offset.y },
      Dot { x: start.x + offset.x, y: start.y + offset.y },
    ].list()
  })
}

// The shaded part of a wall's face, in the picture's units.
pub fn wall_shadow(frame: Frame, wall: Wall, ray: Ray) -> List<Dot> {
  length = frame.yard.length(wall)
  var dots: List<Dot> = [frame.on_wall(wall, F64(length), 0.0), frame.on_wall(wall, 0.0, 0.0)]
  for slice in 0..=slices_per_wall {
    along = length * slice / slices_per_wall
    dots.push(frame.on_wall(wall, F64(along), F64(shade_height(frame.yard, wall, along, ray))))
  }

  dots
}

// How far up a wall the shade reaches, at one place along it.
fn shade_height(yard: Courtyard, wall: Wall, along: Int, ray: Ray) -> Int {
  if ray.up <= 0 or approach(ray, wall) >= 0 { return yard.height(wall) }
  foot = match wall {
    :far => yard.point_inside(along, 0, 0)
    :near => yard.point_inside(along, yard.depth, 0)
    :left => yard.point_inside(0, along, 0)
    :right => yard.point_inside(yard.width, along, 0)
  }

  caster = wall_ahead(yard, foot, ray)
  drop = yard.gap_to(caster, foot) * ray.up / approach(ray, caster)
  (yard.height(caster) - drop).clamp(0, yard.height(wall))
}

// An ellipse whose long axis is turned by `degrees` from left to right. The lengths are radii.
pub data Oval { center: Dot, long: F64, short: F64, degrees: F64 }

// A crown's shadow on the floor, in centimeters. It may run past the walls.
pub fn crown_on_floor(tree: Tree, ray: Ray) -> Oval {
  require ray.up > 0

  (across, along, up) = (F64(ray.across), F64(ray.along), F64(ray.up))
  radius = F64(tree.spread) / 2.0
  stretch = (F64(tree.height) - radius) / up
  Oval {
    center: Dot { x: F64(tree.trunk.x) - across * stretch, y: F64(tree.trunk.y) - along * stretch },
    long: radius * F64(ray.squared_length()).sqrt() / up,
    short: radius,
    degrees: along.atan2(across).to_degrees(),
  }
}

// A crown's shadow on a wall's face, in the picture's units.
pub fn crown_on_wall(frame: Frame, wall: Wall, tree: Tree, ray: Ray) -> List<Dot> {
  strips = strips_of_shade(frame.yard, wall, tree, ray)
  strips.map(it => frame.on_wall(wall, it.along, it.low))
    + strips.reversed().map(it => frame.on_wall(wall, it.along, it.high))
}

// At one place along a wall, the shade runs between these two heights.
data Strip { along: F64, low: F64, high: F64 }

// There are none on a wall that the sun is behind, since that's dark all over.
fn strips_of_shade(yard: Courtyard, wall: Wall, tree: Tree, ray: Ray) -> List<Strip> {
  if ray.up <= 0 or approach(ray, wall) >= 0 { return [] }

  // `outward` is straight out from the wall, and `sideways` is along it.
  (trunk_along, drift) = if wall is :far | :near {
    (tree.trunk.x, ray.across)
  } else {
    (tree.trunk.y, ray.along)
  }

  size = F64(ray.squared_length()).sqrt()
  (outward, sideways, up) =
    (F64(-approach(ray, wall)) / size, F64(drift) / size, F64(ray.up) / size)
  (gap, radius) = (F64(yard.gap_to(wall, tree.trunk)), F64(tree.spread) / 2.0)
  (middle_up, level) = (F64(tree.height) - radius, outward.hypot(sideways))

  // The shadow of the whole ball is an ellipse, which spans this much of the wall.
  (middle, reach) = (F64(trunk_along) - gap * sideways / outward, radius * level / outward)
  (first, last) = (max(0.0, middle - reach), min(F64(yard.length(wall)), middle + reach))
  if first >= last { return [] }

  var strips = List<Strip>()
  for slice in 0..=slices_per_crown {
    // The slices are closer together at the ends, where the outline turns fastest.
    share = (1.0 - (180.0 * F64(slice) / F64(slices_per_crown)).to_radians().cos()) / 2.0
    along = first + share * (last - first)

    // A ray from here passes the trunk after `ahead` centimeters of floor, and `aside` from it.
    to_trunk = F64(trunk_along) - along
    ahead = (gap * outward + to_trunk * sideways) / level
    aside = (to_trunk * outward - gap * sideways) / level

    // In the upright plane of that ray, the crown is a disk. The strip's ends are the rays that
    // touch it, unless the crown reaches over the wall and they'd touch it behind.
    disk = max(0.0, radius * radius - aside * aside).sqrt()
    if ahead <= -disk { continue }
    chord = max(0.0, disk * disk - ahead * ahead).sqrt()
    low = if ahead >= -disk * up { -(ahead * up + disk) / level } else { -chord }
    high = if ahead >= disk * up { (disk - ahead * up) / level } else { chord }
    top = F64(yard.height(wall))
    strips.push(Strip {
      along,
      low: (middle_up + low).clamp(0.0, top),
      high: (middle_up + high).clamp(0.0, top),
    })
  }

  strips
}
