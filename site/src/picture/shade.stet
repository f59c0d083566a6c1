// The shapes of the walls' shadows.
import ../rules/courtyard { Courtyard, Wall }
import ../rules/light { approach, wall_ahead }
import ../rules/sky { Ray }
import ./frame { Dot, Frame }

// A shadow that's this long crosses any courtyard, so a longer one needn't be drawn.
const longest_shadow = 3000.0

const slices_per_wall = 60

// Where the shadow of something this high falls, measured from its foot in centimeters.
pub fn shadow_offset(height: Int, ray: Ray) -> Dot {
  require ray.up > 0

  (across, along) = (F64(ray.across), F64(ray.along))
  stretch = min(F64(height) / F64(ray.up), longest_shadow / max(1.0, across.hypot(along)))
  Dot { x: -across * stretch, y: -along * stretch }
}

// The polygons of shade on the floor, in centimeters. They may run past the walls.
pub fn floor_shadows(yard: Courtyard, ray: Ray) -> List<List<Dot>> {
  (width, depth) = (F64(yard.width), F64(yard.depth))
  corners = [
    Dot { x: 0.0, y: 0.0 },
    Dot { x: width, y: 0.0 },
    Dot { x: width, y: depth },
    Dot { x: 0.0, y: depth },
  ]
  if ray.up <= 0 { return [corners.list()] }

  Wall.all.filter(wall => approach(ray, wall) > 0).map(wall => {
    (start, end) = (corners[Int(wall)], corners[(Int(wall) + 1) % 4])
    offset = shadow_offset(yard.height(wall), ray)
    [
      start,
      end,
      Dot { x: end.x + offset.x, y: end.y + offset.y },
      Dot { x: start.x + offset.x, y: start.y + offset.y },
    ].list()
  })
}

// The shaded part of a wall's face, in the picture's units.
pub fn wall_shadow(frame: Frame, wall: Wall, ray: Ray) -> List<Dot> {
  length = frame.yard.length(wall)
  var dots: List<Dot> = [frame.on_wall(wall, F64(length), 0.0), frame.on_wall(wall, 0.0, 0.0)]
  for slice in 0..=slices_per_wall {
    along = length * slice / slices_per_wall
    dots.push(frame.on_wall(wall, F64(along), F64(shade_height(frame.yard, wall, along, ray))))
  }

  dots
}

// How far up a wall the shade reaches, at one place along it.
fn shade_height(yard: Courtyard, wall: Wall, along: Int, ray: Ray) -> Int {
  if ray.up <= 0 or approach(ray, wall) >= 0 { return yard.height(wall) }
  foot = match wall {
    :far => yard.point_inside(along, 0, 0)
    :near => yard.point_inside(along, yard.depth, 0)
    :left => yard.point_inside(0, along, 0)
    :right => yard.point_inside(yard.width, along, 0)
  }

  caster = wall_ahead(yard, foot, ray)
  drop = yard.gap_to(caster, foot) * ray.up / approach(ray, caster)
  (yard.height(caster) - drop).clamp(0, yard.height(wall))
}
