// A planting plan, and the rules that every plan keeps. The adviser only proposes, and nothing gets
// into a plan except through `Plan.add`. promises.stet proves what these rules mean for the owner.
import ./courtyard { Courtyard, Wall }
import ./floor { Circle, Point }
import ./light { Exposure, FourDays, exposure }
import ./plants { Plant, light_needs }

// A climber is planted no further than this from a wall, which has to be high enough to hold it.
const climbing_reach = 40
const lowest_climbing_wall = 180

pub const most_liters = 1000

pub type Liters = Int where 0 <= it <= most_liters

pub data Planting { plant: Plant, spot: Point }

// The floor that the plant covers when it's full-grown.
pub fn Planting.canopy(self) -> Circle { Circle { center: @spot, radius: @plant.radius() } }

pub fn suits(plant: Plant, sun: Exposure) -> Bool {
  wants = light_needs(plant)
  wants.winter.allows(sun.winter)
    and wants.summer.allows(sun.summer.least)
    and wants.summer.allows(sun.summer.most)
}

pub fn is_enough(plant: Plant, sun: Exposure) -> Bool {
  wants = light_needs(plant)
  sun.winter >= Int(wants.winter.least) * 60 and sun.summer.least >= Int(wants.summer.least) * 60
}

pub fn has_right_light(yard: Courtyard, planting: Planting) -> Bool {
  suits(
    planting.plant,
    exposure(yard, planting.spot, FourDays(yard), planting.plant.light_height()),
  )
}

pub fn blocks_a_door(yard: Courtyard, planting: Planting) -> Bool {
  yard.doors.any(door => planting.canopy().reaches_into(yard.doorway(door)))
}

pub fn crowds_her_trees(yard: Courtyard, planting: Planting) -> Bool {
  is_low = planting.plant.form is :shrub | :pot
  yard.trees.any(tree => yard.standing(tree).crowds(planting.canopy(), is_low))
}

// A climber leans on one wall, and everything else has to stay off all four.
pub fn fits_between_walls(yard: Courtyard, planting: Planting) -> Bool {
  support = yard.nearest_wall(planting.spot)
  is_climber = planting.plant.form == :climber
  Wall.all.all(wall => {
    gap = yard.gap_to(wall, planting.spot)
    if is_climber and wall == support {
      0 < gap <= climbing_reach and yard.height(wall) >= lowest_climbing_wall
    } else {
      gap >= planting.plant.radius()
    }
  })
}

pub type Plan {
  pub readonly yard: Courtyard,
  pub readonly limit: Liters,
  pub readonly plantings: List<Planting>,
}
  // Each plant gets the light that it needs at its own spot, in winter and all through the summer.
  claim every planting in @plantings { has_right_light(@yard, planting) }
  // No full-grown plant reaches into a doorway.
  claim every planting in @plantings { not blocks_a_door(@yard, planting) }
  // The week's water is within her limit.
  claim @plantings.sum(planting => Int(planting.plant.liters)) <= @limit
  // Each plant has room to grow between the walls.
  claim every planting in @plantings { fits_between_walls(@yard, planting) }
  // Nothing is planted in the room that her own trees take.
  claim every planting in @plantings { not crowds_her_trees(@yard, planting) }
  // No full-grown plant reaches a seat, the fountain or another plant.
  claim every later, planting in @plantings {
    not @yard.is_in_the_way(planting.canopy())
      and every earlier in 0..later { not @plantings[earlier].canopy().overlaps(planting.canopy()) }
  }

pub fn Plan.new(yard: Courtyard, limit: Liters) -> Plan { Plan { yard, limit, plantings: [] } }

pub fn Plan.liters(self) -> Int {
  claim result == @plantings.sum(planting => Int(planting.plant.liters)) and result <= @limit

  @plantings.sum(planting => Int(planting.plant.liters))
}

pub fn Plan.has(self, plant: Plant) -> Bool { @plantings.any(planting => planting.plant == plant) }

pub fn Plan.can_water(self, plant: Plant) -> Bool {
  claim result == (plant.liters <= @limit - @plantings.sum(planting => Int(planting.plant.liters)))

  @liters() + plant.liters <= @limit
}

pub fn Plan.has_room_for(self, planting: Planting) -> Bool {
  fits_between_walls(@yard, planting)
    and not blocks_a_door(@yard, planting)
    and not crowds_her_trees(@yard, planting)
    and not @yard.is_in_the_way(planting.canopy())
    and not @plantings.any(other => other.canopy().overlaps(planting.canopy()))
}

pub type Refusal = too_thirsty | no_room | wrong_light

pub fn Plan.add(edit self, planting: Planting) {
  claim succeeds
    == old (@can_water(planting.plant)
      and @has_room_for(planting)
      and has_right_light(@yard, planting))
  claim @plantings == if succeeds { old @plantings + [planting] } else { old @plantings }
  claim identical(@yard, old @yard) and @limit == old @limit

  if not @can_water(planting.plant) { fail Refusal.too_thirsty }
  if not @has_room_for(planting) { fail Refusal.no_room }
  if not has_right_light(@yard, planting) { fail Refusal.wrong_light }
  @plantings.push(planting)
}
