// A planting plan, and the rules that every plan keeps. The adviser only proposes, and nothing gets
// into a plan except through `Plan.add`. promises.stet proves what these rules mean for the owner.
import ./courtyard { Courtyard, Wall }
import ./floor { Circle, Point }
import ./light { Exposure, FourDays, exposure }
import ./plants { Plant, light_needs, tree_height }
import ./pouring { half_liters_a_week, half_liters_each }
import ./proof/plan_spec { is_starved, none_is_starved }
import ./trees { Tree, TreeHeight, TreeSpread }
import ./wishes { Watering }

// A climber is planted no further than this from a wall, which has to be high enough to hold it.
const climbing_reach = 40
const lowest_climbing_wall = 180

pub const most_liters = 1000

pub type Liters = Int where 0 <= it <= most_liters

pub data Planting { plant: Plant, spot: Point }

// The floor that the plant covers when it's full-grown.
pub fn Planting.canopy(self) -> Circle { Circle { center: @spot, radius: @plant.radius() } }

// The tree that it will grow into, if it's a tree.
pub fn Planting.tree(self) -> Tree? {
  Tree {
    trunk: @spot,
    height: TreeHeight(try tree_height(@plant)),
    spread: TreeSpread(@plant.spread),
    is_evergreen: @plant.is_evergreen_tree(),
  }
}

// The planned trees that could shade a plant. A tree never shades itself.
fn trees_around(planting: Planting, plantings: [Planting]) -> List<Tree> {
  claim every tree: Tree {
    result.has(tree) == any other in plantings { other != planting and other.tree() == some(tree) }
  }

  plantings.filter(other => other != planting).filter_map(other => other.tree())
}

pub fn suits(plant: Plant, sun: Exposure) -> Bool {
  wants = light_needs(plant)
  wants.winter.allows(sun.winter)
    and wants.summer.allows(sun.summer.least)
    and wants.summer.allows(sun.summer.most)
}

pub fn is_enough(plant: Plant, sun: Exposure) -> Bool {
  wants = light_needs(plant)
  sun.winter >= Int(wants.winter.least) * 60 and sun.summer.least >= Int(wants.summer.least) * 60
}

// This is its light today, with her own trees and none that are planned.
pub fn has_right_light(yard: Courtyard, planting: Planting) -> Bool {
  suits(
    planting.plant,
    exposure(yard, planting.spot, FourDays(yard), planting.plant.light_height()),
  )
}

// A plant's sun once the trees among `plantings` are full-grown.
pub fn grown_sun(
  yard: Courtyard,
  days: FourDays,
  planting: Planting,
  plantings: [Planting],
) -> Exposure {
  exposure(
    yard,
    planting.spot,
    days,
    planting.plant.light_height(),
    trees_around(planting, plantings),
  )
}

pub fn starves(yard: Courtyard, days: FourDays, planting: Planting, plantings: [Planting]) -> Bool {
  proved require days == FourDays(yard)
  claim result == is_starved(yard, planting, plantings)

  proof {
    crowns = trees_around(planting, plantings)
    plan_spec.the_crowns_are_the_other_trees(yard, planting, plantings, crowns, days.winter)
    plan_spec.the_crowns_are_the_other_trees(yard, planting, plantings, crowns, days.early)
    plan_spec.the_crowns_are_the_other_trees(yard, planting, plantings, crowns, days.middle)
    plan_spec.the_crowns_are_the_other_trees(yard, planting, plantings, crowns, days.late)
  }

  not is_enough(planting.plant, grown_sun(yard, days, planting, plantings))
}

pub fn blocks_a_door(yard: Courtyard, planting: Planting) -> Bool {
  yard.doors.any(door => planting.canopy().reaches_into(yard.doorway(door)))
}

pub fn crowds_her_trees(yard: Courtyard, planting: Planting) -> Bool {
  is_low = planting.plant.form is :shrub | :pot
  yard.trees.any(tree => yard.standing(tree).crowds(planting.canopy(), is_low))
}

// A climber leans on one wall, and everything else has to stay off all four.
pub fn fits_between_walls(yard: Courtyard, planting: Planting) -> Bool {
  support = yard.nearest_wall(planting.spot)
  is_climber = planting.plant.form == :climber
  Wall.all.all(wall => {
    gap = yard.gap_to(wall, planting.spot)
    if is_climber and wall == support {
      0 < gap <= climbing_reach and yard.height(wall) >= lowest_climbing_wall
    } else {
      gap >= planting.plant.radius()
    }
  })
}

pub type Plan {
  pub readonly yard: Courtyard,
  pub readonly days: FourDays,
  pub readonly limit: Liters,
  pub readonly watering: Watering,
  pub readonly plantings: List<Planting>,
}
  claim @days == FourDays(@yard)
  // Each plant gets the light that it needs at its own spot, in winter and all through the summer.
  claim every planting in @plantings { has_right_light(@yard, planting) }
  // It still gets enough when every tree is full-grown.
  claim none_is_starved(@yard, @plantings)
  // No full-grown plant reaches into a doorway.
  claim every planting in @plantings { not blocks_a_door(@yard, planting) }
  // The week's water is within her limit: what the plants need, and what she pours for them.
  claim @plantings.sum(planting => Int(planting.plant.liters)) <= @limit
  claim @plantings.sum(planting => half_liters_a_week(planting.plant, @watering)) <= 2 * @limit
  // Each plant has room to grow between the walls.
  claim every planting in @plantings { fits_between_walls(@yard, planting) }
  // Nothing is planted in the room that her own trees take.
  claim every planting in @plantings { not crowds_her_trees(@yard, planting) }
  // No full-grown plant reaches a seat, the fountain or another plant.
  claim every later, planting in @plantings {
    not @yard.overlaps_seat_or_fountain(planting.canopy())
      and every earlier in 0..later { not @plantings[earlier].canopy().overlaps(planting.canopy()) }
  }

pub fn Plan.new(yard: Courtyard, limit: Liters, watering: Watering) -> Plan {
  Plan { yard, days: FourDays(yard), limit, watering, plantings: [] }
}

// What the plants need. She may pour more, since each watering is rounded up.
pub fn Plan.liters_needed_a_week(self) -> Int {
  claim result == @plantings.sum(planting => Int(planting.plant.liters)) and result <= @limit

  @plantings.sum(planting => Int(planting.plant.liters))
}

// What one watering of the whole plan takes.
pub fn Plan.half_liters_each(self) -> Int {
  // A week of these is a week of every plant's amount.
  claim result * @watering.times_a_week()
    == @plantings.sum(planting => half_liters_a_week(planting.plant, @watering))

  // If she pours that at every watering, she uses no more than she can spare.
  claim result * @watering.times_a_week() == @half_liters_poured_a_week() <= 2 * @limit

  @plantings.sum(planting => half_liters_each(planting.plant, @watering))
}

pub fn Plan.half_liters_poured_a_week(self) -> Int {
  @plantings.sum(planting => half_liters_a_week(planting.plant, @watering))
}

pub fn Plan.has(self, plant: Plant) -> Bool { @plantings.any(planting => planting.plant == plant) }

// The same plan, without its other plants.
pub fn Plan.with_only(self, plants: [Plant]) -> Plan {
  claim identical(result.plantings, @plantings.filter(planting => plants.has(planting.plant)))
  claim identical(result.yard, @yard) and result.limit == @limit and result.watering == @watering

  kept = @plantings.filter(planting => plants.has(planting.plant))
  proof plan_spec.fewer_plants_starve_none(@yard, kept, @plantings)
  Plan { ..copy self, plantings: kept }
}

pub fn Plan.trees(self) -> List<Tree> { @plantings.filter_map(planting => planting.tree()) }

pub fn Plan.can_water(self, plant: Plant) -> Bool {
  spec poured = @plantings.sum(planting => half_liters_a_week(planting.plant, @watering))
  claim result == (half_liters_a_week(plant, @watering) <= 2 * @limit - poured)

  @half_liters_poured_a_week() + half_liters_a_week(plant, @watering) <= 2 * @limit
}

pub fn Plan.has_room_for(self, planting: Planting) -> Bool {
  fits_between_walls(@yard, planting)
    and not blocks_a_door(@yard, planting)
    and not crowds_her_trees(@yard, planting)
    and not @yard.overlaps_seat_or_fountain(planting.canopy())
    and not @plantings.any(other => other.canopy().overlaps(planting.canopy()))
}

// Whether the trees that are planned would leave a newcomer too little sun.
pub fn Plan.is_too_shady_for(self, planting: Planting) -> Bool {
  claim result == is_starved(@yard, planting, @plantings + [planting])

  proof plan_spec.only_a_tree_starves_others(@yard, @plantings, planting)
  starves(@yard, @days, planting, @plantings)
}

// Whether a newcomer's shade would leave too little for a plant that's already placed.
pub fn Plan.is_harmed_by(self, planting: Planting) -> Bool {
  claim result == any other in @plantings { is_starved(@yard, other, @plantings + [planting]) }

  proof plan_spec.only_a_tree_starves_others(@yard, @plantings, planting)
  if planting.tree() is none { return false }
  grown = @plantings + [planting]
  @plantings.any(other => starves(@yard, @days, other, grown))
}

pub fn Plan.can_share_sun_with(self, planting: Planting) -> Bool {
  claim result == none_is_starved(@yard, @plantings + [planting])

  not @is_too_shady_for(planting) and not @is_harmed_by(planting)
}

pub type Refusal = too_thirsty | no_room | wrong_light | too_shady | casts_shade

pub fn Plan.add(edit self, planting: Planting) {
  claim succeeds
    == old (@can_water(planting.plant)
      and @has_room_for(planting)
      and has_right_light(@yard, planting)
      and none_is_starved(@yard, @plantings + [planting]))
  claim @plantings == if succeeds { old @plantings + [planting] } else { old @plantings }
  claim identical(@yard, old @yard) and @limit == old @limit and @watering == old @watering

  if not @can_water(planting.plant) { fail Refusal.too_thirsty }
  if not @has_room_for(planting) { fail Refusal.no_room }
  if not has_right_light(@yard, planting) { fail Refusal.wrong_light }
  if @is_too_shady_for(planting) { fail Refusal.too_shady }
  if @is_harmed_by(planting) { fail Refusal.casts_shade }
  @plantings.push(planting)
}
