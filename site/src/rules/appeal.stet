// How good an idea a planting is, in points. This is taste, and no rule depends on it.
import ./courtyard { Courtyard }
import ./light { is_lit }
import ./plan { Plan, Planting }
import ./plants { Hours, Plant, harvest, light_needs, scent }
import ./sky { Ray }
import ./survey { Spot }
import ./wishes { Wishes }

// The head of someone who's sitting is this far above the floor.
const head_height = 120

// The summer sun at the time of day when people sit.
pub fn sitting_ray(yard: Courtyard, wishes: Wishes) -> Ray {
  wishes.sitting.summer_sun(yard.location.latitude).ray(yard.bearing)
}

// Whether a tree's shadow falls on the head of someone who sits in the summer sun today.
pub fn shades_a_seat(yard: Courtyard, planting: Planting, ray: Ray) -> Bool {
  tree = planting.tree() else return false
  yard.seats.any(seat => {
    sitter = yard.seat_area(seat).center
    tree.blocks(sitter, ray, head_height)
      and is_lit(yard, yard.own_trees(), sitter, ray, head_height)
  })
}

pub fn loves_shade(plant: Plant) -> Bool { light_needs(plant).summer.least == 0 }

// What a plant would add to the plan so far. The first of each kind counts for the most.
pub fn of_plant(plant: Plant, plan: Plan, wishes: Wishes) -> Int {
  chosen = plan.plantings.map(planting => planting.plant)
  var points = if plant.form == :tree { 50 } else { 40 }
  points -= 30 * chosen.count(other => other.form == plant.form)

  if wishes.fruit == :wanted and harvest(plant) is not none {
    points += if chosen.any(other => harvest(other) is not none) { 30 } else { 120 }
  }

  if wishes.scent == :wanted and scent(plant) != :unscented {
    is_first = not chosen.any(other => scent(other) == scent(plant))
    if is_first {
      points += if scent(plant) == wishes.sitting.best_scent { 100 } else { 30 }
    }
  }

  if chosen.any(other => other.form == plant.form and scent(other) == scent(plant)) { points -= 20 }
  if loves_shade(plant) and not chosen.any(loves_shade) { points += 35 }

  // A plant that takes most of the water that's left crowds out several others.
  share_of_water = 100 * Int(plant.liters) / max(1, plan.limit - plan.liters_needed_a_week())
  points - max(0, share_of_water - 35)
}

// How well a spot serves a plant, among the spots where the rules allow it.
pub fn of_spot(plant: Plant, spot: Spot, plan: Plan, wishes: Wishes, ray: Ray) -> Int {
  (yard, wants, sun) = (plan.yard, light_needs(plant), spot.sun_for(plant))
  in_summer = min(leeway(wants.summer, sun.summer.least), leeway(wants.summer, sun.summer.most))
  var points = (leeway(wants.winter, sun.winter) + in_summer) / 6

  // A plant that loves shade fills the dimmest place, where nothing else would grow.
  if loves_shade(plant) { points += max(0, 300 - sun.winter - sun.summer.most) / 10 }

  // The middle stays open for walking, and the plants are spread around it.
  points -= max(0, yard.gap_to(yard.nearest_wall(spot.point), spot.point) - plant.radius()) / 5
  points += min(300, plan.plantings.map(other => other.spot.distance(spot.point)).min() else 300)
    / 25

  if yard.distance_to_seat(spot.point) is some(distance) {
    if wishes.scent == :wanted and scent(plant) != :unscented {
      points += max(0, 600 - distance) / 15
    }

    if plant.is_thorny() and distance - plant.radius() < 110 { points -= 25 }
  }

  if shades_a_seat(yard, Planting { plant, spot: spot.point }, ray) { points += 45 }
  points
}

// The minutes by which the figure could be wrong without hurting the plant, up to an hour.
fn leeway(hours: Hours, minutes: Int) -> Int {
  to_spare = if hours.least == 0 { 60 } else { minutes - Int(hours.least) * 60 }
  min(60, min(to_spare, Int(hours.most) * 60 - minutes))
}
