// Puts the advice into words: where each plant goes, and why.
import unicode
import ./rules/appeal
import ./rules/courtyard { Courtyard, Wall }
import ./rules/light { FourDays, exposure, takes_sun }
import ./rules/outcomes { Outcome }
import ./rules/plan { Plan, Planting, is_enough }
import ./rules/plants { Hours, Plant, harvest, light_needs, no_limit, scent, tree_height }
import ./rules/pouring { half_liters_each }
import ./rules/wishes { Watering, Wishes }
import ./words

// A plant counts as beside a wall if its leaves come this close.
const beside = 50

// A scent is worth mentioning for a seat that's no further away than this.
const scent_carries = 400

pub fn place(yard: Courtyard, planting: Planting) -> Text {
  walls =
    Wall.all.filter(wall => yard.gap_to(wall, planting.spot) - planting.plant.radius() <= beside)
  ends = walls.filter(wall => wall is :far | :near)
  sides = walls.filter(wall => wall is :left | :right)
  nearest = yard.nearest_wall(planting.spot)
  if planting.plant.form == :climber {
    "On the {nearest.name} wall"
  } else if ends is [end] and sides is [side] {
    "In the {end.name} {side.name} corner"
  } else if walls.is_empty() {
    "In the open"
  } else {
    "By the {nearest.name} wall"
  }
}

// What this plant does for her in this place. The plant's own remark follows these.
pub fn motives(yard: Courtyard, planting: Planting, wishes: Wishes) -> List<Text> {
  plant = planting.plant
  var found = List<Text>()
  if wishes.favorites.has(plant) { found.push("You asked for it.") }
  if wishes.fruit == :wanted and harvest(plant) is some(crop) { found.push("Expect {crop}.") }
  if wishes.scent == :wanted and scent(plant) != :unscented {
    found.push(scent_motive(yard, planting))
  }

  if appeal.shades_a_seat(yard, planting, appeal.sitting_ray(yard, wishes)) {
    found.push("It shades a seat on summer {wishes.sitting.name}s.")
  }

  if appeal.loves_shade(plant) { found.push(shade_motive(yard, planting)) }

  found
}

// The walls get the credit only if they'd be enough without her trees.
fn shade_motive(yard: Courtyard, planting: Planting) -> Text {
  treeless = exposure(Courtyard { ..yard, trees: [] }, planting.spot, FourDays(yard))
  keeper = if light_needs(planting.plant).summer.allows(treeless.summer.most) {
    "The walls keep"
  } else if yard.trees.size == 1 {
    "Your tree keeps"
  } else {
    "Your trees keep"
  }

  "{keeper} the worst of the summer sun off it."
}

// Names each tree that takes some of a plant's hours. Hers are lettered as they are in the picture.
pub fn shade_note(plan: Plan, planting: Planting) -> Text? {
  (yard, spot, height) = (plan.yard, planting.spot, planting.plant.light_height())
  var names = List<Text>()
  for index, tree in yard.own_trees() {
    if takes_sun(tree, yard, spot, plan.days, height) {
      letter = words.tree_letter(index)
      names.push(if yard.trees.size == 1 { "your tree" } else { "your tree {letter}" })
    }
  }

  for other in plan.plantings {
    if other != planting
        and other.tree() is some(tree)
        and takes_sun(tree, yard, spot, plan.days, height) {
      names.push("the {unicode.lower(other.plant.label)}")
    }
  }

  if names.is_empty() { return none }
  "These hours allow for the shade of {words.listed(names)}."
}

fn scent_motive(yard: Courtyard, planting: Planting) -> Text {
  when = if scent(planting.plant) == :by_night {
    "Its scent comes at dusk"
  } else {
    "It's fragrant by day"
  }

  match yard.distance_to_seat(planting.spot) {
    some(distance) if distance <= scent_carries =>
      "{when}, {words.meters((distance + 5) / 10 * 10)} from a seat."
    else => "{when}."
  }
}

// A tree or a climber has its light counted high up, but a young one has to get there first.
pub fn buying_tip(yard: Courtyard, planting: Planting) -> Text? {
  plant = planting.plant
  if plant.form is :shrub | :pot
      or is_enough(plant, exposure(yard, planting.spot, FourDays(yard))) {
    return none
  }

  "Buy it tall. The floor here gets too little sun for it, and its hours are counted {words.meters(plant.light_height())} up."
}

// Such as "Give it 25 L twice a week".
pub fn watering_advice(plant: Plant, watering: Watering) -> Text {
  "Give it {words.liters(half_liters_each(plant, watering))} {unicode.lower(watering.label)}"
}

// Such as "Tree · 4 m high · 2.4 m across · 50 L a week".
pub fn facts(plant: Plant) -> Text {
  height = if tree_height(plant) is some(top) { "{words.meters(top)} high · " } else { "" }
  "{plant.form.label} · {height}{words.meters(plant.spread)} across · {plant.liters} L a week"
}

pub fn explain(outcome: Outcome) -> Str {
  match outcome {
    :chosen => "In your plan"
    :would_fit => "Would fit too"
    :no_light => "No spot has its light"
    :no_room => "No room in its light"
    :too_thirsty => "Not enough water left"
    :too_shady => "Planned trees would shade it too much"
    :casts_shade => "It would shade another plant too much"
    :ruled_out(:declined) => "You turned it down"
    :ruled_out(:dries_out) => "Needs watering more often"
    :ruled_out(:scented) => "You want no scent"
    :ruled_out(:fruiting) => "You want no fruit"
  }
}

pub fn need(hours: Hours) -> Text {
  match (hours.least, hours.most == no_limit) {
    (0, true) => "any amount"
    (0, false) => "up to {hours.most} h"
    (_, true) => "{hours.least} h or more"
    (_, false) => "{hours.least} to {hours.most} h"
  }
}
