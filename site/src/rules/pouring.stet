// How much a plant gets at each watering. Amounts are counted in half liters, which are the finest
// marks that she has.
import ./plants { Plant }
import ./wishes { Watering }

// Her jug holds this much. For more she takes the can, which is marked in whole liters.
const jug_liters = 5

table waterings(watering: Watering) -> Int {
  :daily        => 7
  :twice_weekly => 2
  :weekly       => 1
}

spec fn is_on_a_mark(half_liters: Int) -> Bool { half_liters <= 10 or half_liters % 2 == 0 }

spec fn is_enough_for(plant: Plant, half_liters: Int, watering: Watering) -> Bool {
  half_liters * watering.times_a_week() >= 2 * plant.liters
}

pub fn half_liters_each(plant: Plant, watering: Watering) -> Int {
  // If she pours this at every watering, the plant gets no less than it needs in a week.
  claim is_enough_for(plant, result, watering)

  // She can measure it, and no lower mark would do.
  claim is_on_a_mark(result)
  claim every less in 0..result {
    not (is_on_a_mark(less) and is_enough_for(plant, less, watering))
  }

  (need, times) = (Int(plant.liters), waterings(watering))
  if need <= jug_liters * times { (2 * need).ceil_div(times) } else { 2 * need.ceil_div(times) }
}

// What she pours for it in a week, which rounding can make more than it needs.
pub fn half_liters_a_week(plant: Plant, watering: Watering) -> Int {
  claim result == half_liters_each(plant, watering) * watering.times_a_week()
  claim result >= 2 * plant.liters

  half_liters_each(plant, watering) * waterings(watering)
}
