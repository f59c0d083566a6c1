fn liters_each(plants: [Plant], watering: Watering) -> List<F64> {
  plants.map(plant => F64(half_liters_each(plant, watering)) / 2.0)
}

// The shares are 0.29, 2.14 and 4.29 L.
test "a share that fits the jug is rounded up to a half liter" {
  expect liters_each([:aloe, :star_jasmine, :pomegranate], :daily) == [0.5, 2.5, 4.5]
}

// The shares are 6.43 and 7.14 L, and then 7.5 and 12.5 L.
test "a larger share is rounded up to a whole liter" {
  expect liters_each([:fig, :lemon], :daily) == [7.0, 8.0]
  expect liters_each([:star_jasmine, :night_jasmine], :twice_weekly) == [8.0, 13.0]
}

test "a share that's on a mark stays as it is" {
  expect liters_each([:clivia, :acanthus, :fern, :lemon], :twice_weekly) == [1.5, 5.0, 6.0, 25.0]
  expect liters_each([:lady_palm], :daily) == [2.0]
  expect liters_each(Plant.all, :weekly) == Plant.all.map(plant => F64(plant.liters))
}

expect Watering.all.map(watering => half_liters_a_week(:star_jasmine, watering)) == [35, 32, 30]
