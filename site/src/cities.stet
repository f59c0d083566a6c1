// Some cities of courtyards, to save looking up a latitude and a longitude.
import ./rules/courtyard { Latitude, Location, Longitude }

pub table City | label: Str    | latitude: Latitude | longitude: Longitude {
  marrakech    | "Marrakech"   | 3163               | -799
  fez          | "Fez"         | 3406               | -498
  tunis        | "Tunis"       | 3680               | 1017
  cairo        | "Cairo"       | 3005               | 3126
  damascus     | "Damascus"    | 3351               | 3631
  shiraz       | "Shiraz"      | 2961               | 5254
  jaipur       | "Jaipur"      | 2691               | 7579
  seville      | "Seville"     | 3739               | -599
  palermo      | "Palermo"     | 3812               | 1336
  los_angeles  | "Los Angeles" | 3405               | -11_824
  oaxaca       | "Oaxaca"      | 1706               | -9673
  cape_town    | "Cape Town"   | -3392              | 1842
  perth        | "Perth"       | -3195              | 11_586
}

pub fn City.location(self) -> Location { Location { latitude: @latitude, longitude: @longitude } }

pub fn city_at(location: Location) -> City? {
  City.all.first_where(city => city.location() == location)
}

// A lost minus sign would swap a city's seasons, or its morning and evening.
test "each city is in its own hemispheres" {
  expect City.all.filter(city => city.latitude < 0) == [City.cape_town, :perth]
  expect City.all.filter(city => city.longitude < 0)
    == [City.marrakech, :fez, :seville, :los_angeles, :oaxaca]
}
