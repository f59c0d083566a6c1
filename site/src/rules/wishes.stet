// What the owner says about water and her habits.
import json { Json }
import ./courtyard { Latitude }
import ./plan { Liters }
import ./plants { Plant, Scent, harvest, scent }
import ./sky { Season, Sun, sun_in }

pub type Taste = wanted | indifferent | unwanted

pub table Watering | label: Str     | days_between: Int {
  daily            | "Every day"    | 1
  twice_weekly     | "Twice a week" | 4
  weekly           | "Once a week"  | 7
}

// What each label says, counted afresh for the claims. Don't work it out from `days_between`.
pub spec fn Watering.times_a_week(self) -> Int {
  match self {
    :daily => 7
    :twice_weekly => 2
    :weekly => 1
  }
}

// `minute` is a typical time for it by the sundial.
pub table Sitting | label: Str  | minute: Int | best_scent: Scent {
  morning         | "Morning"   | 570         | :by_day
  afternoon       | "Afternoon" | 900         | :by_day
  evening         | "Evening"   | 1110        | :by_night
}

pub fn Sitting.summer_sun(self, latitude: Latitude) -> Sun {
  sun_in(Season.summer.month(latitude), latitude, @minute)
}

pub data Wishes is Json {
  scent: Taste = :wanted,
  fruit: Taste = :wanted,
  liters: Liters = 150,
  watering: Watering = :twice_weekly,
  sitting: Sitting = :evening,
  // Plants that she has asked for by name, with the earliest first, and those she has turned down.
  favorites: List<Plant> = [],
  declined: List<Plant> = [],
}

pub type Objection = declined | dries_out | scented | fruiting

// Asking for a plant by name overrules her general taste, but won't keep the plant alive.
pub fn Wishes.objection_to(self, plant: Plant) -> Objection? {
  // However she spaces her waterings, the waits between them add up to a week.
  spec dries_out = plant.dry_days * @watering.times_a_week() < 7
  spec is_distasteful = (@scent == :unwanted and scent(plant) != :unscented)
    or (@fruit == :unwanted and harvest(plant) is not none)
  claim (result is not none)
    == (@declined.has(plant) or dries_out or (is_distasteful and not @favorites.has(plant)))
  claim match result {
    some(:declined) => @declined.has(plant)
    some(:dries_out) => dries_out
    some(:scented) => @scent == :unwanted and scent(plant) != :unscented
    some(:fruiting) => @fruit == :unwanted and harvest(plant) is not none
    none => true
  }

  if @declined.has(plant) { return :declined }
  if plant.dry_days < @watering.days_between { return :dries_out }
  if @favorites.has(plant) { return none }
  if @scent == :unwanted and scent(plant) != :unscented { return :scented }
  if @fruit == :unwanted and harvest(plant) is not none { return :fruiting }
  none
}

// Takes back whatever she has said about this plant.
pub fn Wishes.forget(edit self, plant: Plant) {
  claim identical(self, Wishes { ..old self, favorites: @favorites, declined: @declined })
  claim every other: Plant {
    @favorites.has(other) == (other != plant and old @favorites.has(other))
      and @declined.has(other) == (other != plant and old @declined.has(other))
  }

  @favorites.retain(other => other != plant)
  @declined.retain(other => other != plant)
}

pub fn Wishes.ask_for(edit self, plant: Plant) {
  claim every other: Plant {
    @favorites.has(other) == (other == plant or old @favorites.has(other))
      and @declined.has(other) == (other != plant and old @declined.has(other))
  }

  @forget(plant)
  @favorites.push(plant)
}

pub fn Wishes.decline(edit self, plant: Plant) {
  claim every other: Plant {
    @favorites.has(other) == (other != plant and old @favorites.has(other))
      and @declined.has(other) == (other == plant or old @declined.has(other))
  }

  @forget(plant)
  @declined.push(plant)
}

// Undoes `decline`. `rank` is the place that the plant had among her favorites, if it was one.
pub fn Wishes.take_back(edit self, plant: Plant, rank: Size?) {
  @forget(plant)
  if rank is some(index) { @favorites.insert(min(index, @favorites.size), plant) }
}

test "a favorite is taken back even if the others have gone meanwhile" {
  var wishes = Wishes { declined: [:fig] }
  wishes.take_back(:fig, 2)
  expect wishes == Wishes { favorites: [:fig] }
}

test "a favorite overrules her taste, but not her watering" {
  var wishes = Wishes { scent: :unwanted, fruit: :unwanted }
  expect [Plant.rose, :fig, :mint, :aloe].map(plant => wishes.objection_to(plant))
    == [some(:scented), some(:fruiting), some(:dries_out), none]
  wishes.ask_for(:rose)
  wishes.ask_for(:mint)
  expect wishes.objection_to(:rose) is none
  expect wishes.objection_to(:mint) == :dries_out
}

test "the last thing that she says about a plant is what counts" {
  var wishes = Wishes {}
  wishes.ask_for(:fig)
  wishes.decline(:fig)
  wishes.decline(:fig)
  expect wishes == Wishes { declined: [:fig] }
  wishes.ask_for(:fig)
  expect wishes == Wishes { favorites: [:fig] }
}
