// The sample list: plants that are often grown in the courtyards of Marrakech. The figures are a
// gardener's rules of thumb for a warm, dry climate, and not measurements.
import ./floor { Distance, Elevation }

pub table Form | label: Str {
  tree         | "Tree"
  climber      | "Climber"
  shrub        | "Shrub"
  pot          | "Pot plant"
}

pub type Scent = unscented | by_day | by_night

// `spread` is the full-grown width in centimeters. `liters` is a week's water at the height of
// summer, and `dry_days` is how long the plant can wait between waterings then.
pub table Plant | label: Str       | form: Form | spread: Distance | liters: u8 | dry_days: u8 {
  bitter_orange | "Bitter orange"  | :tree      | 280              | 60         | 7
  lemon         | "Lemon"          | :tree      | 240              | 50         | 4
  pomegranate   | "Pomegranate"    | :tree      | 240              | 30         | 7
  fig           | "Fig"            | :tree      | 320              | 45         | 7
  olive         | "Olive"          | :tree      | 300              | 20         | 14
  loquat        | "Loquat"         | :tree      | 280              | 45         | 7
  banana        | "Banana"         | :tree      | 220              | 90         | 2
  jasmine       | "Poet's jasmine" | :climber   | 140              | 18         | 4
  star_jasmine  | "Star jasmine"   | :climber   | 140              | 15         | 7
  bougainvillea | "Bougainvillea"  | :climber   | 180              | 15         | 7
  grapevine     | "Grapevine"      | :climber   | 200              | 30         | 7
  rose          | "Damask rose"    | :shrub     | 120              | 20         | 4
  night_jasmine | "Night jasmine"  | :shrub     | 150              | 25         | 4
  myrtle        | "Myrtle"         | :shrub     | 120              | 10         | 7
  verbena       | "Lemon verbena"  | :shrub     | 100              | 10         | 4
  rosemary      | "Rosemary"       | :shrub     | 90               | 4          | 14
  lavender      | "Lavender"       | :shrub     | 70               | 3          | 14
  lady_palm     | "Lady palm"      | :shrub     | 120              | 14         | 4
  acanthus      | "Acanthus"       | :shrub     | 100              | 10         | 7
  mint          | "Moroccan mint"  | :pot       | 50               | 10         | 1
  geranium      | "Rose geranium"  | :pot       | 70               | 6          | 4
  aloe          | "Aloe"           | :pot       | 60               | 2          | 14
  aspidistra    | "Aspidistra"     | :pot       | 70               | 4          | 7
  clivia        | "Clivia"         | :pot       | 60               | 3          | 7
  fern          | "Sword fern"     | :pot       | 80               | 12         | 2
}

// A tree's full-grown height in centimeters.
pub table tree_height(plant: Plant) -> Elevation? {
  :bitter_orange or :fig or :olive or :loquat => 500
  :lemon or :pomegranate or :banana           => 400
  else                                        => none
}

claim every plant: Plant { (tree_height(plant) is not none) == (plant.form == :tree) }

pub fn Plant.is_evergreen_tree(self) -> Bool { @form == :tree and self is not :fig | :pomegranate }

const climber_light_height = 180

// How far above its spot a plant's light is counted. For a tree, that's the middle of its crown.
pub fn Plant.light_height(self) -> Elevation {
  if tree_height(self) is some(top) { return top - @radius() }
  if @form == :climber { climber_light_height } else { 0 }
}

// Hours of direct sun in a day. With less, a plant sulks, and with more, it scorches.
pub data Hours { least: u8, most: u8 }
pub data LightNeeds { winter: Hours, summer: Hours }

pub const no_limit = 24

pub fn Hours.allows(self, minutes: Int) -> Bool { Int(@least) * 60 <= minutes <= Int(@most) * 60 }

fn needs(winter: (u8, u8), summer: (u8, u8)) -> LightNeeds {
  LightNeeds {
    winter: Hours { least: winter.0, most: winter.1 },
    summer: Hours { least: summer.0, most: summer.1 },
  }
}

// A plant that drops its leaves can spend the winter in shade, but most evergreens can't.
pub table light_needs(plant: Plant) -> LightNeeds {
  :bougainvillea or :lavender        => needs((4, no_limit), (6, no_limit))
  :bitter_orange or :lemon or :olive or :rosemary => needs((3, no_limit), (6, no_limit))
  :pomegranate or :fig or :grapevine => needs((0, no_limit), (6, no_limit))
  :verbena                           => needs((2, no_limit), (5, no_limit))
  :rose                              => needs((0, no_limit), (5, no_limit))
  :loquat or :myrtle                 => needs((1, no_limit), (4, no_limit))
  :jasmine                           => needs((0, no_limit), (4, no_limit))
  :banana or :geranium               => needs((2, no_limit), (4, 8))
  :aloe                              => needs((2, no_limit), (3, 8))
  :night_jasmine                     => needs((1, no_limit), (3, 7))
  :star_jasmine                      => needs((0, no_limit), (2, 7))
  :mint                              => needs((0, no_limit), (2, 5))
  :acanthus                          => needs((0, no_limit), (0, 4))
  :lady_palm                         => needs((0, 4), (0, 3))
  :clivia                            => needs((0, 3), (0, 2))
  :aspidistra or :fern               => needs((0, 2), (0, 2))
}

pub table scent(plant: Plant) -> Scent {
  :jasmine or :star_jasmine or :night_jasmine  => :by_night
  :bitter_orange or :lemon or :rose or :myrtle => :by_day
  :verbena or :rosemary or :lavender or :mint or :geranium => :by_day
  else                                         => :unscented
}

pub table harvest(plant: Plant) -> Str? {
  :bitter_orange => "oranges for marmalade in winter"
  :lemon         => "lemons for much of the year"
  :pomegranate   => "pomegranates in autumn"
  :fig           => "figs in late summer"
  :olive         => "olives to cure in autumn"
  :loquat        => "loquats in spring"
  :grapevine     => "grapes in late summer"
  else           => none
}

pub fn Plant.is_thorny(self) -> Bool {
  self is :bitter_orange | :lemon | :pomegranate | :bougainvillea | :rose
}

pub fn Plant.radius(self) -> Distance {
  claim result * 2 == @spread

  @spread / 2
}

claim every plant: Plant {
  wants = light_needs(plant)
  wants.winter.least < wants.winter.most and wants.summer.least < wants.summer.most
}

test "a range of hours includes both of its ends" {
  hours = Hours { least: 2, most: 5 }
  expect [114, 120, 300, 306].map(minutes => hours.allows(minutes)) == [false, true, true, false]
}
