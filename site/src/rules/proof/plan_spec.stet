// What it means for planned trees to starve a plant. These are the words of the claims in plan.stet
// and adviser_spec.stet, and none of this runs.
import time { Month }
import ../courtyard { Courtyard }
import ../light { Day, FourDays, crowns_in, is_in_leaf, is_lit }
import ../plan { Planting }
import ../plants { light_needs }
import ../sky { Ray }
import ../trees { Tree }
import ./light_spec { passes_through }

pub spec fn is_crown_in_the_way(
  other: Planting,
  planting: Planting,
  yard: Courtyard,
  month: Month,
  ray: Ray,
) -> Bool {
  other != planting
    and other.tree() is some(tree)
    and is_in_leaf(tree, yard, month)
    and passes_through(tree, planting.spot, planting.plant.light_height(), ray)
}

pub spec fn still_reaches(
  planting: Planting,
  plantings: [Planting],
  yard: Courtyard,
  month: Month,
  ray: Ray,
) -> Bool {
  is_lit(yard, crowns_in(yard, month), planting.spot, ray, planting.plant.light_height())
    and every other in plantings { not is_crown_in_the_way(other, planting, yard, month, ray) }
}

pub spec fn grown_minutes(
  yard: Courtyard,
  planting: Planting,
  plantings: [Planting],
  day: Day,
) -> Int {
  opaque

  6 * day.rays.count(ray => still_reaches(planting, plantings, yard, day.month, ray))
}

// It gets too little sun on one of its four days, once the trees among `plantings` are full-grown.
pub spec fn is_starved(yard: Courtyard, planting: Planting, plantings: [Planting]) -> Bool {
  opaque

  (days, wants) = (FourDays(yard), light_needs(planting.plant))
  grown_minutes(yard, planting, plantings, days.winter) < 60 * wants.winter.least
    or grown_minutes(yard, planting, plantings, days.early) < 60 * wants.summer.least
    or grown_minutes(yard, planting, plantings, days.middle) < 60 * wants.summer.least
    or grown_minutes(yard, planting, plantings, days.late) < 60 * wants.summer.least
}

pub spec fn none_is_starved(yard: Courtyard, plantings: [Planting]) -> Bool {
  every planting in plantings { not is_starved(yard, planting, plantings) }
}

// Every tree of `fewer` that could shade this planting is in `more` too.
pub spec fn has_the_trees_of(more: [Planting], fewer: [Planting], planting: Planting) -> Bool {
  every other in fewer { other == planting or other.tree() is none or more.has(other) }
}

proof fn more_trees_never_feed_a_plant(
  yard: Courtyard,
  planting: Planting,
  fewer: [Planting],
  more: [Planting],
) {
  require has_the_trees_of(more, fewer, planting)
  claim if is_starved(yard, planting, fewer) { is_starved(yard, planting, more) }

  // It holds day by day.
  prove every day: Day {
    grown_minutes(yard, planting, more, day) <= grown_minutes(yard, planting, fewer, day)
  } by {
    more_trees_never_add_sun(yard, planting, fewer, more, day)
  }
}

proof fn more_trees_never_add_sun(
  yard: Courtyard,
  planting: Planting,
  fewer: [Planting],
  more: [Planting],
  day: Day,
) {
  require has_the_trees_of(more, fewer, planting)
  claim grown_minutes(yard, planting, more, day) <= grown_minutes(yard, planting, fewer, day)

  prove every ray in day.rays {
    if still_reaches(planting, more, yard, day.month, ray) {
      still_reaches(planting, fewer, yard, day.month, ray)
    }
  }
}

// If none of some plants is starved, that's still so when some are taken away.
pub proof fn fewer_plants_starve_none(yard: Courtyard, fewer: [Planting], more: [Planting]) {
  require none_is_starved(yard, more) and every planting in fewer { more.has(planting) }
  claim none_is_starved(yard, fewer)

  prove every planting in fewer { not is_starved(yard, planting, fewer) } by {
    more_trees_never_feed_a_plant(yard, planting, fewer, more)
  }
}

// A newcomer doesn't shade itself, and shades nothing else unless it's a tree.
pub proof fn only_a_tree_starves_others(
  yard: Courtyard,
  plantings: [Planting],
  newcomer: Planting,
) {
  require none_is_starved(yard, plantings)

  spec grown = plantings + [newcomer]
  claim is_starved(yard, newcomer, grown) == is_starved(yard, newcomer, plantings)
  claim if newcomer.tree() is none {
    every other in plantings { not is_starved(yard, other, grown) }
  } by {
    prove every other in plantings { not is_starved(yard, other, grown) } by {
      more_trees_never_feed_a_plant(yard, other, grown, plantings)
    }
  }
}

// `sun_minutes` is given the crowns, and this is about the plants that they belong to.
pub proof fn the_crowns_are_the_other_trees(
  yard: Courtyard,
  planting: Planting,
  plantings: [Planting],
  crowns: [Tree],
  day: Day,
) {
  require every tree: Tree {
    crowns.has(tree) == any other in plantings { other != planting and other.tree() == some(tree) }
  }

  claim light.sun_minutes(yard, planting.spot, day, planting.plant.light_height(), crowns)
    == grown_minutes(yard, planting, plantings, day)

  prove every ray in day.rays {
    still_reaches(planting, plantings, yard, day.month, ray) == light.gets_through(
      yard,
      crowns,
      day.month,
      planting.spot,
      planting.plant.light_height(),
      ray,
    )
  }
}
