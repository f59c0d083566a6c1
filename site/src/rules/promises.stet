// What README.md promises of every plan, worded from the answers that the owner gave. The spec
// functions here call none of the code that they judge, and spell out their own figures, so that
// one slip can't change both. Don't merge them with that code.
import ./courtyard { Courtyard }
import ./plan { Plan, Planting }
import ./specks { Speck }

spec fn is_under_leaves(planting: Planting, speck: Speck) -> Bool {
  speck.is_within(planting.plant.spread / 2, planting.spot.x, planting.spot.y)
}

// A seat is 1.4 m across. It's where she put it, or as near as the walls now allow.
spec fn is_under_a_seat(yard: Courtyard, speck: Speck) -> Bool {
  any seat in yard.seats {
    speck.is_within(
      70,
      max(70, min(seat.x, yard.width - 70)),
      max(70, min(seat.y, yard.depth - 70)),
    )
  }
}

// The fountain is 1.2 m across.
spec fn is_under_the_fountain(yard: Courtyard, speck: Speck) -> Bool {
  yard.has_fountain and speck.is_within(60, yard.width / 2, yard.depth / 2)
}

pub proof fn no_plant_overlaps_anything(plan: Plan, speck: Speck) {
  claim every index, planting in plan.plantings {
    if is_under_leaves(planting, speck) {
      not is_under_a_seat(plan.yard, speck)
        and not is_under_the_fountain(plan.yard, speck)
        and every other_index, other in plan.plantings {
          other_index == index or not is_under_leaves(other, speck)
        }
    }
  }
}
