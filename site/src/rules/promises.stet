// What README.md promises of every plan, worded from the answers that the owner gave. The spec
// functions here call none of the code that they judge, and spell out their own figures, so that
// one slip can't change both. Don't merge them with that code.
import ./courtyard { Courtyard, Door }
import ./plan { Plan, Planting, blocks_a_door }
import ./specks { Speck }

spec fn is_under_leaves(planting: Planting, speck: Speck) -> Bool {
  speck.is_within(planting.plant.spread / 2, planting.spot.x, planting.spot.y)
}

// A seat is 1.4 m across. It's where she put it, or as near as the walls now allow.
spec fn is_under_a_seat(yard: Courtyard, speck: Speck) -> Bool {
  any seat in yard.seats {
    speck.is_within(
      70,
      max(70, min(seat.x, yard.width - 70)),
      max(70, min(seat.y, yard.depth - 70)),
    )
  }
}

// The fountain is 1.2 m across.
spec fn is_under_the_fountain(yard: Courtyard, speck: Speck) -> Bool {
  yard.has_fountain and speck.is_within(60, yard.width / 2, yard.depth / 2)
}

pub proof fn no_plant_overlaps_anything(plan: Plan, speck: Speck) {
  claim every index, planting in plan.plantings {
    if is_under_leaves(planting, speck) {
      not is_under_a_seat(plan.yard, speck)
        and not is_under_the_fountain(plan.yard, speck)
        and every other_index, other in plan.plantings {
          other_index == index or not is_under_leaves(other, speck)
        }
    }
  }
}

// A door is where she put it, unless that's past the end of its wall, and then it's at that end.
// Its doorway is the 1.2 m in front of it.
spec fn is_in_doorway(yard: Courtyard, door: Door, speck: Speck) -> Bool {
  (x, y, parts) = (speck.x, speck.y, speck.parts)
  (wall_length, along, out) = match door.wall {
    :far => (yard.width, x, y)
    :near => (yard.width, x, yard.depth * parts - y)
    :left => (yard.depth, y, x)
    :right => (yard.depth, y, yard.width * parts - x)
  }

  end = min(door.offset + door.width, wall_length)
  (end - door.width) * parts <= along <= end * parts and 0 <= out <= 120 * parts
}

pub proof fn no_plant_grows_into_a_doorway(plan: Plan, speck: Speck) {
  claim every planting in plan.plantings {
    every door in plan.yard.doors {
      not (is_in_doorway(plan.yard, door, speck) and is_under_leaves(planting, speck))
    }
  }

  prove every planting in plan.plantings { not grows_into_a_doorway(plan.yard, planting) } by {
    blocked_doors_are_found(plan.yard, planting)
  }
}

spec fn grows_into_a_doorway(yard: Courtyard, planting: Planting) -> Bool {
  any door in yard.doors {
    any speck: Speck {
      is_in_doorway(yard, door, speck) and is_under_leaves(planting, speck)
    }
  }
}

proof fn blocked_doors_are_found(yard: Courtyard, planting: Planting) {
  claim blocks_a_door(yard, planting) == grows_into_a_doorway(yard, planting)

  prove every door in yard.doors {
    every speck: Speck {
      is_in_doorway(yard, door, speck) == speck.is_in(yard.doorway(door))
    }
  }

  prove every speck: Speck {
    is_under_leaves(planting, speck) == speck.is_under(planting.canopy())
  }
}
