import random
import ./courtyard { Courtyard, example }

// Turning down all that comes after a favorite leaves the plan as it stood at that one's turn.
test "a favorite's reason is the one that it would get if nothing were planted after it" {
  set_time_limit(120s)
  var rng = random.new(5), reasons = Set<Outcome>()
  for _ in 0..40 {
    yard = Courtyard { ..example(), width: 500 + rng.below(400), depth: 500 + rng.below(400) }
    var favorites = Plant.all.list()
    rng.shuffle(edit favorites)
    favorites.truncate(1 + rng.below(16))
    (surveyed, wishes) = (Survey(yard), Wishes { liters: rng.below(300), favorites })
    plan = advise(surveyed, wishes)
    for turn, plant in favorites {
      if plan.has(plant) { continue }
      so_far = favorites[..turn + 1].list()
      cut_short = Wishes {
        ..wishes,
        favorites: so_far,
        declined: Plant.all.filter(it => not so_far.has(it)),
      }

      reason = outcome(plant, plan, surveyed, wishes)
      expect reason == outcome(plant, advise(surveyed, cut_short), surveyed, cut_short)
      reasons.add(reason)
    }
  }

  expect [Outcome.no_room, :too_thirsty, :too_shady].all(reason => reasons.has(reason))
}
