// What she should know before she trusts the hours or the plan.
import unicode
import ../advice
import ../answers
import ../reasons
import ../rules/courtyard { Courtyard, Wall }
import ../rules/fruit_and_scent { lacks_fruit, lacks_scent }
import ../rules/plan { Plan }
import ../rules/support { Checked, bearing_margin, support_for }
import ../rules/wishes { Wishes }
import ../words

pub view ShadowStatus(yard: Courtyard) {
  match support_for(yard, answers.readings) {
    :contradicted => <p class="alert danger shadow-status">
      "A shadow that you measured doesn't agree with your answers, so these hours may be wrong. Go back to Shadow before you buy anything."
    </p>
    :checked(Checked { shadows, walls, is_bearing_checked }) => {
      others = Wall.all.filter(wall => not walls.has(wall))
      <div>
        <p class="status success shadow-status">
          "Checked against {shadows.with_noun("real shadow", "real shadows")}: {words.walls(walls)}."
        </p>
        if not others.is_empty() {
          <p class="status warning shadow-status">"Not yet checked: {words.walls(others)}."</p>
        }
        <BearingStatus is_checked={is_bearing_checked}/>
      </div>
    }
    :unchecked => <p class="status warning shadow-status">
      "Not yet checked against a real shadow"
    </p>
  }
}

pub view BearingStatus(is_checked: Bool) {
  if is_checked {
    <p class="status success bearing-status">
      "The bearing is checked to within {bearing_margin}°."
    </p>
  } else {
    <p class="status warning bearing-status">
      "The bearing is still in doubt. Measure a second wall's shadow at the same time of day."
    </p>
  }
}

pub view UnmetWishes(plan: Plan, wishes: Wishes) {
  for index, unmet in unmet_wishes(plan, wishes) key index { <p class="alert unmet">{unmet}</p> }
}

fn unmet_wishes(plan: Plan, wishes: Wishes) -> List<Text> {
  if plan.plantings.is_empty() {
    return ["Nothing on the list suits these answers. The list below says why, plant by plant."]
  }

  var found = wishes.favorites.filter(plant => not plan.has(plant)).map(plant => {
    "{plant.label} was left out: {unicode.lower(reasons.explain(advice.outcome(plant)))}."
  })

  if lacks_fruit(plan, wishes) {
    found.push("There's no fruit in this plan. The list below says why.")
  }

  if lacks_scent(plan, wishes) {
    found.push("There's no scent in this plan. The list below says why.")
  }

  found
}
