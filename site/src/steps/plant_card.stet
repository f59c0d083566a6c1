// One plant of the plan, with its place, its reasons, and its light set against its needs.
import icons { Icon }
import widgets/toasts
import ../answers { change_wishes }
import ../picture/foliage { Thumbnail }
import ../portraits { botanical_name, remark }
import ../reasons
import ../rules/light { SunRange }
import ../rules/plan { Plan, Planting, grown_sun }
import ../rules/plants { Hours, Plant, light_needs }
import ../rules/wishes { Wishes }
import ../words
import ./controls { Prose, refuse_undo }

// A gauge runs from no sun to this many minutes.
const gauge_minutes = 720

pub view PlantCard(plan: Plan, planting: Planting, wishes: Wishes, number: Int, ...li) {
  live sun = grown_sun(plan.yard, plan.days, planting, plan.plantings)
  (yard, plant) = (plan.yard, planting.plant)
  winter = SunRange { least: @sun.winter, most: @sun.winter }

  <li class="plant" ...>
    <div class="portrait"><Thumbnail plant={plant}/><span class="numeral">"{number}"</span></div>
    <header>
      <h3>{plant.label}</h3>
      <i class="muted" lang="la">{botanical_name(plant)}</i>
    </header>
    <p class="place">
      <Icon name={icons.map_pin}/>
      <span>
        <b>"{reasons.place(yard, planting)},"</b>" "
        <Prose text={words.position(yard, planting.spot)}/>
      </span>
    </p>
    <p class="pour">
      <Icon name={icons.droplet}/>
      <b><Prose text={reasons.watering_advice(plant, plan.watering)}/></b>
    </p>
    <p class="reason">
      <Prose text={(reasons.motives(yard, planting, wishes) + [Text(remark(plant))]).join(" ")}/>
    </p>
    <div class="gauges">
      <Gauge season="Winter" sun={winter} needs={light_needs(plant).winter}/>
      <Gauge season="Summer" sun={@sun.summer} needs={light_needs(plant).summer}/>
    </div>
    if reasons.shade_note(plan, planting) is some(note) {
      <small class="muted shade-note">{note}</small>
    }
    if reasons.buying_tip(yard, planting) is some(tip) { <p class="tip"><Prose text={tip}/></p> }
    <footer>
      <small class="muted"><Prose text={reasons.facts(plant)}/></small>
      <button
        class="link small screen-only"
        aria-label="Not this one: {plant.label}"
        on.click={decline(plant)}
      >
        "Not this one"
      </button>
    </footer>
  </li>
}

view Gauge(season: Str, sun: SunRange, needs: Hours) {
  (least, most) = (Int(needs.least) * 60, min(Int(needs.most) * 60, gauge_minutes))

  <div class="gauge">
    <span>"{season} sun " <b>{words.hours_between(sun.least, sun.most)}</b></span>
    <div aria-hidden="true">
      <span
        class="range"
        style.left="{percent(least)}%"
        style.width="{percent(most - least)}%"
      ></span>
      <span
        class="gets"
        style.left="{percent(sun.least)}%"
        style.right="{percent(gauge_minutes - min(sun.most, gauge_minutes))}%"
      ></span>
    </div>
    <small class="muted"><Prose text="Takes {reasons.need(needs)}"/></small>
  </div>
}

fn percent(minutes: Int) -> F64 {
  (100.0 * F64(min(minutes, gauge_minutes)) / F64(gauge_minutes)).round_to(1)
}

action decline(plant: Plant) {
  overlap if running

  rank = answers.wishes.favorites.find(plant)
  change_wishes(it => it.decline(plant))
  if not await toasts.show_with_button("{plant.label} is out of the plan.", "Undo") { return }
  if answers.wishes.declined.has(plant) {
    change_wishes(it => it.take_back(plant, rank))
  } else {
    refuse_undo()
  }
}
