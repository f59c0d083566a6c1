// The last step shows the plan: a few plants, each with a place and a reason.
import icons { Icon }
import ../daylight { SeasonChoice, TimeOfDay }
import ../picture/foliage { Foliage }
import ../picture/frame { Frame }
import ../picture/picture { Picture }
import ../rules/plan { Plan, Planting }
import ../rules/plants { Plant }
import ../rules/sky { summer_months }
import ../rules/wishes { Wishes }
import ../words
import ./caveats { ShadowStatus, UnmetWishes }
import ./controls { Prose, Question }
import ./plant_card { PlantCard }
import ./plant_list { PlantList }

// The plant that the pointer is on, in the picture or in the list.
var pointed: Plant? = none

pub view PlantsStage(plan: Plan) {
  live frame = Frame(plan.yard)

  <Picture
    frame={@frame}
    sun={daylight.sun(plan.yard.location.latitude)}
    month={daylight.month(plan.yard.location.latitude)}
    planned={plan.trees()}
    aria-label="Your courtyard, with its plants full-grown"
  >
    for planting in plan.plantings key planting.plant { <Grown planting={planting}/> }
    for index, planting in plan.plantings key planting.plant {
      <Marker frame={@frame} planting={planting} number={index + 1}/>
    }
  </Picture>
  <figcaption>
    <SeasonChoice/>
    <TimeOfDay latitude={plan.yard.location.latitude}/>
  </figcaption>
}

view Grown(planting: Planting) {
  canopy = planting.canopy()

  <g
    class="grown"
    class.pointed={@pointed == planting.plant}
    transform="translate({canopy.center.x} {canopy.center.y})"
    on.pointerenter={@pointed = planting.plant}
    on.pointerleave={@pointed = none}
  >
    <circle class="reach" r={canopy.radius}/>
    <g transform="scale({F64(canopy.radius) / 100.0})">
      <g class="sprout"><Foliage plant={planting.plant}/></g>
    </g>
  </g>
}

view Marker(frame: Frame, planting: Planting, number: Int) {
  // A small plant would be hidden by its number, so that goes beside it, toward the nearest wall.
  radius = F64(planting.plant.radius()) * frame.scale
  shift = if radius < 40.0 { radius + 16.0 } else { 0.0 }
  turn = frame.yard.nearest_wall(planting.spot).turn

  <g
    class="marker"
    transform="translate({planting.spot.x} {planting.spot.y}) scale({1.0 / frame.scale}) rotate({turn}) translate(0 {-shift}) rotate({-turn})"
  >
    <circle r="16"/>
    <text>"{number}"</text>
  </g>
}

pub view PlantsStep(plan: Plan, wishes: Wishes) {
  <div class="row">
    <h2>"What will grow here"</h2>
    <button class="ghost end screen-only" aria-label="Print" on.click={Window.print()}>
      <Icon name={icons.printer}/><span class="wide-only">"Print"</span>
    </button>
  </div>
  if not plan.plantings.is_empty() {
    (early, middle, late) = summer_months(plan.yard.location.latitude)
    <p class="lead">
      "Each is drawn full-grown, and has the light that it needs on the shortest day of winter, and on {words.twenty_first_of(early)}, {words.twenty_first_of(middle)} and {words.twenty_first_of(late)}. Other months can be much dimmer or brighter, so look under Sun for the year on the floor at its spot."
    </p>
  }
  <ShadowStatus yard={plan.yard}/>
  if not plan.plantings.is_empty() {
    <WaterBar plan={plan}/>
    <EachWatering plan={plan}/>
  }
  <UnmetWishes plan={plan} wishes={wishes}/>
  <ol class="plants" tabindex="-1">
    for index, planting in plan.plantings key planting.plant {
      <PlantCard
        plan={plan}
        planting={planting}
        wishes={wishes}
        number={index + 1}
        class.pointed={@pointed == planting.plant}
        on.pointerenter={@pointed = planting.plant}
        on.pointerleave={@pointed = none}
      />
    }
  </ol>
  <small class="muted">
    <Prose text="The sun is counted on clear days: at the middle of a tree's crown, 1.8 m up for a climber, and on the floor for the rest. The hours are with every tree full-grown, and no plant needs a planned tree's shade. Only your four walls and the crowns of trees cast any. The plants' needs are rules of thumb for a mild winter and a dry summer, so ask at a nursery before you buy."/>
  </small>
  <div class="screen-only">
    <Question
      title="The whole sample list"
      hint="Give a plant a heart, and it's placed first if its light, your water and the room allow."
    >
      <PlantList wishes={wishes}/>
    </Question>
  </div>
}

view WaterBar(plan: Plan) {
  <div class="water-use">
    <p>
      <Icon name={icons.droplets}/>
      <span>
        <b class="figure">"{plan.liters_needed_a_week()} L"</b>
        <Prose text=" of your {plan.limit} L a week"/>
      </span>
    </p>
    <div aria-hidden="true">
      for planting in plan.plantings key planting.plant {
        <span
          class.pointed={@pointed == planting.plant}
          style.width="{100.0 * F64(planting.plant.liters) / F64(plan.limit)}%"
        ></span>
      }
    </div>
  </div>
}

view EachWatering(plan: Plan) {
  week = plan.half_liters_poured_a_week()

  <p class="each-watering">
    <b><Prose text="Each watering takes {words.liters(plan.half_liters_each())} in all."/></b>
    <span class="muted">
      " The amounts are for the hottest week, and cooler ones need less."
      if week > 2 * plan.liters_needed_a_week() {
        <Prose text=" They're rounded up, so you'll pour {words.liters(week)} in that week, which is still within your limit."/>
      }
    </span>
  </p>
}
