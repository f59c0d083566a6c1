// The second step has the owner measure a shadow, to check her answers.
import locale
import ../answers
import ../picture/frame { Frame }
import ../picture/picture { Picture }
import ../picture/tape { Tape }
import ../refusals
import ../rules/courtyard { Courtyard, Wall }
import ../rules/floor { Distance }
import ../rules/shadow_check { Reading }
import ../rules/shadows { any_edge_on_floor, easiest_wall, expected_reach, shortest_check }
import ../rules/sky { Sun, month_at, sun_at }
import ../words
import ./controls { Choice, Question }
import ./readings { Readings }

var now = Clock.now()
var is_earlier = false
var earlier: Moment? = none

// Until she picks a wall or starts typing, the page suggests one.
var picked_wall: Wall? = none

live moment = if @is_earlier { @earlier else @now } else { @now }
live sun = sun_at(answers.yard.location, @moment)
live easiest = easiest_wall(answers.yard, @sun.ray(answers.yard.bearing))
live wall: Wall = @picked_wall else @easiest else :near
live is_wall_chosen = @picked_wall is not none or @easiest is not none

pub view ShadowStage(yard: Courtyard) {
  <Picture
    frame={Frame(yard)}
    sun={@sun}
    month={month_at(yard.location, @moment)}
    aria-label="The shadows that your answers predict"
  >
    if @is_wall_chosen
        and expected_reach(yard, @wall, @sun.ray(yard.bearing)) is some(reach)
        and 0 < reach < yard.span_from(@wall) {
      <Tape frame={Frame(yard)} wall={@wall} reach={reach} ray={@sun.ray(yard.bearing)}/>
    }
  </Picture>
  <figcaption class="muted">
    "If your answers are right, this is your courtyard on {locale.date_time(@moment)}."
  </figcaption>
}

pub view ShadowStep(yard: Courtyard) {
  task keep_time {
    loop {
      @now = Clock.now()
      await sleep(10s)
    }
  }

  <h2>"Check it against a shadow"</h2>
  <p class="lead">
    "A wall's shadow gives away its height and the way that it faces. Step outside with a tape measure, or skip this for now."
  </p>
  <Question title="When are you looking?">
    <Choice
      label="When"
      options={["Now", "I looked earlier"]}
      chosen={if @is_earlier { 1 } else { 0 }}
      on.choose={@is_earlier = value == 1}
    />
    if @is_earlier {
      <label>
        "Date and time, by this device's clock" <input type="datetime-local" value={edit @earlier}/>
      </label>
    }
    if not @is_earlier or @earlier is not none {
      <p class="sky-report">{sky_report(yard, @sun, @easiest)}</p>
    }
  </Question>
  <Question
    title="How far does the shadow reach?"
    hint="Find the edge that runs parallel to the wall, and measure straight out to it from the wall's foot."
  >
    if not yard.trees.is_empty() {
      <p class="alert clear-of-trees">
        "This checks only the walls, so measure clear of {if yard.trees.size == 1 { "your tree's" } else { "your trees'" }} shade."
      </p>
    }
    <MeasureForm yard={yard}/>
  </Question>
  <Readings yard={yard}/>
}

fn sky_report(yard: Courtyard, position: Sun, suggested: Wall?) -> Text {
  if not position.is_up() {
    return "The sun is down, so there's no shadow to measure. Come back by day, or give the time of a shadow that you saw earlier."
  }

  side = words.compass_point(position.azimuth.round().to_int_clamped(0, 360))
  advice = match suggested {
    some(best) => "The {best.name} wall should have the clearest shadow."
    none if any_edge_on_floor(yard, position.ray(yard.bearing)) => "By your answers, the shadows that end on the floor are under {words.meters(shortest_check)}, which is too short to check anything. Try when the sun is lower."
    none => "By your answers, no shadow ends on the floor. If you can see one that does, measure it, and otherwise try nearer noon."
  }

  "The sun is {position.altitude.to_fixed(0)}° up in the {side}. {advice}"
}

view MeasureForm(yard: Courtyard) {
  var meters: F64? = none
  var problem: Text? = none
  live span = yard.span_from(@wall)
  live reach = @meters.map(typed => (typed * 100.0).round().to_int(0, @span)) else none

  // She may leave without pressing Check.
  fn check_range() {
    if @meters is none or @reach is not none {
      refusals.withdraw_shadow_notice()
    } else {
      range = "0 to {words.meters(@span)}"
      refusals.refuse_shadow("The {@wall.name} wall's shadow takes {range}, and none was added.")
    }
  }

  fn submit() {
    @now = Clock.now()
    @problem = none
    if @is_earlier and (@earlier is none or @moment > @now) {
      @problem = "Give the date and time when you saw it, which can't be in the future."
    } else if not @sun.is_up() {
      @problem = "The sun was down at that time. Check the time, and the city in the first step."
    } else if @reach is some(reach) {
      answers.add_reading(Reading { at: @moment, wall: @wall, reach: Distance(reach) })
      refusals.withdraw_shadow_notice()
      (@meters, @picked_wall) = (none, none)
    } else {
      @problem = "Enter a distance from 0 to {words.meters(@span)}, which is where you said the opposite wall is."
    }
  }

  <form class="measure" on.submit={submit()}>
    <label>
      "Shadow of"
      <select value={@wall} on.change={@picked_wall = value}>
        for choice in Wall.all { <option value={choice.name}>{choice.label}</option> }
      </select>
    </label>
    <label>
      "Reach in meters"
      <input
        inputmode="decimal"
        value={edit @meters}
        on.input={@picked_wall = @wall}
        on.change={check_range()}
      />
    </label>
    <button>"Check"</button>
  </form>
  if @problem is some(message) { <p class="danger" role="alert">{message}</p> }
}
