// The third step shows the hours of sun, by season and by corner.
import fields
import extra/data_table
import ../daylight { SeasonChoice }
import ../picture/frame { Frame }
import ../picture/mosaic { Legend, Mosaic }
import ../picture/picture { Picture, Tag, pointed_at }
import ../rules/courtyard { Courtyard }
import ../rules/floor { Point }
import ../rules/light { day_for_season, sun_minutes }
import ../rules/sky { Season }
import ../rules/sun_map { Landmark, tiles }
import ../words
import ./caveats { ShadowStatus }
import ./controls { Question }
import ./year_chart { YearChart }

// In centimeters.
const arrow_step = 20
const wall_margin = 10

// The place whose year is charted.
type Probe = landmark(Landmark) | point(Point)

var probe = Probe.landmark(:far_right)

fn probed_point(yard: Courtyard) -> Point {
  match @probe {
    :landmark(landmark) => landmark.point(yard)
    :point(point) => yard.point_inside(point.x, point.y, wall_margin)
  }
}

pub view SunStage(yard: Courtyard) {
  live frame = Frame(yard)
  live spot = probed_point(yard)

  fn nudge(event: KeyEvent) {
    (across, along) = match event.key {
      "ArrowLeft" => (-arrow_step, 0)
      "ArrowRight" => (arrow_step, 0)
      "ArrowUp" => (0, -arrow_step)
      "ArrowDown" => (0, arrow_step)
      else => return
    }

    event.prevent_default()
    @probe = :point(yard.point_inside(@spot.x + across, @spot.y + along, wall_margin))
  }

  <div
    class="pickable"
    role="slider"
    tabindex="0"
    aria-label="The spot to chart, which the arrow keys move"
    aria-valuenow={@spot.x}
    aria-valuetext={words.position(yard, @spot)}
    on.keydown={nudge(event)}
    on.click={@probe = :point(pointed_at(@frame, event, wall_margin))}
  >
    <SunMap frame={@frame} spot={@spot}/>
  </div>
  <figcaption>
    <SeasonChoice/>
    <Legend/>
  </figcaption>
}

view SunMap(frame: Frame, spot: Point) {
  live day = day_for_season(frame.yard, daylight.season)

  <Picture frame={frame} sun={none} month={@day.month} aria-label="A map of the hours of sun">
    view ground() { <Mosaic tiles={tiles(frame.yard, @day)}/> }
    <g class="probe">
      <circle cx={spot.x} cy={spot.y} r={9.0 / frame.scale}/>
      <Tag
        frame={frame}
        x={F64(spot.x)}
        y={F64(spot.y) - 42.0 / frame.scale}
        text={words.hours(sun_minutes(frame.yard, spot, @day))}
      />
    </g>
  </Picture>
}

pub view SunStep(yard: Courtyard) {
  live title = match @probe {
    :landmark(landmark) => "{landmark.label}, through the year"
    :point(_) => "Your spot, through the year"
  }

  <h2>"See where the sun falls"</h2>
  <p class="lead">
    "These are the hours of direct sun on the floor, on the shortest day, at the equinox and on the longest day. Summer here is {words.twenty_first_of(Season.summer.month(yard.location.latitude))}."
    if not yard.trees.is_empty() {
      " They count the shade of the trees that you have, and not of any that are planned."
    }
  </p>
  <ShadowStatus yard={yard}/>
  <CornerTable yard={yard}/>
  <Question
    title={@title}
    hint="It's {words.position(yard, probed_point(yard))}. Choose another from the table, or anywhere on the map."
  >
    <YearChart yard={yard} spot={probed_point(yard)}/>
    <small class="muted">
      "Gold is direct sun, and violet is daytime shade. Each bar is for the 21st of its month, by the sundial."
    </small>
  </Question>
}

data CornerRow { landmark: Landmark, winter: Int, equinox: Int, summer: Int }
CornerRow is fields.Fields

fn corner_row(yard: Courtyard, landmark: Landmark) -> CornerRow {
  spot = landmark.point(yard)
  CornerRow {
    landmark,
    winter: sun_minutes(yard, spot, day_for_season(yard, :winter)),
    equinox: sun_minutes(yard, spot, day_for_season(yard, :equinox)),
    summer: sun_minutes(yard, spot, day_for_season(yard, :summer)),
  }
}

view CornerTable(yard: Courtyard) {
  live columns = [
    data_table.column("landmark", "Place", sortable: false),
    data_table.column("winter", "Winter", numeric: true),
    data_table.column("equinox", "Equinox", numeric: true),
    data_table.column("summer", "Summer", numeric: true),
  ]
  live rows = Landmark.all.map(landmark => corner_row(yard, landmark))
  live table = data_table.table(@rows, row => "{row.landmark.name}", @columns)

  <data_table.Table table={@table} label="Hours of sun" class="corners" cards={false}>
    view cell(row, field) {
      match field {
        "winter" => <Hours minutes={row.winter}/>
        "equinox" => <Hours minutes={row.equinox}/>
        "summer" => <Hours minutes={row.summer}/>
        else => <button
          class="link"
          aria-pressed={@probe == :landmark(row.landmark)}
          on.click={@probe = :landmark(row.landmark)}
        >
          {row.landmark.label}
        </button>
      }
    }
  </data_table.Table>
}

view Hours(minutes: Int) {
  <span class="swatch hours-{mosaic.band(minutes)}">{words.hours(minutes)}</span>
}
