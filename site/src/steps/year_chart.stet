// Shows when the sun reaches one spot, for each month of the year.
import time
import ../rules/courtyard { Courtyard }
import ../rules/floor { Point }
import ../rules/light { day_for_month, sun_minutes }
import ../rules/sun_map { Spell, daytime, sunny_spells }
import ../words

// The bars run from 3:00 to 21:00.
const first_minute = 180
const minutes_shown = 1080

pub view YearChart(yard: Courtyard, spot: Point) {
  <div class="year">
    <div class="axis" aria-hidden="true">
      for hour in 6..=18 by 3 { <span>{words.clock(60 * hour)}</span> }
    </div>
    <ol>
      for month in 1..=12 { <MonthRow yard={yard} spot={spot} month={month}/> }
    </ol>
  </div>
}

view MonthRow(yard: Courtyard, spot: Point, month: time.Month) {
  live day = day_for_month(yard, month)
  live sunny = sunny_spells(yard, spot, @day)

  <li>
    <span>{time.month_names[month - 1].first_bytes(3)}</span>
    <svg
      viewBox="{first_minute} 0 {minutes_shown} 1"
      preserveAspectRatio="none"
      role="img"
      aria-label={describe(@sunny)}
    >
      for spell in daytime(@day) key spell.from {
        <rect class="shaded" x={spell.from} width={spell.to - spell.from} height="1"/>
      }
      for spell in @sunny key spell.from {
        <rect class="sunny" x={spell.from} width={spell.to - spell.from} height="1"/>
      }
    </svg>
    <b>{words.hours(sun_minutes(yard, spot, @day))}</b>
  </li>
}

fn describe(sunny: [Spell]) -> Text {
  if sunny.is_empty() { return "No sun" }
  "Sun "
    + sunny.map(spell => "from {words.clock(spell.from)} to {words.clock(spell.to)}").join(" and ")
}
