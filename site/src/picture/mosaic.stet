// Draws the hours of sun as a mosaic, with a color for each whole hour.
import ../rules/sun_map { Tile }

// The last color is for this many hours or more.
const most_hours = 9

pub fn band(minutes: Int) -> Int { min(minutes / 60, most_hours) }

pub view Mosaic(tiles: [Tile]) {
  <g class="mosaic">
    for hour in 0..=most_hours {
      <path class="hours-{hour}" d={trace_tiles(tiles.filter(tile => band(tile.minutes) == hour))}/>
    }
  </g>
}

// A path for each color is much quicker to draw than a thousand rectangles.
fn trace_tiles(tiles: [Tile]) -> Text {
  tiles
    .map(
      tile => "M{tile.area.left} {tile.area.top}H{tile.area.right}V{tile.area.bottom}H{tile.area.left}Z"
    )
    .join("")
}

pub view Legend() {
  <div class="legend">
    <ol aria-hidden="true">
      for hour in 0..=most_hours {
        <li class="hours-{hour}">
          if hour == most_hours { "{hour}+" } else { "{hour}" }
        </li>
      }
    </ol>
    <small class="muted">"Hours of direct sun in a clear day"</small>
  </div>
}
