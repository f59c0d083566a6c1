// Draws what's built: the walls and their doors, the paving, the seats and the fountain.
import ../rules/courtyard { Door, Wall }
import ../rules/floor { Circle }
import ../rules/sky { Ray }
import ../rules/trees { Tree }
import ../words
import ./frame { Dot, Frame, outline }
import ./shade

const coping_width = 16.0

// Doors are drawn taller than life, since the walls are so foreshortened.
const door_height = 380.0

pub view WallFace(frame: Frame, wall: Wall, ray: Ray?, crowns: [Tree]) {
  (length, height) = (F64(frame.yard.length(wall)), F64(frame.yard.height(wall)))

  <g class="wall wall-{wall.name}">
    <polygon class="plaster" points={band(frame, wall, 0.0, height)}/>
    <polygon class="dado" points={band(frame, wall, 0.0, min(70.0, height / 2.0))}/>
    for i, door in frame.yard.doors key i {
      if door.wall == wall {
        <polygon class="door-surround" points={arch(frame, door, 14.0)}/>
        <polygon class="door" points={arch(frame, door, 0.0)}/>
      }
    }
    if ray is some(sunlight) {
      <g class="shade">
        <polygon points={outline(shade.wall_shadow(frame, wall, sunlight))}/>
        for i, tree in crowns key i {
          <polygon
            class="crown-shade"
            points={outline(shade.crown_on_wall(frame, wall, tree, sunlight))}
          />
        }
      </g>
    }
    <polygon
      class="coping"
      points={outline([
        frame.on_wall(wall, 0.0, height),
        frame.on_wall(wall, length, height),
        frame.on_wall(wall, length, height, beyond: coping_width),
        frame.on_wall(wall, 0.0, height, beyond: coping_width),
      ])}
    />
    <polyline
      class="merlons"
      points={outline(
        [0.0, length].map(along => frame.on_wall(wall, along, height, beyond: coping_width / 2.0))
      )}
    />
    <WallLabel frame={frame} wall={wall}/>
  </g>
}

table label_angle(wall: Wall) -> Int {
  :left  => -90
  :right => 90
  else   => 0
}

view WallLabel(frame: Frame, wall: Wall) {
  yard = frame.yard
  at = frame.on_wall(
    wall,
    F64(yard.length(wall)) / 2.0,
    F64(yard.height(wall)),
    beyond: coping_width + 20.0,
  )

  <text class="wall-label" transform="translate({at.x} {at.y}) rotate({label_angle(wall)})">
    "{wall.label} · {words.side_of(yard, wall)} · {words.meters(yard.height(wall))}"
  </text>
}

// A strip along the whole of a wall, between two heights.
fn band(frame: Frame, wall: Wall, low: F64, high: F64) -> Text {
  length = F64(frame.yard.length(wall))
  outline([
    frame.on_wall(wall, 0.0, low), frame.on_wall(wall, length, low),
    frame.on_wall(wall, length, high), frame.on_wall(wall, 0.0, high),
  ])
}

// One side of a horseshoe arch, as fractions of the door's half width and of its height.
const arch_profile = [
  (1.0, 0.0), (1.0, 0.5), (0.85, 0.52), (1.0, 0.62), (1.0, 0.72), (0.85, 0.83), (0.5, 0.93),
  (0.0, 1.0),
]

fn arch(frame: Frame, door: Door, border: F64) -> Text {
  half = F64(door.width) / 2.0
  middle = F64(frame.yard.door_start(door)) + half
  top = min(door_height, 0.82 * F64(frame.yard.height(door.wall))) * (1.0 + border / 110.0)
  left = arch_profile.map(
    ((out, up)) => frame.on_wall(door.wall, middle - out * (half + border), up * top)
  )
  right = arch_profile.map(
    ((out, up)) => frame.on_wall(door.wall, middle + out * (half + border), up * top)
  )
  outline(left + right.reversed())
}

// The views below are drawn on the floor, whose units are centimeters.

pub view Paving(width: Int, depth: Int) {
  <pattern id="paving" width="50" height="50" patternUnits="userSpaceOnUse">
    <rect class="paver" width="50" height="50"/>
    <path class="joint" d="M25 0L50 25L25 50L0 25Z"/>
    <path class="inlay" d="M25 20L30 25L25 30L20 25Z"/>
  </pattern>
  <rect width={width} height={depth} fill="url(#paving)"/>
}

pub view Fountain(area: Circle) {
  <g class="fountain" transform="translate({area.center.x} {area.center.y})">
    <rect class="basin" x="-42" y="-42" width="84" height="84"/>
    <rect class="basin" x="-42" y="-42" width="84" height="84" transform="rotate(45)"/>
    <circle class="water" r="35"/>
    <circle class="ripple" r="22"/>
    <circle class="ripple" r="12"/>
    <circle class="spout" r="4"/>
  </g>
}

pub view Seat(area: Circle, number: Int) {
  <g class="seat" transform="translate({area.center.x} {area.center.y})">
    <circle class="rug" r={area.radius - 3}/>
    for angle in [0, 120, 240] {
      <circle class="stool" cy="-44" r="16" transform="rotate({angle})"/>
    }
    <circle class="tray" r="24"/>
    <text>"{number}"</text>
  </g>
}
