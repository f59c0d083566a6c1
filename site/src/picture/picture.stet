// The picture of the courtyard, which every step shows.
import time { Month }
import ../rules/courtyard { Wall }
import ../rules/floor { Point }
import ../rules/light { crowns_in, in_leaf, is_in_leaf }
import ../rules/sky { Ray, Sun }
import ../rules/trees { Tree }
import ../words
import ./architecture { Fountain, Paving, Seat, WallFace }
import ./frame { Dot, Frame, outline, size }
import ./own_tree { OwnTree }
import ./shade { Oval }

// With no `sun` there are no shadows, and `month` says which trees are in leaf. Only the shadows of
// `planned` trees are drawn here. `ground` is drawn on the paving and `children` on top of
// everything, both in the floor's centimeters.
pub view Picture(
  frame: Frame,
  sun: Sun?,
  month: Month,
  children: view(),
  planned: [Tree] = [],
  ground: view() = view() {},
  ...svg,
) {
  yard = frame.yard
  ray = sun.map(it => it.ray(yard.bearing))
  crowns = crowns_in(yard, month) + in_leaf(planned, yard, month)

  <svg
    class="picture"
    class.night={ray is some(sunlight) and sunlight.up <= 0}
    viewBox="0 0 {size} {size}"
    role="img"
    ...
  >
    for wall in Wall.all {
      <WallFace frame={frame} wall={wall} ray={ray} crowns={crowns}/>
    }
    <g transform="translate({frame.origin.x} {frame.origin.y}) scale({frame.scale})">
      <Floor frame={frame} ray={ray} month={month} crowns={crowns}>ground()</Floor>
      children()
    </g>
    <Compass bearing={yard.bearing}/>
    if sun is some(position) and position.is_up() {
      <SunMarker turn={position.azimuth - F64(yard.bearing)}/>
    }
  </svg>
}

// The point on the floor that's under the pointer, for a handler on a Picture or its wrapper.
pub fn pointed_at(frame: Frame, event: PointerEvent, margin: Int) -> Point {
  frame.point_at(Dot { x: event.x * size / event.width, y: event.y * size / event.height }, margin)
}

// An inner <svg> clips the shadows and her trees to the floor.
view Floor(frame: Frame, ray: Ray?, month: Month, crowns: [Tree], children: view()) {
  yard = frame.yard

  <svg width={yard.width} height={yard.depth}>
    <Paving width={yard.width} depth={yard.depth}/>
    children()
    if ray is some(sunlight) {
      <g class="shade floor-shade">
        for i, shadow in shade.floor_shadows(yard, sunlight) key i {
          <polygon points={outline(shadow)}/>
        }
        if sunlight.up > 0 {
          for i, tree in crowns key i { <CrownShade oval={shade.crown_on_floor(tree, sunlight)}/> }
        }
      </g>
    }
    for i, door in yard.doors key i {
      area = yard.doorway(door)
      <rect
        class="doorway"
        x={area.left}
        y={area.top}
        width={area.right - area.left}
        height={area.bottom - area.top}
      />
    }
    if yard.has_fountain { <Fountain area={yard.fountain_area()}/> }
    for i, seat in yard.seats key i { <Seat area={yard.seat_area(seat)} number={i + 1}/> }
    for i, tree in yard.own_trees() key i {
      <OwnTree
        frame={frame}
        tree={tree}
        letter={words.tree_letter(i)}
        is_bare={not is_in_leaf(tree, yard, month)}
      />
    }
  </svg>
}

view CrownShade(oval: Oval) {
  <ellipse
    rx={oval.long.round_to(1)}
    ry={oval.short}
    transform="translate({oval.center.text()}) rotate({oval.degrees.to_fixed(2)})"
  />
}

view Compass(bearing: Int) {
  <g class="compass" transform="translate(52 52) rotate({-bearing})">
    <circle r="26"/>
    <path class="north" d="M0 -24L8 0H-8Z"/>
    <path class="south" d="M0 24L8 0H-8Z"/>
    <text transform="translate(0 -39) rotate({bearing})">"N"</text>
  </g>
}

// The marker runs round the picture's edge, on the side that the light comes from. It cuts the
// corners, to miss the compass.
view SunMarker(turn: F64) {
  (right, down) = (turn.to_radians().sin(), -turn.to_radians().cos())
  reach = min((size / 2.0 - 24.0) / max(right.abs(), down.abs()), 0.56 * size)
  (x, y) = (size / 2.0 + right * reach, size / 2.0 + down * reach)

  <g class="sun" transform="translate({x.to_fixed(0)} {y.to_fixed(0)})">
    <rect x="-16" y="-16" width="32" height="32"/>
    <rect x="-16" y="-16" width="32" height="32" transform="rotate(45)"/>
    <circle r="12"/>
  </g>
}

// A label on the floor, which is the same size however large the courtyard is.
pub view Tag(frame: Frame, x: F64, y: F64, text: Str) {
  width = 22 + 13 * text.char_count()

  <g class="tag" transform="translate({x} {y}) scale({1.0 / frame.scale})">
    <rect x={-width / 2} y="-18" width={width} height="36" rx="18"/>
    <text>{text}</text>
  </g>
}
