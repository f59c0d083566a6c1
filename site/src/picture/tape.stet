// A tape measure, laid from a wall's foot to the edge of its shadow.
import ../rules/courtyard { Wall }
import ../rules/sky { Ray }
import ../words
import ./frame { Frame }
import ./picture { Tag }
import ./shade { shadow_offset }

pub view Tape(frame: Frame, wall: Wall, reach: Int, ray: Ray) {
  if ray.up <= 0 { return }

  yard = frame.yard
  (width, depth, length) = (F64(yard.width), F64(yard.depth), F64(yard.length(wall)))

  // A slanting sun slides the shadow's edge along the wall, and the tape goes to its middle.
  offset = shadow_offset(yard.height(wall), ray)
  slide = if wall is :far | :near { offset.x } else { offset.y }
  (along, out) = (((length + slide) / 2.0).clamp(0.1 * length, 0.9 * length), F64(reach))
  (x1, y1, x2, y2) = match wall {
    :far => (along, 0.0, along, out)
    :near => (along, depth, along, depth - out)
    :left => (0.0, along, out, along)
    :right => (width, along, width - out, along)
  }

  <g class="tape">
    <line x1={x1} y1={y1} x2={x2} y2={y2}/>
    <line class="ticks" x1={x1} y1={y1} x2={x2} y2={y2}/>
    <Tag frame={frame} x={(x1 + x2) / 2.0} y={(y1 + y2) / 2.0} text={words.meters(reach)}/>
  </g>
}
