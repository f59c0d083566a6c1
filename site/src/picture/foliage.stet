// Draws a plant from above, in a circle of radius 100 around the origin.
import ../portraits { Growth, look_of }
import ../rules/plants { Plant }

// Each leaf is turned by this many degrees from the last, as it is on a real stem.
const golden_angle = 137.508

// `spread` is how far from the center the leaves may start, and `width` is a share of their length.
data Pattern { leaves: Int, spread: F64, length: F64, width: F64 }

table pattern_of(growth: Growth) -> Pattern {
  :small_leaves => Pattern { leaves: 150, spread: 77.0, length: 23.0, width: 0.45 }
  :broad_leaves => Pattern { leaves: 54, spread: 62.0, length: 38.0, width: 0.65 }
  :fronds       => Pattern { leaves: 21, spread: 14.0, length: 86.0, width: 0.33 }
  :blades       => Pattern { leaves: 63, spread: 28.0, length: 72.0, width: 0.14 }
}

pub view Foliage(plant: Plant) {
  look = look_of(plant)
  pattern = pattern_of(look.growth)

  <g class="foliage" style.color={look.leaf}>
    if plant.form == :pot { <circle class="pot" r="62"/> }
    <circle class="depths" r={pattern.spread + 0.3 * pattern.length}/>
    for layer in 0..3 {
      <path class="leaves layer-{layer}" d={leaves(pattern, layer)}/>
    }
    if look.bloom is some(color) {
      for index in 1..=14 {
        <circle
          class="bloom"
          fill={color}
          cx={20.0 * F64(index).sqrt()}
          r={if plant.form == :tree { 6.5 } else { 8.0 }}
          transform="rotate({F64(index) * golden_angle})"
        />
      }
    }
  </g>
}

// A third of the leaves, which share a shade of green.
fn leaves(pattern: Pattern, layer: Int) -> Text {
  var path = ""
  for index in layer..pattern.leaves by 3 {
    start = pattern.spread * (F64(index + 1) / F64(pattern.leaves)).sqrt()

    // The upper layers are younger, so their leaves are shorter.
    length = pattern.length * (1.0 - 0.13 * F64(layer))
    path.add(leaf(F64(index) * golden_angle, start, length, length * pattern.width))
  }

  path
}

fn leaf(degrees: F64, start: F64, length: F64, width: F64) -> Text {
  (foot, tip) = (turned(start, 0.0, degrees), turned(start + length, 0.0, degrees))
  waist = start + 0.45 * length
  "M{foot}Q{turned(waist, width, degrees)} {tip}Q{turned(waist, -width, degrees)} {foot}"
}

fn turned(out: F64, aside: F64, degrees: F64) -> Text {
  (cos, sin) = (degrees.to_radians().cos(), degrees.to_radians().sin())
  "{(out * cos - aside * sin).to_fixed(1)} {(out * sin + aside * cos).to_fixed(1)}"
}

pub view Thumbnail(plant: Plant) {
  <svg class="thumbnail" viewBox="-102 -102 204 204" aria-hidden="true">
    <Foliage plant={plant}/>
  </svg>
}
