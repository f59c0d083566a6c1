// How figures and directions are put into words.
import time { Month }
import ./rules/courtyard { Courtyard, Wall, most_trees }
import ./rules/floor { Point }

const compass_points: [Str; 8] = [
  "north", "northeast", "east", "southeast", "south", "southwest", "west", "northwest",
]

pub fn compass_point(degrees: Int) -> Str { compass_points[(2 * degrees + 45).floor_mod(720) / 90] }

// The side of the courtyard that a wall is on, such as "north".
pub fn side_of(yard: Courtyard, wall: Wall) -> Str { compass_point(yard.bearing + wall.turn) }

// Such as "figs", or "figs, olives and lemons".
pub fn listed(names: [Text]) -> Text {
  last = names.last() else panic("there's nothing to name")
  if names.size == 1 { last } else { "{names[..names.size - 1].join(", ")} and {last}" }
}

// Such as "the near wall", or "the far, right and left walls".
pub fn walls(named: [Wall]) -> Text {
  "the {listed(named.map(wall => Text(wall.name)))} {if named.size == 1 { "wall" } else { "walls" }}"
}

const tree_letters: [Str; most_trees] = ["A", "B", "C"]

// Her trees have letters, since the plants in the same picture have numbers.
pub fn tree_letter(index: Size) -> Str { tree_letters[index] }

// The two measurements that find a point, from the walls that it's closest to.
pub fn position(yard: Courtyard, point: Point) -> Text {
  end: Wall = if 2 * point.y <= yard.depth { :far } else { :near }
  side: Wall = if 2 * point.x <= yard.width { :left } else { :right }
  (to_end, to_side) = (meters(yard.gap_to(end, point)), meters(yard.gap_to(side, point)))
  "{to_end} from the {end.name} wall and {to_side} from the {side.name} wall"
}

// A length in meters, with no zeros at the end.
fn in_meters(centimeters: Int) -> Text {
  places = if centimeters % 100 == 0 { 0 } else if centimeters % 10 == 0 { 1 } else { 2 }
  (F64(centimeters) / 100.0).to_fixed(places)
}

pub fn meters(centimeters: Int) -> Text { "{in_meters(centimeters)} m" }

pub fn meters_between(start: Int, end: Int) -> Text { "{in_meters(start)} to {meters(end)}" }

pub fn liters(half_liters: Int) -> Text {
  "{half_liters / 2}{if half_liters % 2 == 0 { "" } else { ".5" }} L"
}

// Sun is counted in tenths of an hour, so this doesn't round it.
fn in_hours(minutes: Int) -> Text { "{minutes / 60}.{minutes % 60 / 6}" }

pub fn hours(minutes: Int) -> Text { "{in_hours(minutes)} h" }

pub fn hours_between(least: Int, most: Int) -> Text {
  if least == most { hours(most) } else { "{in_hours(least)} to {hours(most)}" }
}

// The day that a month is judged by, such as "21 June".
pub fn twenty_first_of(month: Month) -> Text { "21 {time.month_names[month - 1]}" }

pub fn clock(minute: Int) -> Text { "{minute / 60}:{(minute % 60).zero_pad(2)}" }

// A figure with its unit, such as "2.4 m", or else the words between two of those.
pub data Phrase { text: Text, is_figure: Bool }

pub fn phrases(sentence: Str) -> List<Phrase> {
  var found = List<Phrase>(), start = 0, at = 0, previous: Str = ""
  for word in sentence.split(' ') {
    if word.replace(",", "").replace(".", "") is "m" | "h" | "L"
        and previous.to_float() is not none {
      figure_start = at - 1 - previous.size
      found.push(Phrase { text: sentence[start..figure_start], is_figure: false })
      start = at + word.size
      found.push(Phrase { text: sentence[figure_start..start], is_figure: true })
    }

    at += word.size + 1
    previous = word
  }

  found.push(Phrase { text: sentence[start..], is_figure: false })
  found
}

expect phrases("2 m by 3 meters · 4 to 8 h, 50 L")
    .map(it => if it.is_figure { "[{it.text}]" } else { it.text })
    .join("")
  == "[2 m] by 3 meters · 4 to [8 h,] [50 L]"

expect [0, 22, 23, 180, 337, 338, 450].map(degrees => compass_point(degrees)).join(" ")
  == "north north northeast south northwest north east"

expect [0, 30, 305, 900].map(length => meters(length)).join(", ") == "0 m, 0.3 m, 3.05 m, 9 m"
expect [1, 2, 20, 131].map(halves => liters(halves)).join(", ") == "0.5 L, 1 L, 10 L, 65.5 L"
expect hours(228) == "3.8 h" and clock(545) == "9:05"
expect hours_between(366, 396) == "6.1 to 6.6 h" and hours_between(18, 18) == "0.3 h"
