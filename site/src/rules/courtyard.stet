// A courtyard is a rectangle with a wall on each side. The walls are named as the owner sees them
// when she stands with her back to one of them, which is the near wall.
import json { Json }
import ./floor { Circle, Distance, Point, Rectangle, longest_side }
import ./trees { Tree }

pub const shortest_side = 200
pub const lowest_wall = 50
pub const highest_wall = 1500
pub const narrowest_door = 60
pub const widest_door = 200
pub const most_doors = 6
pub const most_seats = 3
pub const most_trees = 3

// The floor stays clear for this far in front of each door.
pub const doorway_depth = 120

// A seat is a small table and its stools.
pub const seat_radius = 70
pub const fountain_radius = 60

// The trunk of a tree of hers is at least this far from the walls.
pub const trunk_margin = 30

pub type Side = Int where shortest_side <= it <= longest_side
pub type Height = Int where lowest_wall <= it <= highest_wall
pub type DoorWidth = Int where narrowest_door <= it <= widest_door

// Degrees clockwise from north.
pub type Bearing = Int where 0 <= it < 360

// The shorter way round.
pub fn degrees_between(first: Bearing, second: Bearing) -> Int {
  apart = (Int(first) - second).abs()
  min(apart, 360 - apart)
}

// Hundredths of a degree, to the north and to the east.
pub type Latitude = Int where -6000 <= it <= 6000
pub type Longitude = Int where -18_000 <= it <= 18_000
pub data Location is Json { latitude: Latitude, longitude: Longitude }

// `turn` is how many degrees she turns to her right to face the wall.
pub table Wall | label: Str   | turn: Int {
  far          | "Far wall"   | 0
  right        | "Right wall" | 90
  near         | "Near wall"  | 180
  left         | "Left wall"  | 270
}

pub data Heights is Json { far: Height, right: Height, near: Height, left: Height }

// `offset` is measured to the door's edge, from the left wall or from the far wall.
pub data Door is Json { wall: Wall, offset: Distance, width: DoorWidth }

pub data Courtyard is Json {
  location: Location,
  // The way that she faces when she looks at the far wall.
  bearing: Bearing,
  width: Side,
  depth: Side,
  heights: Heights,
  doors: List<Door> = [],
  seats: List<Point> = [],
  has_fountain: Bool = false,
  // The trees that are already there, where she put them. `own_trees` has where they stand.
  trees: List<Tree> = [],
} where doors.size <= most_doors and seats.size <= most_seats and trees.size <= most_trees

pub fn Courtyard.height(self, wall: Wall) -> Height {
  match wall {
    :far => @heights.far
    :right => @heights.right
    :near => @heights.near
    :left => @heights.left
  }
}

pub fn Courtyard.with_height(self, wall: Wall, height: Height) -> Courtyard {
  claim every other: Wall {
    result.height(other) == if other == wall { height } else { @height(other) }
  }

  claim identical(result, Courtyard { ..self, heights: result.heights })

  heights = match wall {
    :far => Heights { ..@heights, far: height }
    :right => Heights { ..@heights, right: height }
    :near => Heights { ..@heights, near: height }
    :left => Heights { ..@heights, left: height }
  }

  Courtyard { ..copy self, heights }
}

pub fn Courtyard.length(self, wall: Wall) -> Side {
  if wall is :far | :near { @width } else { @depth }
}

// How far it is from a wall to the opposite one.
pub fn Courtyard.span_from(self, wall: Wall) -> Side {
  if wall is :far | :near { @depth } else { @width }
}

pub fn Courtyard.gap_to(self, wall: Wall, point: Point) -> Int {
  match wall {
    :far => point.y
    :right => Int(@width) - point.x
    :near => Int(@depth) - point.y
    :left => point.x
  }
}

pub fn Courtyard.nearest_wall(self, point: Point) -> Wall {
  Wall.all.min_by(wall => @gap_to(wall, point)) else panic("there are four walls")
}

pub fn Courtyard.middle(self) -> Point { Point { x: @width / 2, y: @depth / 2 } }

// The point closest to (x, y) that's at least `margin` from every wall.
pub fn Courtyard.point_inside(self, x: Int, y: Int, margin: Int) -> Point {
  require 0 <= margin <= shortest_side / 2

  Point { x: x.clamp(margin, @width - margin), y: y.clamp(margin, @depth - margin) }
}

// A door slides along when its wall becomes too short for it, and slides back if the wall grows.
pub fn Courtyard.door_start(self, door: Door) -> Distance {
  spec length = if door.wall is :far | :near { @width } else { @depth }
  claim if door.offset + door.width <= length {
    result == door.offset
  } else {
    result + door.width == length
  }

  min(door.offset, @length(door.wall) - door.width)
}

// The patch of floor in front of a door.
pub fn Courtyard.doorway(self, door: Door) -> Rectangle {
  spec first = @door_start(door)
  claim every point: Point {
    along = if door.wall is :far | :near { point.x } else { point.y }
    result.has(point)
      == (first <= along <= first + door.width and 0 <= @gap_to(door.wall, point) <= 120)
  }

  start = @door_start(door)
  end = start + door.width
  match door.wall {
    :far => Rectangle { left: start, right: end, top: 0, bottom: doorway_depth }
    :near => Rectangle { left: start, right: end, top: @depth - doorway_depth, bottom: @depth }
    :left => Rectangle { left: 0, right: doorway_depth, top: start, bottom: end }
    :right => Rectangle { left: @width - doorway_depth, right: @width, top: start, bottom: end }
  }
}

// Like a door, a seat gives way when the courtyard shrinks.
pub fn Courtyard.seat_area(self, seat: Point) -> Circle {
  Circle { center: @point_inside(seat.x, seat.y, seat_radius), radius: seat_radius }
}

pub fn Courtyard.distance_to_seat(self, point: Point) -> Int? {
  @seats.map(seat => @seat_area(seat).center.distance(point)).min()
}

// A tree gives way as a seat does.
pub fn Courtyard.standing(self, tree: Tree) -> Tree {
  Tree { ..tree, trunk: @point_inside(tree.trunk.x, tree.trunk.y, trunk_margin) }
}

pub fn Courtyard.own_trees(self) -> List<Tree> { @trees.map(tree => @standing(tree)) }

pub fn Courtyard.fountain_area(self) -> Circle {
  Circle { center: @middle(), radius: fountain_radius }
}

pub fn Courtyard.overlaps_seat_or_fountain(self, circle: Circle) -> Bool {
  @seats.any(seat => @seat_area(seat).overlaps(circle))
    or (@has_fountain and @fountain_area().overlaps(circle))
}

// A new door goes in the middle of the wall that has the fewest.
pub fn Courtyard.add_door(edit self) {
  if @doors.size == most_doors { return }
  wall =
    Wall.all.min_by(it => @doors.count(door => door.wall == it)) else panic("there are four walls")
  @doors.push(Door { wall, offset: (@length(wall) - 100) / 2, width: 100 })
}

fn Courtyard.emptiest_quarter(self, taken: [Point]) -> Point {
  quarters = [(1, 1), (3, 1), (1, 3), (3, 3)].map(((across, along)) => {
    @point_inside(@width * across / 40 * 10, @depth * along / 40 * 10, seat_radius)
  })

  quarters.max_by(point => taken.map(other => other.distance(point)).min() else 0)
    else panic("there are four")
}

// A new seat goes in the quarter of the floor that's furthest from the others.
pub fn Courtyard.add_seat(edit self) {
  if @seats.size == most_seats { return }
  @seats.push(@emptiest_quarter(@seats.map(seat => @seat_area(seat).center)))
}

// A new tree goes in the quarter that's furthest from the seats and the other trees.
pub fn Courtyard.add_tree(edit self) {
  if @trees.size == most_trees { return }
  taken = @seats.map(seat => @seat_area(seat).center) + @own_trees().map(tree => tree.trunk)
  @trees.push(Tree {
    trunk: @emptiest_quarter(taken),
    height: 400,
    spread: 300,
    is_evergreen: true,
  })
}

// The riad in Marrakech that a first visit shows.
pub fn example() -> Courtyard {
  Courtyard {
    location: Location { latitude: 3163, longitude: -799 },
    bearing: 15,
    width: 900,
    depth: 800,
    heights: Heights { far: 600, right: 450, near: 320, left: 400 },
    doors: [
      Door { wall: :near, offset: 160, width: 110 },
      Door { wall: :far, offset: 370, width: 160 },
    ],
    seats: [Point { x: 700, y: 600 }],
    has_fountain: true,
  }
}
