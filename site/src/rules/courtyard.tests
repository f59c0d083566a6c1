import ./floor { Circle, Point, Rectangle }

test "a doorway is as wide as its door, and reaches 1.2 m into the courtyard" {
  yard = example()
  expect Wall.all.map(wall => yard.doorway(Door { wall, offset: 200, width: 90 })) == [
    Rectangle { left: 200, right: 290, top: 0, bottom: 120 },
    Rectangle { left: 780, right: 900, top: 200, bottom: 290 },
    Rectangle { left: 200, right: 290, top: 680, bottom: 800 },
    Rectangle { left: 0, right: 120, top: 200, bottom: 290 },
  ]
}

test "doors and seats stay inside a courtyard that shrinks" {
  yard = Courtyard { ..example(), width: 300, depth: 200 }
  expect yard.door_start(Door { wall: :far, offset: 370, width: 160 }) == 140
  expect yard.seat_area(Point { x: 700, y: 600 }).center == Point { x: 230, y: 130 }
}

test "a door slides by the length of its own wall" {
  starts = Wall.all.map(wall => {
    Int(Courtyard { ..example(), width: 300, depth: 1000 }.door_start(Door {
      wall,
      offset: 700,
      width: 100,
    }))
  })

  expect starts == [200, 700, 200, 700]
}

test "seats are in the way, and so is the fountain if there is one" {
  yard = example()
  in_the_middle = Circle { center: Point { x: 450, y: 480 }, radius: 30 }
  expect yard.overlaps_seat_or_fountain(in_the_middle)
  expect not Courtyard { ..yard, has_fountain: false }.overlaps_seat_or_fountain(in_the_middle)
  expect yard.overlaps_seat_or_fountain(Circle { center: Point { x: 700, y: 501 }, radius: 30 })
  expect not yard.overlaps_seat_or_fountain(Circle { center: Point { x: 700, y: 500 }, radius: 30 })
}

test "every seat is in the way, and not just the first" {
  seats: List<Point> = [
    Point { x: 100, y: 100 },
    Point { x: 700, y: 200 },
    Point { x: 200, y: 600 },
  ]
  yard = Courtyard { ..example(), seats }
  expect yard.overlaps_seat_or_fountain(Circle { center: each(seats), radius: 1 })
}
