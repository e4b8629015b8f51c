fn path(from: Point, goal: Point, stride: F64) -> List<Point> {
  var walker = Walker { at: from }, points = List<Point>()
  while walker.at != goal and points.size < 5000 {
    walker = walker.step(goal, stride)
    points.push(walker.at)
  }

  points
}

test "a walker goes in and out by the door, and arrives" {
  stride = each(0.5, 7.0, 900.0)
  outside = Point { x: 900.0, y: 322.0 }
  expect path(outside, nursery, stride).has(door) and path(outside, nursery, stride).has(nursery)
  expect path(chamber, outside, stride).has(door) and path(chamber, outside, stride).has(outside)
  expect not path(outside, Point { x: 400.0, y: 360.0 }, stride).has(door)
}
