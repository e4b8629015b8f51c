import ../rules/family { Family }

fn path(from: Point, goal: Point, stride: F64) -> List<Point> {
  var walker = Walker { at: from }, points = List<Point>()
  while walker.at != goal and points.size < 5000 {
    walker = walker.step(goal, stride)
    points.push(walker.at)
  }

  points
}

test "a walker goes in and out by the door, and arrives" {
  stride = each(0.5, 7.0, 900.0)
  outside = Point { x: 900.0, y: 322.0 }
  expect path(outside, nursery, stride).has(door) and path(outside, nursery, stride).has(nursery)
  expect path(chamber, outside, stride).has(door) and path(chamber, outside, stride).has(outside)
  expect not path(outside, Point { x: 400.0, y: 360.0 }, stride).has(door)
}

test "a lookout stands on the stump that overlooks the party, and a teacher stands by its pup" {
  family = Family(1)
  var plan = family.plan_for(:dunes)
  plan.toggle_stump(4)
  var day = family.wake(plan), minutes_on_stump = 0, minutes_teaching = 0
  while not day.is_over() {
    day.advance()
    cast = marks(day, false)
    if cast.first_where(mark => mark.job == some(:watch)) is some(lookout) {
      is_on_stump = lookout.at == Point { x: 850.0, y: 224.0 }
      expect is_on_stump == (3 <= day.patch() <= 5) and lookout.pose == :stand
      if is_on_stump { minutes_on_stump += 1 }
    }

    for teacher in cast.filter(mark => mark.prey is not none) {
      pup = cast.first_where(mark => mark.is_pup and mark.at.x == teacher.at.x + 96.0)
      expect pup?.name == match teacher.prey {
        some(:dead) => "Pip"
        some(:stingless) => "Fig"
        else => "Bongo"
      }

      minutes_teaching += 1
    }
  }

  expect minutes_on_stump > 0 and minutes_teaching > 0
}
