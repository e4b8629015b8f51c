// Where each meerkat belongs in the picture at a given minute, and how it gets there.
import ../rules/crew { Adult }
import ../rules/day { Day, Pup }
import ../rules/jobs { Job }
import ../rules/lessons { Prey }
import ../rules/meerkats { Meerkat }
import ./layout { Point, Pose, chamber, door, nursery, patch_x, soil_line, stump_height, stump_row }

pub data Mark {
  key id: Int,
  name: Text,
  is_pup: Bool,
  at: Point,
  pose: Pose,
  faces_left: Bool = false,
  job: Job? = none,
  prey: Prey? = none,
  is_begging: Bool = false,
  has_loudspeaker: Bool = false,
}

fn mark(meerkat: Meerkat, at: Point, pose: Pose) -> Mark {
  Mark { id: meerkat.id, name: meerkat.name, is_pup: not meerkat.is_grown(), at, pose }
}

pub fn marks(day: Day, is_night: Bool) -> List<Mark> {
  infants = day.pups.filter(pup => pup.meerkat.is_in_nursery())
  pupils = day.pupils()
  everyone_else = day.adults.map(adult => adult.meerkat) + pupils.map(pup => pup.meerkat)
  in_nursery = List.filled_by(infants.size, i => asleep_in_nursery(infants[i].meerkat, i))
  if is_night { return in_nursery + asleep_in_heap(everyone_else) }
  if day.log.is_empty() { return in_nursery + facing_the_sunrise(everyone_else) }
  in_nursery
    + List.filled_by(day.adults.size, i => at_work(day, i, pupils))
    + List.filled_by(pupils.size, i => tagging_along(day, i, pupils))
}

fn asleep_in_nursery(infant: Meerkat, place: Int) -> Mark {
  at = Point { x: nursery.x + 2.0 + 20.0 * F64(place), y: nursery.y - 11.0 * F64(place % 2) }
  Mark { ..mark(infant, at, :sleep), faces_left: true }
}

fn asleep_in_heap(meerkats: [Meerkat]) -> List<Mark> {
  List.filled_by(meerkats.size, i => {
    layer = F64(i / 5)
    at = Point {
      x: chamber.x - 60.0 + 29.0 * F64(i % 5) + 5.0 * layer,
      y: chamber.y - 13.0 * layer,
    }

    Mark { ..mark(meerkats[i], at, :sleep), faces_left: i % 2 == 1 }
  })
}

fn facing_the_sunrise(meerkats: [Meerkat]) -> List<Mark> {
  spacing = min(72.0, 850.0 / F64(meerkats.size))
  List.filled_by(meerkats.size, i => {
    at = Point { x: 335.0 + spacing * F64(i), y: 404.0 }
    Mark { ..mark(meerkats[i], at, :stand), faces_left: true }
  })
}

// What a screen that's too narrow for the whole picture should keep in view.
pub fn focus_x(day: Day, is_night: Bool) -> F64 {
  if is_night or day.scare()?.predator == some(:cobra) { door.x } else { party_x(day) }
}

// The middle of the foraging party, which stays clear of the mound and of the picture's edge.
pub fn party_x(day: Day) -> F64 { patch_x(day.patch()).clamp(430.0, 865.0) }

fn at_work(day: Day, index: Int, pupils: [Pup]) -> Mark {
  adult = day.adults[index]
  spot = own_spot(day, index)
  digging = Mark { ..mark(adult.meerkat, spot, :dig), job: adult.job, faces_left: index % 3 == 1 }
  match adult.job {
    :watch => Mark { ..digging, at: lookout_post(day), pose: :stand, faces_left: false }
    :babysit => Mark {
      ..digging,
      at: Point { ..nursery, x: nursery.x - 30.0 },
      pose: :lounge,
      faces_left: false,
    }
    _ if day.scare() is not none => Mark { ..digging, pose: :cower }
    :dig => digging
    :rest => Mark { ..digging, pose: :lounge }
    :teach => beside_pupil(day, adult, pupils, digging)
  }
}

// The adults spread out in two rows, so that their names don't collide.
fn own_spot(day: Day, index: Int) -> Point {
  from_middle = F64(index) - F64(day.adults.size - 1) / 2.0
  Point { x: party_x(day) + 68.0 * from_middle, y: if index % 2 == 0 { 316.0 } else { 346.0 } }
}

fn lookout_post(day: Day) -> Point {
  match day.site.stump_over(day.patch()) {
    some(stump) => Point { x: patch_x(stump), y: stump_row - stump_height }
    none => Point { x: patch_x(day.patch()) + 60.0, y: stump_row - 18.0 }
  }
}

fn beside_pupil(day: Day, teacher: Adult, pupils: [Pup], take alone: Mark) -> Mark {
  place = pupils.find_where(pup => teacher.is_teaching(pup.meerkat.id))
    else return Mark { ..alone, pose: :walk }

  spot = pupil_spot(day, place, pupils.size)
  at = Point { ..spot, x: spot.x - 96.0 }
  Mark { ..alone, at, pose: :walk, faces_left: false, prey: teacher.errand?.prey }
}

// Each pup has room on its left for a teacher.
fn pupil_spot(day: Day, place: Int, count: Int) -> Point {
  spacing = if count > 4 { 155.0 } else { 190.0 }
  row_width = spacing * F64(count - 1)
  first_x = (party_x(day) + 40.0 - row_width / 2.0).clamp(380.0, max(380.0, 1160.0 - row_width))
  Point { x: first_x + spacing * F64(place), y: 409.0 }
}

fn tagging_along(day: Day, place: Int, pupils: [Pup]) -> Mark {
  pup = pupils[place]
  at = pupil_spot(day, place, pupils.size)
  has_loudspeaker = day.recording_playing(pup.meerkat.id, day.minute()) is not none
  if day.scare() is not none {
    return Mark { ..mark(pup.meerkat, at, :cower), has_loudspeaker }
  }

  is_begging = day.is_calling(pup, day.minute())
  pose = if is_begging { Pose.walk } else { Pose.dig }
  Mark { ..mark(pup.meerkat, at, pose), faces_left: true, is_begging, has_loudspeaker }
}

// A meerkat on its way to its mark.
pub data Walker { at: Point, faces_left: Bool = false }

// The only way in or out of the ground is through the door.
pub fn Walker.step(self, goal: Point, distance: F64) -> Walker {
  is_crossing = (@at.y > soil_line) != (goal.y > soil_line)
  next = if is_crossing and @at != door { door } else { goal }
  (dx, dy) = (next.x - @at.x, next.y - @at.y)
  left = (dx * dx + dy * dy).sqrt()
  if left <= distance { return Walker { at: next, faces_left: dx < 0.0 } }
  part = distance / left
  Walker { at: Point { x: @at.x + dx * part, y: @at.y + dy * part }, faces_left: dx < 0.0 }
}
