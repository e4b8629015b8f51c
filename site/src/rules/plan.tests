import ./families { founder }

test "building stops when the work runs out" {
  var plan = Plan(:dunes, Site { food: 50 }, 2)
  plan.improve(:nursery)
  plan.toggle_stump(3)
  expect plan.work_left == 0 and not plan.can_improve(:chamber) and not plan.can_toggle_stump(4)
  plan.improve(:chamber)
  plan.toggle_stump(4)
  expect plan.site == Site { food: 50, burrow: land.Burrow { nursery: 1 }, stumps: [3] }
}

test "a burrow can't be improved past its top level" {
  var plan = Plan(:dunes, Site { food: 50 }, 5)
  for _ in 0..3 { plan.improve(:bolt_holes) }
  expect plan.site.burrow.bolt_holes == 2 and plan.work_left == 3
}

test "of several stumps, just the one that's chosen is taken away" {
  var plan = Plan(:dunes, Site { food: 50, stumps: [1, 4, 6] }, 0)
  plan.toggle_stump(4)
  expect plan.site.stumps == [1, 6]
}

test "an old stump can be moved with no work to spare" {
  var plan = Plan(:dunes, Site { food: 50, stumps: [1] }, 0)
  plan.toggle_stump(1)
  plan.toggle_stump(5)
  expect plan.site.stumps == [5] and plan.work_left == 0 and plan.is_changed()
}

fn pup(id: Int, age_weeks: meerkats.Weeks = 7) -> Meerkat {
  Meerkat { ..founder("Pip"), id, age_weeks }
}

test "a recording costs one work, is free to change and gives its work back" {
  var plan = Plan(:dunes, Site { food: 50 }, 2)
  plan.set_recording(pup(6), 7, 4)
  expect plan.work_left == 1 and plan.is_changed() and plan.site.work_done() == 0
  plan.set_recording(pup(8), 1, 0)
  plan.set_recording(pup(7), 7, 4)
  plan.set_recording(pup(6), 13, 8)
  expect plan.work_left == 0 and plan.recording_set_for(7) is none and not plan.can_toggle_stump(1)
  expect plan.recordings == [
    Recording { pup_id: 6, weeks: 13, start_hour: 8 },
    Recording { pup_id: 8, weeks: 1, start_hour: 0 },
  ]

  for id in [6, 6, 7] { plan.remove_recording(id) }
  expect plan.work_left == 1 and plan.recordings.map(recording => recording.pup_id) == [8]
  plan.remove_recording(8)
  expect plan.work_left == 2 and not plan.is_changed()
}

test "only a pup of 3 to 11 weeks can be given a recording" {
  (age, work_left) = each((2, 1), (3, 0), (11, 0), (12, 1))
  var plan = Plan(:dunes, Site { food: 50 }, 1)
  plan.set_recording(pup(6, age_weeks: age), 7, 4)
  expect plan.work_left == work_left
}
