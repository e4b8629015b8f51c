test "building stops when the work runs out" {
  var plan = Plan(:dunes, Site { food: 50 }, 2)
  plan.improve(:nursery)
  plan.toggle_stump(3)
  expect plan.work_left == 0 and not plan.can_improve(:chamber) and not plan.can_toggle_stump(4)
  plan.improve(:chamber)
  plan.toggle_stump(4)
  expect plan.site == Site { food: 50, burrow: land.Burrow { nursery: 1 }, stumps: [3] }
}

test "a burrow can't be improved past its top level" {
  var plan = Plan(:dunes, Site { food: 50 }, 5)
  for _ in 0..3 { plan.improve(:bolt_holes) }
  expect plan.site.burrow.bolt_holes == 2 and plan.work_left == 3
}

test "of several stumps, just the one that's chosen is taken away" {
  var plan = Plan(:dunes, Site { food: 50, stumps: [1, 4, 6] }, 0)
  plan.toggle_stump(4)
  expect plan.site.stumps == [1, 6]
}

test "an old stump can be moved with no work to spare" {
  var plan = Plan(:dunes, Site { food: 50, stumps: [1] }, 0)
  plan.toggle_stump(1)
  plan.toggle_stump(5)
  expect plan.site.stumps == [5] and plan.work_left == 0 and plan.is_changed()
}
