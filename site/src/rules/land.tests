import ./families { three_stumps }

test "a stump overlooks its own patch and its neighbors" {
  site = Site { food: 50, stumps: [2] }
  expect [1, 2, 3].all(patch => site.stump_over(Patch.of(patch) else 0) == some(2))
  expect site.stump_over(0) is none and site.stump_over(4) is none
}

test "the lookout prefers the stump that the family is digging around" {
  expect Site { food: 50, stumps: [2, 3] }.stump_over(3) == some(3)
}

test "an hour that two stumps overlook counts once" {
  expect Site { food: 50 }.hours_overlooked(:dunes) == 0
  expect Site { food: 50, stumps: [5] }.hours_overlooked(:dunes) == 6
  expect Site { food: 50, stumps: [5, 4] }.hours_overlooked(:dunes) == 7
}

test "three stumps can overlook the whole day on any ground" (ground: Ground) {
  expect Site { food: 50, stumps: three_stumps }.hours_overlooked(ground) == hours_in_day
}
