import random

expect Temper { watching: 4, sitting: 5, teaching: 4 }.word() == "Selfless"
expect Temper { watching: 2, sitting: 1, teaching: 2 }.word() == "Easygoing"
expect Temper { watching: 2, sitting: 3, teaching: 2 }.word() == "Steady"
expect Temper { watching: 4, sitting: 4, teaching: 1 }.word() == "Watchful"
expect Temper { watching: 4, sitting: 5, teaching: 1 }.word() == "Doting"
expect Temper { watching: 1, sitting: 3, teaching: 4 }.word() == "Patient"

test "pups take after both parents, and aren't mere copies" {
  var rng = random.new(1)
  mother = Temper { watching: 5, sitting: 5, teaching: 5 }
  father = Temper { watching: 1, sitting: 1, teaching: 1 }
  var seen = Set<Int>()
  for _ in 0..200 { seen.add(inherit(mother, father, edit rng).watching) }
  expect [1, 2, 4, 5].all(keenness => seen.has(keenness)) and not seen.has(3)
}
