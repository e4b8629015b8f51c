import random

const undefended = Defenses { lookout: :nobody, has_sitter: false, burrow: Burrow {} }

// Of 100 visits, about how many end in a strike.
fn strikes(predator: Predator, defenses: Defenses) -> Int {
  var rng = random.new(5), count = 0
  for _ in 0..10_000 {
    if face(predator, defenses, edit rng) == :strike { count += 1 }
  }

  count / 100
}

test "a lookout on foot helps, and one on a stump never misses" {
  expect 48 <= strikes(:eagle, undefended) <= 52
  expect 18 <= strikes(:eagle, Defenses { ..undefended, lookout: :on_foot }) <= 22
  expect strikes(:jackal, Defenses { ..undefended, lookout: :on_stump }) == 0
}

test "bolt-holes save diggers and a deep nursery saves infants, but not the other way round" {
  holes = Defenses { ..undefended, burrow: Burrow { bolt_holes: 2 } }
  nursery = Defenses { ..undefended, burrow: Burrow { nursery: 2 } }
  expect 8 <= strikes(:jackal, holes) <= 12 and 48 <= strikes(:cobra, holes) <= 52
  expect 8 <= strikes(:cobra, nursery) <= 12 and 48 <= strikes(:jackal, nursery) <= 52
}

test "a lookout is no help against a cobra" {
  expect 48 <= strikes(:cobra, Defenses { ..undefended, lookout: :on_stump }) <= 52
}
