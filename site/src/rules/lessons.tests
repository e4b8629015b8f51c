import random

test "prey gets livelier as the voice gets older" {
  expect [3, 5].all(weeks => prey_for(weeks) == :dead)
  expect [6, 8].all(weeks => prey_for(weeks) == :stingless)
  expect [9, 13].all(weeks => prey_for(weeks) == :live)
}

fn outcomes(prey: Prey, skill: Skill) -> Set<Outcome> {
  var rng = random.new(3), seen = Set<Outcome>()
  for _ in 0..200 { seen.add(attempt(prey, skill, edit rng)) }
  seen
}

test "a pup fumbles only the prey that's beyond it" {
  expect outcomes(:live, 10) == Set.of([Outcome.stung])
  expect outcomes(:live, 50) == Set.of([Outcome.stung, Outcome.learned])
  expect outcomes(:live, 80) == Set.of([Outcome.learned])
  expect outcomes(:stingless, 10) == Set.of([Outcome.escaped, Outcome.learned])
  expect outcomes(:dead, 35) == Set.of([Outcome.too_easy])
}

expect skill_after(:learned, :dead, 10) == 12
expect skill_after(:learned, :dead, 34) == 35
expect skill_after(:escaped, :stingless, 10) == 11
expect skill_after(:stung, :live, 10) == 10
expect skill_after(:too_easy, :dead, 60) == 60
