import random

test "prey gets livelier as the voice gets older" {
  expect [3, 5].all(weeks => prey_for(weeks) == :dead)
  expect [6, 8].all(weeks => prey_for(weeks) == :stingless)
  expect [9, 13].all(weeks => prey_for(weeks) == :live)
}

fn outcomes(prey: Prey, skill: Skill) -> Set<Outcome> {
  var rng = random.new(3), seen = Set<Outcome>()
  for _ in 0..200 { seen.add(attempt(prey, skill, edit rng)) }
  seen
}

test "a pup fumbles only the prey that's beyond it" {
  expect outcomes(:live, 10) == Set.of([Outcome.stung])
  expect outcomes(:live, 50) == Set.of([Outcome.stung, Outcome.learned])
  expect outcomes(:live, 80) == Set.of([Outcome.learned])
  expect outcomes(:stingless, 10) == Set.of([Outcome.escaped, Outcome.learned])
  expect outcomes(:dead, 35) == Set.of([Outcome.too_easy])
}

expect skill_after(:learned, :dead, 10) == 12
expect skill_after(:learned, :dead, 34) == 35
expect skill_after(:escaped, :stingless, 10) == 11
expect skill_after(:stung, :live, 10) == 10
expect skill_after(:too_easy, :dead, 60) == 60

test "the chance of a fumble is rounded to the nearest percent, from none to certain" {
  expect [45, 44, 43, 38, 0].map(skill => Prey.stingless.fumble_percent(skill)) == [0, 2, 3, 12, 75]
  expect [100, 42, 38, 21, 20, 0].map(skill => Prey.live.fumble_percent(skill))
    == [0, 63, 70, 98, 100, 100]
}

test "what's forecast of a prey is what comes of it" {
  prey = each(Prey.all)
  var rng = random.new(3)
  for skill in 0..=100 {
    tries = List.filled_by(5000, _ => attempt(prey, skill, edit rng))
    expect (tries.count(outcome => not outcome.is_meal()) - 50 * prey.fumble_percent(skill)).abs()
      <= 150
    expect prey.is_too_easy(skill) == tries.all(outcome => outcome == :too_easy)
  }
}
