import random
import ./lessons { Skill }
import ./meerkats { Condition, Meerkat }
import ./temper { Temper }

fn digger(skill: Skill = 80, condition: Condition = :fit, belly: Belly = 500) -> Adult {
  temper = Temper { watching: 3, sitting: 3, teaching: 3 }
  meerkat = Meerkat { id: 0, name: "Ada", sex: :female, age_weeks: 50, temper, skill, condition }
  Adult { meerkat, belly }
}

// These say which way each thing counts and not by how much, so that the game can be retuned.
test "a digger finds less when it's ailing, badly taught or unguarded, or the ground is poor or crowded" (
  food: Food,
) {
  usual = luck(digger(), food, 6, :on_foot)
  expect luck(digger(condition: :limping), food, 6, :on_foot) < usual
  expect luck(digger(condition: :worn_out), food, 6, :on_foot) < usual
  expect luck(digger(skill: 40), food, 6, :on_foot) < usual
  expect luck(digger(), food, 6, :nobody) < usual
  expect luck(digger(), food, 9, :on_foot) < usual
  expect luck(digger(), food / 2, 6, :on_foot) < usual or food == 0
}

test "a lookout on a stump stays fed for longer" {
  lookout = Adult { ..digger(), job: :watch }
  expect belly_after_minute(lookout, false, :on_foot)
    < belly_after_minute(lookout, false, :on_stump)
}

test "a grub fills a digger's belly, but never past full" {
  expect belly_after_minute(digger(), false, :nobody)
    < 500
    < belly_after_minute(digger(), true, :nobody)
  expect belly_after_minute(digger(belly: 999), true, :nobody) == 1000
  expect belly_after_minute(digger(belly: 0), false, :nobody) == 0
}

test "each level of the sleeping chamber means a fuller belly at dawn" (seed: u16) {
  bellies = [0, 1, 2].map(level => {
    var rng = random.new(seed)
    belly_at_dawn(Burrow { chamber: land.Level.of(level) else panic("a level") }, edit rng)
  })

  expect bellies[0] < bellies[1] < bellies[2]
}
