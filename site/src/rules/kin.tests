import random

fn first_family() -> List<Meerkat> {
  var rng = random.new(1)
  founders(edit rng)
}

test "everyone has a place in the family" {
  members = first_family()
  roles = members.map(member => Text(role(members, member))).join(" ")
  expect roles == "Mother Father Aunt Uncle Aunt Uncle Pup Pup Pup Infant Infant"
}

test "an aunt has the next litter, unless she's worn out" {
  var members = first_family()
  expect next_mother(members)?.name == "Tandi"
  members[2].condition = :worn_out
  expect next_mother(members)?.name == "Sabi"
}

test "a helper who has just grown up isn't chosen as a mother over a fit aunt" {
  var members = first_family()
  for i in 6..9 { members[i].age_weeks = 12 }
  expect next_mother(members)?.name == "Tandi"
}

test "a litter's pups have new names, and tempers near their parents'" (seed: u16) {
  var members = first_family(), rng = random.new(seed)
  mother = members[2].as_parent()

  // The names have come round again by this id, and the first five are still in use.
  expect add_litter(edit members, mother, 30, edit rng).join(" ") == "Zuri Tau Lulu"
  for pup in members[11..] {
    parents = pup.parents else panic("a pup has parents")
    expect parents.mother == mother and pup.age_weeks == 0
    expect pup.temper.watching >= 4
      or (pup.temper.watching - parents.father.temper.watching).abs() <= 1
  }
}

test "the eldest leaves a crowded family, but not while she has pups" {
  var members = first_family()
  expect send_off_eldest(edit members).is_empty()
  for i in 6..10 { members[i].age_weeks = 12 }
  expect send_off_eldest(edit members).join(" ") == "Tandi"
  expect members.size == 10
}

test "the last female stays in a crowded family, though she's the eldest" {
  var members = first_family()
  for edit member in members {
    member.age_weeks += 12
    member.sex = if member.name == "Marula" { :female } else { :male }
  }

  expect send_off_eldest(edit members).join(" ") == "Boru Tandi"
}
