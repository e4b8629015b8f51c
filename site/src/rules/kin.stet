// Who is in the family: its founders, its litters, and those who grow up and leave.
import random { Rng }
import ./meerkats { Meerkat, Parent, Parents, Sex, Weeks, have_own_ids }
import ./temper { Keenness, Temper }

pub const most_adults = 9
const litter_size = 3

const pup_names: List<Text> = [
  "Pip", "Fig", "Bongo", "Dot", "Miko", "Zuri", "Tau", "Lulu", "Rafi", "Suki", "Jabu", "Nia",
  "Otto", "Koko", "Dumi", "Wren", "Biko", "Tiki", "Neo", "Mimi", "Zed", "Ayo", "Remy", "Bibi",
]

const rover_names: List<Text> = ["Rascal", "Drifter", "Scar", "Whiskers", "Bandit", "Dusty"]

// The older litter's voices are spread out, so that the first day shows all three kinds of lesson.
pub fn founders(edit rng: Rng) -> List<Meerkat> {
  claim every member in result { member.is_grown() or member.takes_after_parents() }

  mother = founder(0, "Marula", :female, 190, (2, 2, 3))
  father = founder(1, "Boru", :male, 170, (4, 1, 2))
  parents = Parents { mother: mother.as_parent(), father: father.as_parent() }
  [
    mother,
    father,
    founder(2, "Tandi", :female, 120, (5, 5, 4)),
    founder(3, "Kito", :male, 100, (4, 2, 3)),
    founder(4, "Sabi", :female, 70, (2, 4, 4)),
    founder(5, "Juba", :male, 50, (2, 2, 1)),
    Meerkat { ..newborn(6, "Pip", parents, edit rng), age_weeks: 7, skill: 38, voice: -2 },
    Meerkat { ..newborn(7, "Fig", parents, edit rng), age_weeks: 7, skill: 42, voice: 0 },
    Meerkat { ..newborn(8, "Bongo", parents, edit rng), age_weeks: 7, skill: 42, voice: 2 },
    Meerkat { ..newborn(9, "Dot", parents, edit rng), age_weeks: 1 },
    Meerkat { ..newborn(10, "Miko", parents, edit rng), age_weeks: 1 },
  ]
}

fn founder(
  id: Int,
  take name: Text,
  sex: Sex,
  age_weeks: Weeks,
  keen: (Keenness, Keenness, Keenness),
) -> Meerkat {
  temper = Temper { watching: keen.0, sitting: keen.1, teaching: keen.2 }
  Meerkat { id, name, sex, age_weeks, temper, skill: 80 }
}

fn newborn(id: Int, take name: Text, parents: Parents, edit rng: Rng) -> Meerkat {
  Meerkat {
    id,
    name,
    sex: if id % 2 == 0 { :male } else { :female },
    age_weeks: 0,
    temper: temper.inherit(parents.mother.temper, parents.father.temper, edit rng),
    skill: 0,
    voice: rng.between(-2, 2),
    parents,
  }
}

// Adds a litter, whose ids start at `first_id`, and returns the names of its pups. Its father is a
// rover from another family, as in the wild.
pub fn add_litter(
  edit members: List<Meerkat>,
  mother: Parent,
  first_id: Int,
  edit rng: Rng,
) -> List<Text> {
  claim result.size == 3 and members.size == old members.size + 3
  claim members[..old members.size] == old members
  claim every i in old members.size..members.size {
    members[i].id == first_id + i - old members.size
      and members[i].age_weeks == 0
      and members[i].takes_after_parents()
      and members[i].parents?.mother == mother
  }

  father = Parent { name: rover_names[rng.below(6)], temper: temper.of_stranger(edit rng) }
  var names = List<Text>()
  for id in first_id..first_id + litter_size {
    name = unused_name(members, id)
    members.push(newborn(id, name, Parents { mother, father }, edit rng))
    names.push(name)
  }

  names
}

// The names come round in turn, skipping any that a living meerkat still has.
fn unused_name(members: [Meerkat], id: Int) -> Text {
  for i in 0..pup_names.size {
    name = pup_names[(id - 6 + i).floor_mod(pup_names.size)]
    if not members.any(member => member.name == name) { return name }
  }

  "Pup {id}"
}

// Whether one of the family's pups is this meerkat's.
pub fn has_pups(members: [Meerkat], meerkat: Meerkat) -> Bool {
  members.any(
    pup => not pup.is_grown()
      and pup.parents is some(parents)
      and (parents.mother.name == meerkat.name or parents.father.name == meerkat.name)
  )
}

// The next mother is the eldest female who's in good shape and has no pups already, if there's one.
pub fn next_mother(members: [Meerkat]) -> Meerkat? {
  claim if result is some(mother) {
    members.has(mother) and mother.is_grown() and mother.sex == :female
  }

  females = members.filter(member => member.is_grown() and member.sex == :female)
  females.min_by(female => (has_pups(members, female), female.condition != :fit, -female.age_weeks))
}

// The eldest leave a crowded family to start their own. Parents and the last female stay.
pub fn send_off_eldest(edit members: List<Meerkat>) -> List<Text> {
  proved require have_own_ids(members)
  claim have_own_ids(members) and every member in members { (old members).has(member) }

  // No pup is sent away, and nor is the last adult or the last female.
  claim if has_grown_female(old members) { has_grown_female(members) }
  claim every member in old members { member.is_grown() or members.has(member) }
  claim if (old members).any(member => member.is_grown()) {
    members.any(member => member.is_grown())
  }

  var names = List<Text>()
  for _ in most_adults..members.count(member => member.is_grown()) {
    free = members.filter(member => is_free_to_leave(members, member))
    leaver = free.max_by(member => member.age_weeks) else break
    members.retain(member => member.id != leaver.id)
    names.push(leaver.name)
  }

  names
}

spec fn has_grown_female(members: [Meerkat]) -> Bool {
  any member in members { member.is_grown() and member.sex == :female }
}

fn is_free_to_leave(members: [Meerkat], meerkat: Meerkat) -> Bool {
  meerkat.is_grown()
    and not has_pups(members, meerkat)
    and members.any(other => other.id != meerkat.id and other.is_grown() and other.sex == :female)
}

// What a meerkat is to the pups.
pub fn role(members: [Meerkat], meerkat: Meerkat) -> Str {
  is_female = meerkat.sex == :female
  if meerkat.is_in_nursery() { return "Infant" }
  if not meerkat.is_grown() { return "Pup" }
  if has_pups(members, meerkat) {
    return if is_female { "Mother" } else { "Father" }
  }

  if meerkat.age_weeks < 26 { return "Young helper" }
  if is_female { "Aunt" } else { "Uncle" }
}
