// When the predators come, and whom they catch.
part of day

// Each raid falls in its own part of the day, so that one scare is over before the next.
fn spread_over_day(count: Int, edit rng: Rng) -> List<Int> {
  var minutes = List<Int>()
  for i in 0..count {
    part = minutes_in_day / count
    minutes.push(i * part + rng.below(max(1, part - 2 * events.scare_minutes)) + 10)
  }

  minutes
}

// The raid that everyone is still running from, if any.
pub fn Day.scare(self) -> Raid? {
  claim (result is none) == not day_terms.is_in_scare(@minute(), @raids)

  raid = try @raids.last()
  if @minute() < raid.minute + events.scare_minutes { raid } else { none }
}

fn Day.meet_predator(edit self) {
  proved require not @log.is_empty()
  proved require every lesson in @lessons { lesson.minute < @minute() }
  claim every pup in @pups { (old @pups).has(pup) }
  claim @raids.size == old @raids.size + 1 and @raids[..old @raids.size] == old @raids
  claim @pups == (old @pups).filter(pup => not minute_terms.has_just_caught(self, pup.meerkat))
  claim minute_terms.pups_are_lost_just_if_caught(old self, self)
  claim minute_terms.adults_are_hurt_just_if_caught(old self, self)

  // An errand is called off only if its pup is taken, and none is changed.
  claim @adults.size == old @adults.size
  claim every i, adult in @adults {
    adult.errand is none or adult.errand == (old @adults)[i].errand
  }

  claim every id: Int {
    if day_terms.has_teacher(id, old @adults) {
      day_terms.has_teacher(id, @adults)
        or (@raids.last() is some(raid) and raid.minute == @log.size - 1 and raid.victim?.id == id)
    }
  }

  // The predator is one of this ground's, and meets the defenses that the family really has.
  claim before danger.pick_predator(haunt, _, _) { haunt == old @ground }
  claim before danger.face(_, defenses, _) {
    defenses.lookout == (old self).lookout() and defenses.burrow == old @site.burrow
  }

  has_infants = @needs(@minute()).has_infants
  predator = danger.pick_predator(@ground, has_infants, edit @rng)
  has_sitter = crew.is_anyone(@adults, :babysit)
  defenses = Defenses { lookout: @lookout(), has_sitter, burrow: @site.burrow }
  ending = danger.face(predator, defenses, edit @rng)
  defender = @name_of(if predator == :cobra { :babysit } else { :watch })
  victim = if ending == :strike { @pick_victim(predator) } else { none }
  if victim is some(meerkat) { @harm(meerkat.id) }
  @raids.push(Raid { minute: @minute(), predator, ending, defender, victim })
}

fn Day.pick_victim(edit self, predator: Predator) -> Meerkat? {
  claim identical(self, Day { ..old self, rng: @rng })
  claim if result is none {
    if predator == :cobra {
      not day_terms.has_an_infant(@pups)
    } else {
      every adult in @adults { adult.job == :babysit }
    }
  }

  claim if result is some(victim) {
    (victim.age_weeks < 3) == (predator == :cobra)
      and every adult in @adults { adult.meerkat.id != victim.id or adult.job != :babysit }
  }

  in_burrow = predator == :cobra
  var exposed = @pups.map(pup => pup.meerkat).filter(pup => pup.is_in_nursery() == in_burrow)
  if not in_burrow {
    exposed.append(@adults.filter(adult => adult.job != :babysit).map(adult => adult.meerkat))
  }

  @rng.choice(exposed)
}

// An adult gets away with a limp, but a pup is lost.
fn Day.harm(edit self, id: Int) {
  claim identical(self, Day { ..old self, adults: @adults, pups: @pups })
  claim @pups == (old @pups).filter(pup => pup.meerkat.id != id)
  claim @adults.size == old @adults.size
  claim every i, adult in old @adults {
    @adults[i].job == adult.job
      and @adults[i].belly == adult.belly
      and @adults[i].errand == if adult.is_teaching(id) { none } else { adult.errand }
      and @adults[i].meerkat
        == if adult.meerkat.id == id {
          Meerkat { ..adult.meerkat, condition: :limping }
        } else {
          adult.meerkat
        }
  }

  @pups.retain(pup => pup.meerkat.id != id)
  for edit adult in @adults {
    if adult.meerkat.id == id { adult.meerkat.condition = :limping }
    if adult.is_teaching(id) { adult.errand = none }
  }
}
