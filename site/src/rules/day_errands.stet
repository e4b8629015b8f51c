// The teachers' errands, and the lessons that they end in.
part of day

const pup_meal = 250

fn Day.run_errands(edit self) {
  proved require not @log.is_empty() and @scare() is none
  claim @pups.size == old @pups.size
    and every i, pup in @pups { pup.meerkat.id == (old @pups)[i].meerkat.id }
  claim day_terms.are_among(@pups, old @pups)

  // An errand ends only in its lesson, which has the errand's pup, prey and first minute.
  claim old @lessons.size <= @lessons.size and @lessons[..old @lessons.size] == old @lessons
  claim every i, adult in old @adults {
    if adult.errand is some(errand) and @adults[i].errand is none {
      any lesson in @lessons {
        lesson.minute == @log.size - 1 and day_terms.ends(lesson, errand)
      }
    }
  }

  claim every k in old @lessons.size..@lessons.size {
    any adult in old @adults {
      adult.errand is some(errand) and day_terms.ends(@lessons[k], errand)
    }
  }

  // So a pup that had a teacher still has one, or has just had its lesson.
  claim every id: Int {
    minute_terms.is_or_was_just_taught(self, id) or not day_terms.has_teacher(id, old @adults)
  }

  // Each errand is a minute further on, or has ended, and nothing else about an adult changes.
  claim @adults.size == old @adults.size
  claim every i, adult in @adults {
    adult == Adult { ..(old @adults)[i], errand: adult.errand }
      and (adult.errand is none or (old @adults)[i].errand is not none)
      and day_terms.has_gone_on((old @adults)[i].errand, adult.errand, 1)
  }

  for i in 0..@adults.size {
    if edit @adults[i].errand is some(errand) { errand.minutes_left -= 1 }
    if @adults[i].errand is some(errand) and errand.minutes_left == 0 {
      @give_lesson(copy @adults[i].meerkat.name, copy errand)
      @adults[i].errand = none
    }
  }
}

fn Day.give_lesson(edit self, take teacher: Text, errand: Errand) {
  proved require day_terms.is_for_one_of(errand, @pups, @recordings)
  proved require not @log.is_empty() and @scare() is none

  // The pup that called gets the prey, and the others get nothing from it.
  claim @lessons.size == old @lessons.size + 1 and @lessons[..old @lessons.size] == old @lessons
  claim @pups.size == old @pups.size
  claim every i, pup in old @pups {
    if pup.meerkat.id == errand.call.pup_id {
      @lessons[old @lessons.size].pup == pup.meerkat
        and @lessons[old @lessons.size].prey == errand.prey
        and @lessons[old @lessons.size].called_at == errand.call.minute
    } else {
      @pups[i] == pup
    }
  }

  index = @pups.find_where(pup => pup.meerkat.id == errand.call.pup_id) else return
  minute = @minute()
  edit pup = @pups[index]
  outcome = lessons.attempt(errand.prey, pup.meerkat.skill, edit @rng)
  @lessons.push(Lesson {
    minute,
    called_at: errand.call.minute,
    teacher,
    pup: pup.meerkat,
    prey: errand.prey,
    outcome,
  })

  pup.meerkat.skill = lessons.skill_after(outcome, errand.prey, pup.meerkat.skill)

  // A pup that fumbles its prey still gets some scraps.
  pup.belly = min(1000, pup.belly + if outcome.is_meal() { pup_meal } else { pup_meal / 2 })
}
