import ./mornings { game_where }
import ./rules/families { bongo_id, planned, recording_of }
import ./rules/family { Family }
import ./rules/land { Ground }
import ./scene/staging

test "what's said of each adult is true of its minute" (seed: u16) {
  family = Family(seed)
  var plan = family.plan_for(:dunes)
  plan.toggle_stump(4)
  var day = family.wake(plan)
  for minute in 0..720 {
    day.advance()
    doing = day.log[minute].jobs
    for i, adult in day.adults {
      said = why(day, i)

      // On the dunes, the family is at that stump or next to it from 09:00 to 14:00 and at 15:00.
      is_near = minute / 60 is 3..=7 | 9
      expect (said == "Up a stump, and missing nothing") == (doing[i] == :watch and is_near)
      expect (said == "On foot, with no stump near") == (doing[i] == :watch and not is_near)
      expect (said == "Too hungry to look up") == (adult.belly < 400)
      expect said != "Free to watch" and said != "Free to babysit"
      if said.starts_with("Won't watch") { expect not doing.has(:watch) }
      if said.starts_with("Won't babysit") { expect not doing.has(:babysit) }
      if said == "Every other job is covered" { expect doing.has(:watch) }
    }
  }
}

test "whenever a post is empty, each free adult says what its belly lacks for it" (
  seed: u16,
  ground: Ground,
) {
  family = Family(seed)
  var day = family.wake(family.plan_for(ground))
  for minute in 0..720 {
    day.advance()
    doing = day.log[minute].jobs
    has_infants = day.pups.any(pup => pup.meerkat.age_weeks < 3)
    for i, adult in day.adults {
      if doing[i].is_helping() or adult.belly < 400 { continue }
      temper = adult.meerkat.temper
      if not doing.has(:watch) {
        expect why(day, i) == "Won't watch until {100 - 8 * temper.watching}% full"
      } else if has_infants and not doing.has(:babysit) {
        expect why(day, i) == "Won't babysit until {100 - 8 * temper.sitting}% full"
      } else if why(day, i) is "Lying low until the danger passes" | "Every other job is covered" {
        expect why(day, i).starts_with("Lying low") == (day.scare() is not none)
        expect day.pups.all(
          pup => not day.is_calling(pup, minute)
            or day.adults.any(other => other.is_teaching(pup.meerkat.id))
        )
      }
    }
  }
}

test "an adult is said to be cowering or waiting just when it's drawn cowering" (
  seed: u16,
  ground: Ground,
) {
  family = Family(seed)
  var day = family.wake(family.plan_for(ground))
  while not day.is_over() {
    day.advance()
    cowering = staging.marks(day, false).filter(mark => mark.pose == :cower).map(mark => mark.id)
    for i, adult in day.adults {
      if cowering.has(adult.meerkat.id) {
        expect doing(day, i) == if adult.errand is none { "Cowering" } else { "Waiting" }
        expect why(day, i) != "Just finished a lesson"
      } else {
        expect doing(day, i) == words.doing(adult.job)
      }
    }
  }
}

// The first teacher to be left with no errand in the minute of a raid, in the day as it then
// stands.
fn bereft_teacher(dawn: Day) -> (Day, Int)? {
  var day = dawn
  while not day.is_over() {
    day.advance()
    if day.raids.last()?.minute != day.minute() { continue }
    if day.adults.find_where(adult => adult.job == :teach and adult.errand is none) is some(i) {
      return (day, i)
    }
  }

  none
}

test "a teacher whose pup is taken isn't said to be waiting, or to have given its lesson" {
  morning = game_where(:riverbed, [], game => bereft_teacher(game.day()) is not none)
  (day, teacher) = bereft_teacher(morning.day()) else panic("it was searched for")
  expect day.scare()?.victim?.is_grown() == some(false)
  expect (doing(day, teacher), why(day, teacher)) == ("Cowering", "Its pup has been taken")
}

test "a teacher is said to answer a recording just if it set out while that played" (seed: u16) {
  family = Family(seed)
  plan = planned(family, :riverbed, recordings: [recording_of(bongo_id, 7, 10)])
  var day = family.wake(plan), set_out = [0; 6]
  for minute in 0..720 {
    was_free = day.adults.map(adult => adult.errand is none)
    day.advance()
    for i, adult in day.adults {
      if was_free[i] { set_out[i] = minute }
      is_fooled = adult.is_teaching(bongo_id) and 240 <= set_out[i] < 480
      expect why(day, i).contains("recording") == is_fooled
      if is_fooled {
        ending = if day.scare() is none { " of 7\u{a0}wk" } else { ", once it's safe" }
        expect why(day, i) == "A stingless scorpion for Bongo, answering a recording{ending}"
      }
    }

    // The loudspeaker plays on through scares, and its pup is drawn calling between them.
    for mark in staging.marks(day, false) {
      expect mark.has_loudspeaker == (mark.name == "Bongo" and 240 <= minute < 480)
      if mark.has_loudspeaker { expect mark.is_begging == (day.scare() is none) }
    }
  }
}
