import ./rules/family { Family }

test "what's said of each adult is true of its minute" (seed: u16) {
  family = Family(seed)
  var plan = family.plan_for(:dunes)
  plan.toggle_stump(4)
  var day = family.wake(plan)
  for minute in 0..720 {
    day.advance()
    doing = day.log[minute].jobs
    for i, adult in day.adults {
      said = why(day, i)

      // On the dunes, the family is at that stump or next to it from 09:00 to 14:00 and at 15:00.
      is_near = minute / 60 is 3..=7 | 9
      expect (said == "Up a stump, and missing nothing") == (doing[i] == :watch and is_near)
      expect (said == "On foot, with no stump near") == (doing[i] == :watch and not is_near)
      expect (said == "Too hungry to look up") == (adult.belly < 400)
      expect said != "Free to watch" and said != "Free to babysit"
      if said.starts_with("Won't watch") { expect not doing.has(:watch) }
      if said.starts_with("Won't babysit") { expect not doing.has(:babysit) }
      if said == "Every other job is covered" { expect doing.has(:watch) }
    }
  }
}
