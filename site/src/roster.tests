import test_tabs { css }
import ./mornings { game_where, morning_where, whole_day }
import ./playing { adult_lane, at_dusk_of, covered }
import ./rules/day { Day }
import ./rules/timeline { Span }
import ./saving { Save }

with test_tabs

const kinds_of_reason: List<Text> = [
  "Too hungry to look up",
  "On foot, with no stump near",
  "Won't watch until 84% full",
  "Every other job is covered",
  "A dead scorpion for Pip, who sounds 5\u{a0}wk",
  "A live scorpion for Bongo, who sounds 9\u{a0}wk",
]

fn gives_each_kind_of_reason(morning: Save) -> Bool {
  var day = morning.day(), given = Set<Text>()
  for minute in 0..720 by 9 {
    day.run_until(minute + 1)
    for i in 0..day.adults.size { given.add(reasons.why(day, i)) }
  }

  kinds_of_reason.all(reason => given.has(reason))
}

test "all day long, the roster agrees with the picture, and the hungry are digging" {
  tab = at_dusk_of(game_where(:dunes, [], morning => gives_each_kind_of_reason(morning)))
  var seen = Set<Text>()
  for minute in 0..720 by 9 {
    tab.type("Rewind the day", "{minute}")
    (names, doing) = (tab.texts(css(".roster .who")), tab.texts(css(".roster .job")))
    why = tab.texts(css(".roster .reason"))
    is_scare = tab.count(css(".raider")) > 0
    for i, percent in tab.texts(css(".roster .percent")) {
      belly = percent.strip_suffix("%")?.to_int() else panic("a belly is a percentage")
      expect (belly < 40) == (why[i] == "Too hungry to look up")
      if belly < 40 {
        expect doing[i] == if is_scare { "Cowering" } else { "Digging" }
      }

      if why[i].starts_with("Won't watch") { expect not doing.has("On watch") }
      is_drawn_watching = tab.texts(css(".actor.job-watch .name")).has(names[i])
      expect (doing[i] == "On watch") == is_drawn_watching
      seen.add(why[i])
    }
  }

  // A tab reads a no-break space back as a plain one.
  expect kinds_of_reason.all(reason => seen.has(reason.replace("\u{a0}", " ")))
}

test "a gap that begins while a predator is about is explained like any other" {
  morning = morning_where(:riverbed, [], day => gap_in_scare(day) is not none)
  tab = at_dusk_of(morning)
  tab.click(words.span(gap_in_scare(whole_day(morning)) else panic("it was searched for")))
  doing = tab.texts(css(".roster .job"))
  expect doing.has("Cowering") and not doing.has("Digging")
  for i, reason in tab.texts(css(".roster .reason")) {
    if doing[i] == "Cowering" {
      expect reason == "Too hungry to look up" or reason.starts_with("Won't watch until")
    }
  }
}

fn gap_in_scare(day: Day) -> Span? {
  timeline.gaps(day.log)
    .first_where(gap => day.raids.any(raid => raid.minute <= gap.start < raid.minute + 14))
}

// An adult who volunteers to teach five minutes after a cobra is driven off, with the cobra's
// minute.
fn late_volunteer(day: Day) -> (Int, Int)? {
  raid = try day.raids.first_where(raid => raid.ending == :driven_off)
  for i in 0..day.adults.size {
    shifts = timeline.shifts(day.log, i, :teach)
    if shifts.any(shift => shift.start == raid.minute + 5 and shift.length() >= 33) {
      return (i, raid.minute)
    }
  }

  none
}

test "one who volunteers to teach in a scare is waiting to its end, while its lane shows teaching" {
  morning = morning_where(:grove, [4], day => late_volunteer(day) is not none, chamber: 2)
  (adult, cobra) = late_volunteer(whole_day(morning)) else panic("it was searched for")
  tab = at_dusk_of(morning)
  lane = covered(tab, adult_lane(adult), ".job-teach")
  for later in [4, 5, 13, 14, 36, 37] {
    tab.type("Rewind the day", "{cobra + later}")
    (doing, why) = (tab.texts(css(".roster .job")), tab.texts(css(".roster .reason")))
    expect lane.has(cobra + later) == (later >= 5)
    expect (doing[adult] == "Waiting") == (5 <= later <= 13)
    expect why[adult].ends_with(", once it's safe") == (5 <= later <= 13)
    expect (doing[adult] == "Teaching") == (later >= 14)
    expect (why[adult] == "Just finished a lesson") == (later == 37)
  }
}
