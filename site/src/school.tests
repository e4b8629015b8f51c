import test_tabs { BrowserTab, css, open_tab }
import ./mornings { keeps_every_pup, morning_of, morning_when_bongo_is_taken, morning_where }
import ./playing { at_dusk_of, open_game, play_day }
import ./rules/families { bongo_id, founder, planned, recording_of, three_stumps }
import ./rules/family { Family }
import ./saving { Save }

test "three pups of one age get three kinds of prey, by their voices" with test_tabs {
  tab = open_tab("/")
  expect tab.texts(css(".pupil .ages"))
    == ["7 weeks old, sounds 5", "7 weeks old, sounds 7", "7 weeks old, sounds 9"]
  expect tab.texts(css(".pupil .diet")) == [
    "Calls for a dead scorpion.",
    "Calls for a stingless scorpion.",
    "Calls for a live scorpion.",
  ]
  expect tab.texts(css(".pupil .skill")) == ["Skill 38%", "Skill 42%", "Skill 42%"]
  expect tab.texts(css(".band small")) == ["1–5 weeks", "6–8 weeks", "9–13 weeks"]
  expect tab.count(css(`.pupil .age[style*="7"]`)) == 3
  expect [5, 7, 9].all(weeks => tab.count(css(".pupil .voice[style*=\"{weeks}\"]")) == 1)
}

test "a squeaky pup learns nothing from prey that's too easy, until its voice breaks"
    with test_tabs {
  tab = at_dusk_of(morning_where(:pan, three_stumps, day => {
    keeps_every_pup(day)
      and day.lessons.any(lesson => lesson.pup.name == "Pip")
      and day.lessons.any(lesson => lesson.pup.name == "Fig" and lesson.outcome == :learned)
      and day.lessons.any(lesson => lesson.pup.name == "Bongo" and lesson.outcome == :stung)
  }))

  for i, prey in ["dead", "stingless", "live"] {
    expect tab.texts(css(".pupil .diet"))[i].contains("brought a {prey} scorpion")
  }

  results = tab.texts(css(".pupil .results"))
  expect results[0].ends_with("too easy") and not results[0].contains(",")
  expect results[1].contains("handled") and results[2].contains("stung back")
  tab.click("On to week 2")
  expect tab.texts(css(".pupil .diet"))[0] == "Calls for a stingless scorpion."
  expect tab.texts(css(".pupil .skill"))[0] == "Skill 38%"
  expect tab.texts(css(".pupil .results"))[0] == "No lessons yet today"
}

test "a rewind shows the lessons and skills as they were then" with test_tabs {
  tab = at_dusk_of(
    morning_where(
      :dunes,
      three_stumps,
      day => day.lessons.any(lesson => lesson.outcome == :learned),
    )
  )
  tab.type("Rewind the day", "0")
  expect tab.count(css(".pupil .results", text: "No lessons yet today")) == 3
  expect tab.texts(css(".pupil .skill")) == ["Skill 38%", "Skill 42%", "Skill 42%"]
}

test "a day's lessons are counted by how they went" {
  pup = founder("Pip")
  lesson = Lesson { minute: 23, called_at: 0, teacher: "Sabi", pup, prey: :live, outcome: :stung }
  expect results([lesson, Lesson { ..lesson, outcome: :learned }, lesson])
    == "Today: 1 handled, 2 stung back"
}

// How old Bongo sounds, and whether the tab and the picture both have that as a recording.
fn bongo(tab: BrowserTab) -> (Text, Bool) {
  playing = tab.count(css(".pupil .playback"))
  expect tab.count(css(".loudspeaker")) == playing
  expect tab.count(css(".pupil:last-child .playback")) == playing
  expect tab.texts(css(".loudspeaker ~ .name")) == List.filled(playing, Text("Bongo"))
  (tab.texts(css(".pupil .ages"))[2].replace("7 weeks old, ", ""), playing == 1)
}

test "a recording is shown in just its four hours, and neither at dawn nor after dusk"
    with test_tabs {
  hour = each(0, 4, 8)
  (family, recording) = (Family(1), recording_of(bongo_id, 3, 6 + hour))
  morning = morning_of(family, planned(family, :dunes, stumps: [1, 4], recordings: [recording]))
  tab = open_game(morning)
  expect bongo(tab) == ("sounds 9", false)
  play_day(tab)
  expect bongo(tab) == ("sounds 9", false)
  for later in [-1, 0, 239, 240] {
    minute = 60 * hour + later
    if minute is not 0..=719 { continue }
    tab.type("Rewind the day", "{minute}")
    expect bongo(tab) == if later is 0 | 239 { ("sounds 3", true) } else { ("sounds 9", false) }
    if minute == 0 {
      expect tab.texts(css(".pupil .diet"))[2] == "Calls for a dead scorpion."
    }

    pups = Save { ..morning, minutes: minute + 1 }.day().pups[..3].list()
    expect tab.texts(css(".pupil .fullness")) == pups.map(pup => "Belly {pup.belly / 10}%")
  }
}

test "a pup that's taken leaves no loudspeaker, but has one again in a rewind" with test_tabs {
  tab = at_dusk_of(morning_when_bongo_is_taken())
  tab.type("Rewind the day", "330")
  expect tab.count(css(".loudspeaker, .playback")) == 0 and tab.count(css(".pupil")) == 2
  tab.type("Rewind the day", "300")
  expect bongo(tab) == ("sounds 7", true)
    and tab.count(css(`.pupil:last-child .voice[style*="7"]`)) == 1
  tab.type("Rewind the day", "180")
  expect bongo(tab) == ("sounds 9", false)
}
