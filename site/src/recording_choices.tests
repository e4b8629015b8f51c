import test_tabs { BrowserTab, css, open_tab }
import ./mornings { morning_with_pupils }
import ./playing {
  foot, give_recording, is_in_view, open_game, play_day, recordings_set, saved_game, work_earned,
}
import ./rules/family { Family }
import ./saving

with test_tabs

test "each pup that's out shows its skill, and what its own voice would fetch" {
  tab = open_tab("/")
  expect tab.texts(css(".recordings header p"))
    == ["Pip Skill 38%", "Fig Skill 42%", "Bongo Skill 42%"]
  expect tab.texts(css(".own")) == [
    "Its own voice fetches a dead scorpion: 0% fumbles, but too easy to teach anything.",
    "Its own voice fetches a stingless scorpion: 5% fumbles.",
    "Its own voice fetches a live scorpion: 63% fumbles.",
  ]
}

test "a recording costs one work, however often it's changed, until it's removed" {
  tab = open_tab("/")
  give_recording(tab, "Pip", 7, 10)
  expect tab.texts(css(".work, .recorded"))
    == ["2 work left", "The recording fetches a stingless scorpion: 12% fumbles."]
  tab.type("Age of Pip's recording", "9 weeks")
  expect tab.texts(css(".work, .recorded"))
    == ["2 work left", "The recording fetches a live scorpion: 70% fumbles."]
  expect tab.has_text(css(".recordings .note"), "and you have 2 left.")
  tab.click("Remove Pip's recording")
  expect tab.texts(css(".work, .recorded")) == ["3 work left"]
}

test "every age of recording is described rightly, and can be listened to" {
  tab = open_tab("/")
  tab.click("Add a recording for Fig")
  expect tab.count(css(".settings select:first-child option")) == 13
  for weeks in 1..=13 {
    tab.type("Age of Fig's recording", weeks.with_noun("week", "weeks"))
    tab.click("Listen to Fig's recording")
    forecast = match weeks {
      ..=5 => "dead scorpion: 0% fumbles, but too easy to teach anything"
      6..=8 => "stingless scorpion: 5% fumbles"
      else => "live scorpion: 63% fumbles"
    }

    expect tab.texts(css(".recorded")) == ["The recording fetches a {forecast}."]
  }

  hours = tab.texts(css(".settings select:nth-child(2) option"))
  expect (hours.size, hours[0], hours[8]) == (9, "06:00–10:00", "14:00–18:00")
}

fn plan_the_dunes(tab: BrowserTab) {
  give_recording(tab, "Pip", 8, 6)
  give_recording(tab, "Bongo", 6, 14)
  tab.click("Stump on patch 5")
}

fn expect_the_dunes_planned(tab: BrowserTab) {
  expect tab.texts(css(".ground .badge, .work")) == ["1 built", "0 work left"]
  expect tab.is_disabled("Add a recording for Fig")
  expect [tab.value("Age of Pip's recording"), tab.value("Hours of Pip's recording")] == ["8", "0"]
  expect [tab.value("Age of Bongo's recording"), tab.value("Hours of Bongo's recording")]
    == ["6", "8"]
}

test "recordings are remembered and undone with their ground's building, but aren't built" {
  tab = open_tab("/")
  plan_the_dunes(tab)
  expect_the_dunes_planned(tab)
  tab.click("Salt Pan")
  expect tab.texts(css(".work, .recorded")) == ["3 work left"]
  tab.click("Red Dunes")
  expect_the_dunes_planned(tab)
  tab.click("Undo this morning's building")
  expect tab.texts(css(".work, .recorded")) == ["3 work left"] and tab.count(css(".stump")) == 0

  // A recording alone can be undone too.
  tab.click("Add a recording for Fig")
  expect tab.count(css(".ground .badge")) == 0
  tab.click("Undo this morning's building")
  expect tab.texts(css(".work, .recorded")) == ["3 work left"]
}

test "a reload keeps the chosen ground's recordings, and forgets the others'" {
  tab = open_tab("/")
  tab.click("Salt Pan")
  tab.click("Add a recording for Fig")
  tab.click("Red Dunes")
  plan_the_dunes(tab)
  tab.reload()
  expect_the_dunes_planned(tab)
  tab.click("Salt Pan")
  expect tab.texts(css(".work, .recorded")) == ["3 work left"]
}

test "recordings are paid for only where the day is spent, and are gone the next week" {
  (ground, unspent, stumps) = each(("Red Dunes", 0, 1), ("Salt Pan", 3, 0))
  tab = open_game(saving.at_dawn(Family(1)))
  plan_the_dunes(tab)
  tab.click(ground)
  play_day(tab)
  played = saved_game(tab) else panic("the day was saved")
  expect played.day().recordings.size == 2 * stumps
  earned = work_earned(tab)
  tab.click("On to week 2")
  tab.click("Red Dunes")
  expect tab.texts(css(".work, .recorded")) == ["{unspent + earned} work left"]
  expect tab.count(css(".stump")) == stumps
  expect tab.texts(css(".pupil .ages")).last() == "8 weeks old, sounds 10"
}

test "the keyboard keeps its place as a recording is added, set and removed" {
  tab = open_tab("/")
  tab.press_in("Add a recording for Pip", "enter")
  expect tab.is_focused("Remove Pip's recording")
  for control in [
    "Age of Pip's recording",
    "Hours of Pip's recording",
    "Listen to Pip's recording",
  ] {
    tab.press("tab")
    expect tab.is_focused(control)
  }

  tab.focus("Age of Pip's recording")
  tab.type("Age of Pip's recording", "3 weeks")
  expect tab.is_focused("Age of Pip's recording")
  tab.press_in("Remove Pip's recording", "enter")
  expect tab.is_focused("Add a recording for Pip")
}

test "on a phone, a recording's controls fit, and each is big enough for a finger" {
  tab = open_tab("/")
  tab.resize(390, 800)
  tab.click("Add a recording for Bongo")
  for control in ["Remove", "Age of", "Hours of", "Listen to"] {
    box = tab.bounding_box("{control} Bongo's recording")
    expect box.width >= 44.0 and box.height >= 44.0 and box.x + box.width <= 380.0
  }
}

test "on a wide screen, the button that starts the day stays in view beside the last pup's" {
  tab = open_tab("/")
  tab.resize(1280, 800)
  for pup in ["Pip", "Fig", "Bongo"] { tab.click("Add a recording for {pup}") }
  tab.focus("Listen to Bongo's recording")
  expect is_in_view(tab, "#main-button", 800.0)
}

test "the stage never slides over the notebook" {
  tab = open_tab("/")
  tab.resize(1280, 800)
  tab.focus("Start a new family")
  chart = tab.bounding_box(css(".chart"))
  expect chart.y + chart.height <= tab.bounding_box(css(".notebook")).y
}

test "two whole litters can all have recordings, and their day fits a phone" {
  tab = open_game(morning_with_pupils(6))
  tab.resize(390, 800)
  for pup in tab.texts(css(".recordings strong")) { give_recording(tab, pup, 13, 6) }
  expect tab.count(css(".recorded")) == 6 and not tab.overflows_horizontally(css(".side"))
  play_day(tab)
  expect tab.count(css(".fetched")) == 6 and tab.count(css(".pup-lane .played")) == 6
  tab.type("Rewind the day", "0")
  expect tab.count(css(".loudspeaker")) == 6 and tab.count(css(".pupil .playback")) == 6
  expect ["html", ".chart", ".notebook"].all(part => not tab.overflows_horizontally(css(part)))
}

test "with no pups out, there's nothing to choose and no lane" {
  tab = open_game(morning_with_pupils(0))
  expect tab.texts(css(".recordings p")) == ["No pups are out with the family this week."]
  play_day(tab)
  expect tab.count(css(".pups-heading, .pup-lane, .pup-key")) == 0
}

test "one pup's settings follow the chosen ground, and another tab" {
  first = open_tab("/")
  give_recording(first, "Pip", 8, 6)
  first.click("Salt Pan")
  give_recording(first, "Pip", 2, 9)
  first.click("Red Dunes")
  settings = ["Age of Pip's recording", "Hours of Pip's recording"]
  expect settings.map(setting => first.value(setting)) == ["8", "0"]
  second = open_tab("/")
  second.type("Age of Pip's recording", "11 weeks")
  first.type("Hours of Pip's recording", "12:00–16:00")
  for tab in [first, second] {
    expect settings.map(setting => tab.value(setting)) == ["11", "6"]
    expect tab.texts(css(".work")) == ["2 work left"]
  }
}

test "a new recording is the pup's true age from 08:00, even after another was removed" {
  tab = open_tab("/")
  expect foot(tab) == "Your family will be saved in this browser as you play."
  tab.click("Add a recording for Bongo")
  expect recordings_set(tab) == ["Bongo, 7 weeks, 08:00–12:00"]
  expect foot(tab) == "Your family is saved in this browser."
  tab.type("Age of Bongo's recording", "4 weeks")
  tab.type("Hours of Bongo's recording", "12:00–16:00")
  expect recordings_set(tab) == ["Bongo, 4 weeks, 12:00–16:00"]
  tab.click("Remove Bongo's recording")
  tab.click("Add a recording for Bongo")
  expect recordings_set(tab) == ["Bongo, 7 weeks, 08:00–12:00"]
}
