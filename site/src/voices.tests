// "Listen" plays the age that's shown beside it.
import test_tabs { BrowserTab, css }
import ./mornings { keeps_every_pup, morning_where, morning_with_pupils, unplanned }
import ./playing { give_recording, open_game, play_day }
import ./rules/families { bongo_id, recording_of }

type SilentSpeaker {}

SilentSpeaker is Speaker {
  fn play_call(self, _sounds_weeks: Int) {}
}

with test_tabs, Speaker = SilentSpeaker {}

// Presses a button, which keeps the focus, and returns the age of the one call that it plays.
fn age_played(tab: BrowserTab, button: Str) -> Int {
  before = Speaker.play_call.calls.size
  tab.click(button)
  expect Speaker.play_call.calls.size == before + 1 and tab.is_focused(button)
  Speaker.play_call.calls[before].args.sounds_weeks
}

test "a pup of 7 weeks is heard as 9, or as its 4-week recording while that plays" {
  morning = morning_where(:dunes, [], keeps_every_pup, recordings: [recording_of(bongo_id, 4, 10)])
  tab = open_game(unplanned(morning))
  give_recording(tab, "Bongo", 4, 10)
  expect age_played(tab, "Listen to Bongo's recording") == 4
  expect age_played(tab, "Listen to Bongo") == 9
  play_day(tab)
  for (clock, weeks) in [("09:59", 9), ("10:00", 4), ("13:59", 4), ("14:00", 9)] {
    tab.type("Rewind the day", "{playing.minute_of(clock)}")
    expect age_played(tab, "Listen to Bongo") == weeks
  }
}

fn expect_pups_heard_as_shown(tab: BrowserTab) {
  ages = tab.texts(css(".pupil .ages"))
  expect not ages.is_empty()
  for i, pup in tab.texts(css(".pupil strong")) {
    expect ages[i].ends_with(", sounds {age_played(tab, "Listen to {pup}")}")
  }
}

test "every pup and every age of recording is heard as it's shown, all day" {
  set_time_limit(120s)
  shift = each(0, 6, 12)
  tab = open_game(morning_with_pupils(6))
  for i, pup in tab.texts(css(".recordings strong")) {
    weeks = (shift + i) % 13 + 1
    tab.click("Add a recording for {pup}")
    expect "{age_played(tab, "Listen to {pup}'s recording")}"
      == tab.value("Age of {pup}'s recording")
    tab.type("Age of {pup}'s recording", weeks.with_noun("week", "weeks"))
    expect age_played(tab, "Listen to {pup}'s recording") == weeks
  }

  expect_pups_heard_as_shown(tab)
  play_day(tab)
  expect_pups_heard_as_shown(tab)
  for minute in [119, 120, 359, 360] {
    tab.type("Rewind the day", "{minute}")
    expect_pups_heard_as_shown(tab)
  }
}
