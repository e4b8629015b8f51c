import test_tabs { css, open_tab, role, wait }
import ./mornings { morning_where, unplanned, whole_day }
import ./playing { is_in_view, open_game, play_day, recordings_set }
import ./rules/day { Day }
import ./rules/families { bongo_id, recording_of }

with test_tabs

test "the page opens at dawn, with the family lined up on the dunes" {
  tab = open_tab("/")
  expect tab.is_visible(role(:img, "The family at the Red Dunes"))
  expect tab.texts(css(".actor .name")).join(" ")
    == "Marula Boru Tandi Kito Sabi Juba Pip Fig Bongo"
  expect tab.texts(css(".tally dd")) == ["Week 1 of 12", "6", "5", "–"]
  wait(2s)
  expect tab.texts(css(".clock")) == ["06:00"] and tab.is_disabled("Skip to dusk")
}

type Luck = good_watch | poor_watch | bongo_taken

fn has_luck(day: Day, luck: Luck) -> Bool {
  match luck {
    :good_watch => records.of_day(1, day).is_good_watch()
    :poor_watch => not records.of_day(1, day).is_good_watch()
    :bongo_taken => day.raids.any(raid => raid.victim?.id == bongo_id)
  }
}

test "the README's first week goes as it says, whatever the family's luck" {
  (luck, recording) = (each(Luck.all), recording_of(bongo_id, 7, 8))
  morning = morning_where(:dunes, [1, 4], day => has_luck(day, luck), recordings: [recording])
  tab = open_game(unplanned(morning))
  expect tab.is_visible(role(:img, "The family at the Red Dunes")) and tab.is_visible("3 work left")
  for patch in [2, 5] { tab.click("Stump on patch {patch}") }
  expect tab.texts(css(".work, b.overlooked")) == ["1 work left", "11 of 12 hours"]
  expect tab.texts(css(".pupil .ages")).last() == "7 weeks old, sounds 9"
  expect tab.texts(css(".own")).last() == "Its own voice fetches a live scorpion: 63% fumbles."
  tab.click("Add a recording for Bongo")
  expect recordings_set(tab) == ["Bongo, 7 weeks, 08:00–12:00"]
  expect tab.texts(css(".work, .recorded"))
    == ["0 work left", "The recording fetches a stingless scorpion: 5% fumbles."]
  play_day(tab)
  expect tab.count(css(".raids li")) == 3 and tab.has_text(css(".score"), "of the day was watched")
  expect tab.has_text(css(".fetched"), "Bongo's recording fetched")
  tab.click("On to week 2")
  work = if has_luck(whole_day(morning), :good_watch) { 3 } else { 2 }
  expect tab.count(css(".stump")) == 2 and tab.texts(css(".work")) == ["{work} work left"]
}

test "the clock runs at the chosen speed, and stops for a pause" {
  tab = open_tab("/")
  tab.click("Start the day")
  wait(2100ms)
  expect tab.texts(css(".clock")) == ["06:12"]
  tab.click("Pause")
  wait(2s)
  expect tab.texts(css(".clock")) == ["06:12"]
  tab.click("4×")
  tab.click("Play")
  wait(1040ms)
  expect tab.texts(css(".clock")) == ["06:36"]
}

test "asking to start a new family pauses the day, which stays paused if it's called off" {
  tab = open_tab("/")
  tab.click("Start the day")
  wait(2100ms)
  expect tab.texts(css(".clock")) == ["06:12"]
  tab.click("Start a new family")
  wait(3s)
  tab.press("escape")
  wait(3s)
  expect tab.texts(css("#main-button, .clock")) == ["Play", "06:12"]
}

test "at dusk the clock stops, and everyone goes to bed" {
  tab = open_tab("/")
  tab.click("Start the day")
  tab.click("Skip to dusk")
  wait(5s)
  expect tab.texts(css(".clock")) == ["18:00"]
  expect tab.count(css(".figure.sleep")) == tab.count(css(".figure"))
}

test "the field guide gives the game's own numbers" {
  tab = open_tab("/")
  tab.click("Field guide")
  for fact in ["Below 40% full", "From 60% the keenest", "more than 5 h 30", "a watch of 90%"] {
    expect tab.has_text(css(".guide"), fact)
  }
}

test "the field guide has the rules of errands, scares, building, mothers and lookouts" {
  tab = open_tab("/")
  tab.click("Field guide")
  for fact in [
    "errand of 24 minutes. A teacher has to be full enough to volunteer for each new one",
    "more than 20 points below",
    "a scare of 14 minutes",
    "Only the ground where the family spends the day is built on and paid for",
    "Any grown female can be a mother",
    "Taking a stump away gives its work back",
    "on watch from the minute that it volunteers",
  ] {
    expect tab.has_text(css(".guide"), fact)
  }
}

test "the field guide has the rules of recordings" {
  tab = open_tab("/")
  tab.click("Field guide")
  for fact in [
    "each pup of 3 to 11 weeks can be given a recorded call of 1 to 13 weeks",
    "from 06:00 to 14:00. It plays for 4 hours, on that day alone, and uses up 1 work",
    "The prey is settled when an errand begins",
    "gives each pup the one that it had last week, with the same age and hours",
  ] {
    expect tab.has_text(css(".guide"), fact)
  }
}

test "the page fits a phone at dawn and at dusk, on every tab" {
  tab = open_tab("/")
  tab.resize(360, 740)
  expect not tab.overflows_horizontally(css("html"))
  tab.click("Stump on patch 7")
  tab.click("Start the day")
  tab.click("Skip to dusk")
  for topic in ["Lessons", "Family", "Season", "Field guide"] {
    tab.click(topic)
    expect not tab.overflows_horizontally(css("html"))
    expect not tab.overflows_horizontally(css(".notebook"))
  }
}

test "on a phone, each morning's choices come before the button that starts the day" {
  tab = open_tab("/")
  tab.resize(390, 800)
  for week in 1..=2 {
    planner = tab.bounding_box(css(".planner"))
    expect tab.bounding_box("Start the day").y > planner.y + planner.height
    expect is_in_view(tab, ".caption", 800.0) and is_in_view(tab, ".ground:first-child", 800.0)
    tab.click("Start the day")
    expect is_in_view(tab, ".caption", 800.0) and is_in_view(tab, "#main-button", 800.0)
    expect tab.is_focused("Pause")
    tab.click("Skip to dusk")
    tab.click("On to week {week + 1}")
  }
}

test "random clicking and reloading never breaks the page" {
  set_time_limit(120s)
  tab = open_tab("/")
  tab.set_frame_rate(4)
  tab.run_random_steps(80)
  expect tab.is_visible("Somebody Has to Watch")
}
