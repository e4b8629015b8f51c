import json
import test_tabs { BrowserTab, css, open_blank_tab, open_tab }
import ./mornings { morning_of, morning_when_bongo_is_taken, morning_with_pupils, whole_day }
import ./playing { give_recording, open_game, play_day, recordings_set, store_save, work_earned }
import ./rules/families {
  bongo_id, family_where, fig_id, has_lost_no_pup_this_season, idle_until_week, pip_id, planned,
  played_until, recording_of,
}
import ./rules/family { Family }
import ./rules/land { Ground }
import ./rules/recordings { Recording }
import ./saving { Save }

with test_tabs

const button = "Same as last week"
const pip_and_bongo: List<Text> = ["Pip, 7 weeks, 08:00–12:00", "Bongo, 6 weeks, 10:00–14:00"]

const pips = recording_of(pip_id, 7, 8)
const bongos = recording_of(bongo_id, 6, 10)

// A new family that loses no pup if it spends its first days with these recordings.
fn lucky_morning(
  days: List<List<Recording>>,
  ground: Ground = :dunes,
  is_first_watch_poor: Bool = false,
) -> Save {
  saving.at_dawn(family_where(start => {
    later = played_until(
      start,
      family => planned(family, ground, recordings: days[family.week - 1]),
      family => family.week > days.size,
    )

    has_lost_no_pup_this_season(later)
      and not (is_first_watch_poor and later.records[0].is_good_watch())
  }))
}

// Goes on to the next dawn, and returns the work that the day earned.
fn spend_day(tab: BrowserTab) -> Int {
  play_day(tab)
  earned = work_earned(tab)
  tab.click(css(".report button"))
  earned
}

fn spend_day_with_pip_and_bongo(tab: BrowserTab) -> Int {
  give_recording(tab, "Pip", 7, 8)
  give_recording(tab, "Bongo", 6, 10)
  spend_day(tab)
}

test "the button gives last week's recordings again, which can then be changed or removed" {
  tab = open_game(lucky_morning([[pips, bongos], [Recording { ..pips, weeks: 9 }]]))
  expect tab.is_disabled(button)
  earned = spend_day_with_pip_and_bongo(tab)
  expect recordings_set(tab).is_empty() and tab.texts(css(".work")) == ["{1 + earned} work left"]
  tab.click(button)
  expect recordings_set(tab) == pip_and_bongo
  expect tab.texts(css(".work")) == ["{earned - 1} work left"]

  tab.type("Age of Pip's recording", "9 weeks")
  tab.click("Remove Bongo's recording")
  _ = spend_day(tab)
  tab.click(button)
  expect recordings_set(tab) == ["Pip, 9 weeks, 08:00–12:00"]
}

test "the button leaves the building and other pups' recordings alone, and is undone with them" {
  tab = open_game(lucky_morning([[pips]]))
  give_recording(tab, "Pip", 7, 8)
  earned = spend_day(tab)
  tab.click("Stump on patch 5")
  give_recording(tab, "Fig", 8, 6)
  tab.click(button)
  expect recordings_set(tab) == ["Pip, 7 weeks, 08:00–12:00", "Fig, 8 weeks, 06:00–10:00"]
  expect tab.attribute("Stump on patch 5", "aria-pressed") == "true"
  expect tab.texts(css(".work")) == ["{earned - 1} work left"]
  tab.click("Undo this morning's building")
  expect recordings_set(tab).is_empty() and tab.count(css(".stump")) == 0
  tab.click(button)
  expect recordings_set(tab) == ["Pip, 7 weeks, 08:00–12:00"]
}

test "last week's recording takes the place of this morning's, at no more cost" {
  tab = open_game(lucky_morning([[pips, bongos]]))
  earned = spend_day_with_pip_and_bongo(tab)
  give_recording(tab, "Bongo", 13, 14)
  tab.click(button)
  expect recordings_set(tab) == pip_and_bongo
  expect tab.texts(css(".work")) == ["{earned - 1} work left"]
}

test "the recordings come from where the day was spent, and go to the chosen ground alone" {
  tab = open_game(lucky_morning([[recording_of(fig_id, 8, 14)]], ground: :pan))
  give_recording(tab, "Pip", 7, 8)
  tab.click("Salt Pan")
  give_recording(tab, "Fig", 8, 14)
  _ = spend_day(tab)
  tab.click("Dry Riverbed")
  tab.click(button)
  expect recordings_set(tab) == ["Fig, 8 weeks, 14:00–18:00"]
  expect tab.attribute("Dry Riverbed", "aria-pressed") == "true"
  tab.click("Salt Pan")
  expect recordings_set(tab).is_empty()
}

test "last week's recordings outlast a reload, and are the same in another tab" {
  tab = open_game(lucky_morning([[pips, bongos]]))
  other = open_tab("/")
  _ = spend_day_with_pip_and_bongo(tab)
  tab.reload()
  tab.click(button)
  expect recordings_set(tab) == pip_and_bongo
  other.click("Remove Pip's recording")
  expect recordings_set(tab) == ["Bongo, 6 weeks, 10:00–14:00"]
  other.click(button)
  expect recordings_set(tab) == pip_and_bongo and recordings_set(other) == pip_and_bongo
}

test "the button is disabled after a week with no recordings, and for a new family" {
  tab = open_game(lucky_morning([[pips, bongos], []]))
  _ = spend_day_with_pip_and_bongo(tab)
  expect tab.is_enabled(button)
  if each(true, false) {
    _ = spend_day(tab)
  } else {
    tab.click("Start a new family")
    tab.click("Start over")
  }

  expect tab.is_disabled(button) and tab.texts(css("#left-out")).join("") == ""
}

// The name of the first 6-week-old pup, if it survives this week's day with a recording.
fn surviving_pup(family: Family) -> Text? {
  pup = try family.members.first_where(member => member.age_weeks == 6)
  plan = planned(family, :dunes, recordings: [recording_of(pup.id, 4, 12)])
  survivors = whole_day(morning_of(family, plan)).pups
  if survivors.any(other => other.meerkat.id == pup.id) { pup.name } else { none }
}

test "the end of a season makes no difference" {
  start = family_where(it => surviving_pup(idle_until_week(it, 12)) is not none)
  family = idle_until_week(start, 12)
  pup = surviving_pup(family) else panic("it was searched for")
  tab = open_game(saving.at_dawn(family))
  give_recording(tab, pup, 4, 12)
  _ = spend_day(tab)
  expect tab.is_visible("Season 2") and tab.is_visible("Week 1 of 12")
  tab.click(button)
  expect recordings_set(tab) == ["{pup}, 4 weeks, 12:00–16:00"]
}

test "the button is disabled if the only pup with a recording was taken" {
  tab = open_game(morning_when_bongo_is_taken())
  _ = spend_day(tab)
  expect tab.is_disabled(button) and tab.texts(css("#left-out")).join("") == ""
}

test "when work is short, the page says who is left out, before the button is pressed and after" {
  tab = open_game(lucky_morning([[pips, bongos]]))
  earned = spend_day_with_pip_and_bongo(tab)
  expect tab.texts(css("#left-out")).join("") == ""
  for patch in 1..=1 + earned { tab.click("Stump on patch {patch}") }
  expect tab.is_disabled(button)
  expect tab.texts(css("#left-out")) == ["There isn't enough work to include Pip and Bongo."]
  tab.click("Stump on patch 1")
  expect tab.texts(css("#left-out")) == ["There isn't enough work to include Bongo."]
  tab.click(button)
  expect recordings_set(tab) == ["Pip, 7 weeks, 08:00–12:00"] and tab.count(css(".stump")) == earned
  expect tab.texts(css("#left-out")) == ["There isn't enough work to include Bongo."]
  tab.click("Stump on patch 2")
  tab.click(button)
  expect recordings_set(tab) == pip_and_bongo and tab.texts(css("#left-out")).join("") == ""
}

test "a recording that was left out for want of work is forgotten once that day is spent" {
  figs = recording_of(fig_id, 8, 6)
  pip_and_fig: List<Text> = ["Pip, 7 weeks, 08:00–12:00", "Fig, 8 weeks, 06:00–10:00"]
  tab = open_game(lucky_morning([[pips, figs, bongos], [pips, figs]], is_first_watch_poor: true))

  // They're given in another order than the pups are listed in.
  give_recording(tab, "Bongo", 6, 10)
  give_recording(tab, "Fig", 8, 6)
  give_recording(tab, "Pip", 7, 8)
  _ = spend_day(tab)
  expect tab.texts(css(".work")) == ["2 work left"]
  tab.click(button)
  expect recordings_set(tab) == pip_and_fig
  expect tab.texts(css("#left-out")) == ["There isn't enough work to include Bongo."]
  _ = spend_day(tab)
  tab.click(button)
  expect recordings_set(tab) == pip_and_fig and tab.is_visible("Add a recording for Bongo")
  expect tab.texts(css("#left-out")).join("") == ""
}

test "on a phone, the button works by finger and by keyboard, and keeps the focus" {
  tab = open_blank_tab()
  tab.add_touch_screen()
  tab.resize(390, 800)
  tab.visit("/")
  store_save(tab, json.encode(lucky_morning([[pips, bongos]])))
  _ = spend_day_with_pip_and_bongo(tab)
  box = tab.bounding_box(button)
  expect box.height >= 44.0 and box.x >= 0.0 and box.x + box.width <= 380.0
  expect tab.bounding_box("Add a recording for Pip").y > box.y + box.height
  expect tab.bounding_box(css(".recordings h3")).y < box.y
  tab.tap(button)
  expect recordings_set(tab) == pip_and_bongo
  tab.click("Undo this morning's building")
  tab.press_in("Add a recording for Pip", "shift+tab")
  expect tab.is_focused(button)
  tab.press("enter")
  expect recordings_set(tab) == pip_and_bongo and tab.is_focused(button)
}

test "two whole litters each get their own recording again, if they're still pups" {
  tab = open_game(morning_with_pupils(6))
  for i, pup in tab.texts(css(".recordings strong")) { give_recording(tab, pup, 2 + i, 6 + i) }
  before = recordings_set(tab)
  _ = spend_day(tab)
  tab.click(button)
  still_out = tab.texts(css(".recordings strong"))
  expect before.size == 6 and still_out.size >= 3
  expect recordings_set(tab) == before.filter(line => still_out.has(line.cut(',').0))
}
