// A new morning waits for the player, who has to go to "Start the day" and press it.
import json
import test_tabs { BrowserTab, css, open_tab, role, wait }
import ./mornings { keeps_every_pup, morning_where, unplanned }
import ./playing {
  give_recording, is_in_view, open_game, play_day, recordings_set, store_save, stored_save,
  work_earned,
}
import ./rules/families { idle_until_week, pip_id, recording_of }
import ./rules/family { Family }
import ./saving { Save }

with test_tabs

fn dusk_of_week(week: Int) -> Save {
  Save { ..saving.at_dawn(idle_until_week(Family(1), week)), minutes: 720 }
}

fn is_dawn(tab: BrowserTab) -> Bool { tab.is_visible("Start the day") }

// Goes forward by Tab alone. Passing the page's last control doesn't count as getting there.
fn tab_to(tab: BrowserTab, control: Str) {
  for _ in 0..60 {
    tab.press("tab")
    if tab.is_focused(control) { return }
    expect not tab.is_focused("Start a new family")
  }

  panic("Tab never reached {control}")
}

test "three presses of Enter at dusk leave the next morning's choices still to make" {
  morning = morning_where(:dunes, [], keeps_every_pup, recordings: [recording_of(pip_id, 7, 10)])
  tab = open_game(unplanned(morning))
  give_recording(tab, "Pip", 7, 10)
  play_day(tab)
  work = 2 + work_earned(tab)
  tab.focus("Watch again")
  tab_to(tab, "On to week 2")
  for _ in 0..3 { tab.press("enter") }
  expect is_dawn(tab) and tab.is_visible("Week 2 of 12")
  expect tab.attribute("Red Dunes", "aria-pressed") == "true"
  expect tab.count(css(".stump, .level .built")) == 0
  expect tab.texts(css(".work")) == ["{work} work left"]
  tab.click("Same as last week")
  expect recordings_set(tab) == ["Pip, 7 weeks, 10:00–14:00"]
}

test "Space, seconds after a click on to the next week, doesn't start its day" {
  tab = open_game(dusk_of_week(1))
  tab.click("On to week 2")
  wait(5s)
  tab.press("space")
  expect is_dawn(tab)
}

test "a second Enter doesn't start a new season's first day" {
  tab = open_game(dusk_of_week(12))
  tab.press_in("Begin season 2", "enter")
  tab.press("enter")
  for _ in 0..2 {
    expect is_dawn(tab) and tab.is_visible("Season 2") and tab.is_visible("Week 1 of 12")
    tab.reload()
  }
}

test "on a phone, Tab and Enter alone choose the next morning's ground and start its day" {
  tab = open_game(dusk_of_week(1))
  tab.resize(390, 800)
  tab.press_in("On to week 2", "enter")
  expect is_in_view(tab, ":focus", 800.0) and is_in_view(tab, ".picture", 800.0)
  for control in ["Salt Pan", "Start the day"] {
    tab_to(tab, control)
    tab.press("enter")
  }

  wait(1050ms)
  expect tab.is_visible(role(:img, "The family at the Salt Pan"))
    and tab.texts(css(".clock")) == ["06:06"]
  expect tab.is_focused("Pause") and is_in_view(tab, ":focus", 800.0)
}

// The ways in which a day gives way to a dawn. A finger needs Chromium, so it's in the next test.
type Arrival = mouse | enter | space | started_over | other_tab_moved_on | other_tab_was_behind

test "however a dawn comes, and wherever the keyboard was, Enter and Space change nothing" {
  set_time_limit(120s)
  arrival = Arrival.all[each(0..Arrival.all.size)]
  dusk = dusk_of_week(each(1, 12))
  tab = open_game(dusk)
  tab.focus(each("Watch again", "Rewind the day"))
  match arrival {
    :mouse => tab.click(css(".report button"))
    :enter | :space => tab.press_in(css(".report button"), arrival.name)
    :started_over => {
      tab.click("Start a new family")
      tab.click("Start over")
    }
    :other_tab_moved_on => open_tab("/").click(css(".report button"))
    :other_tab_was_behind => store_save(tab, json.encode(saving.at_dawn(dusk.family)))
  }

  morning = stored_save(tab)
  for key in ["enter", "space", "space", "enter"] {
    tab.press(key)
    wait(2s)
    expect tab.texts(css("#main-button")) == ["Start the day"]
    expect stored_save(tab) == morning
  }
}

const choices = ":is(.planner, .sites) :is(button, select):enabled"

test "in any window, the keyboard's new place is in view, and Tab leads by every choice to the day" {
  set_time_limit(120s)
  (width, height) = each((320, 568), (390, 800), (844, 390), (800, 1200), (1280, 800))
  tab = open_game(dusk_of_week(each(1, 12)))
  tab.resize(width, height)
  tab.tap(css(".report button"))
  expect is_in_view(tab, ":focus", F64(height)) and is_in_view(tab, ".caption", F64(height))
  for key in ["enter", "space"] { tab.press(key) }
  expect is_dawn(tab)
  var reached = Set<Text>()
  for _ in 0..60 {
    tab.press("tab")
    if tab.is_focused("Start the day") { break }
    if tab.count(css("{choices}:focus")) == 1 { reached.add(tab.name_of(css(":focus"))) }
  }

  expect reached.size == tab.count(css(choices)) and reached.has("Salt Pan")
  tab.press("enter")
  expect tab.is_visible("Pause")
}
