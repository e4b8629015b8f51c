// Steps that the page tests share.
import json
import test_tabs { BrowserTab, css, open_tab }
import ./rules/day { Day }
import ./rules/families { three_stumps }
import ./saving { Save }

// Players' saves are under this key. It isn't shared with the page, so that a change there fails.
const save_key = "somebody-has-to-watch"

// The page hears this as another tab's write.
pub fn store_save(tab: BrowserTab, text: Str) { tab.store(:local, save_key, text) }

pub fn stored_save(tab: BrowserTab) -> Text? { tab.stored(:local, save_key) }

// This is none if nothing is saved, or it can't be read.
pub fn saved_game(tab: BrowserTab) -> Save? { json.try_decode<Save>(try stored_save(tab)) }

pub fn open_save(text: Str) -> BrowserTab {
  tab = open_tab("/")
  store_save(tab, text)
  tab.reload()
  tab
}

pub fn open_game(game: Save) -> BrowserTab { open_save(json.encode(game)) }

// Opens a game at dawn, and plays its day.
pub fn at_dusk_of(game: Save) -> BrowserTab {
  tab = open_game(game)
  play_day(tab)
  tab
}

pub fn play_day(tab: BrowserTab) {
  tab.click("Start the day")
  tab.click("Skip to dusk")
}

// The work that the day has earned, going by whether the report at dusk calls its watch good.
pub fn work_earned(tab: BrowserTab) -> Int {
  if tab.has_text(css(".report"), "with one for a good watch") { 3 } else { 2 }
}

// Builds as many as it can of the three stumps that overlook the whole ground.
pub fn build_stumps(tab: BrowserTab) {
  for patch in three_stumps {
    button = "Stump on patch {patch + 1}"
    if tab.attribute(button, "aria-pressed") == "false" and not tab.is_disabled(button) {
      tab.click(button)
    }
  }
}

// `hour` is by the clock, from 6 to 14.
pub fn give_recording(tab: BrowserTab, pup: Str, weeks: Int, hour: Int) {
  tab.click("Add a recording for {pup}")
  tab.type("Age of {pup}'s recording", "{weeks} weeks")
  tab.type("Hours of {pup}'s recording", "{hour.zero_pad(2)}:00–{hour + 4}:00")
}

// Reads back this morning's recordings, each as in "Pip, 7 weeks, 08:00–12:00".
pub fn recordings_set(tab: BrowserTab) -> List<Text> {
  var found = List<Text>()
  for pup in tab.texts(css(".recordings strong")) {
    if tab.is_visible("Add a recording for {pup}") { continue }
    weeks = tab.value("Age of {pup}'s recording")
    start = tab.value("Hours of {pup}'s recording")
    hours = tab.texts(css("[aria-label=\"Hours of {pup}'s recording\"] [value=\"{start}\"]"))
    found.push("{pup}, {weeks} weeks, {hours[0]}")
  }

  found
}

// A new family at the end of its first day, for a test that holds however the day went.
pub fn at_dusk() -> BrowserTab {
  tab = open_tab("/")
  play_day(tab)
  tab
}

// What the foot of the page says about the save.
pub fn foot(tab: BrowserTab) -> Text { tab.texts(css(".colophon p"))[0] }

// Whether all of something is between the top and the bottom of a window that's this high.
pub fn is_in_view(tab: BrowserTab, selector: Str, height: F64) -> Bool {
  box = tab.bounding_box(css(selector))
  box.y >= 0.0 and box.y + box.height <= height
}

// Turns a time such as "07:30" into minutes since dawn.
pub fn minute_of(clock: Str) -> Int {
  (hours, some(minutes)) = clock.cut(':') else panic("a time has a colon")
  ((hours.to_int() else panic("hours")) - 6) * 60 + (minutes.to_int() else panic("minutes"))
}

// These select a lane of the timeline. They count from 0, as the day's adults and pups do.
pub fn adult_lane(adult: Int) -> Text { ":nth-child({adult + 1} of .adult-lane)" }
pub fn pup_lane(pup: Int) -> Text { ":nth-child({pup + 1} of .pup-lane)" }

// Reads back the minutes that are covered by those of a lane's bars that match `bar`.
pub fn covered(tab: BrowserTab, lane: Str, bar: Str) -> Set<Int> {
  var minutes = Set<Int>()
  for child in 1..=tab.count(css("{lane} rect")) {
    selector = css("{lane} rect{bar}:nth-child({child})")
    if tab.count(selector) == 0 { continue }
    start = tab.attribute(selector, "x")?.to_int() else panic("a bar has a start")
    width = tab.attribute(selector, "width")?.to_int() else panic("a bar has a width")
    for minute in start..start + width { minutes.add(minute) }
  }

  minutes
}

// The minutes in which the day's log has nobody on watch, found without the timeline's code.
pub fn unwatched(day: Day) -> Set<Int> {
  var minutes = Set<Int>()
  for minute, entry in day.log {
    if entry.jobs.all(job => job != :watch) { minutes.add(minute) }
  }

  minutes
}
