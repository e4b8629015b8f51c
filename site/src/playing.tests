// Steps that the page tests share.
import test_tabs { BrowserTab, open_tab }

pub fn play_day(tab: BrowserTab) {
  tab.click("Start the day")
  tab.click("Skip to dusk")
}

// Builds as many as it can of three stumps that overlook the whole ground.
pub fn build_stumps(tab: BrowserTab) {
  for patch in [5, 2, 7] {
    button = "Stump on patch {patch}"
    if tab.attribute(button, "aria-pressed") == "false" and not tab.is_disabled(button) {
      tab.click(button)
    }
  }
}

// A new family, at the end of its first day.
pub fn at_dusk() -> BrowserTab {
  tab = open_tab("/")
  play_day(tab)
  tab
}

// Turns a time such as "07:30" into minutes since dawn.
pub fn minute_of(clock: Str) -> Int {
  (hours, some(minutes)) = clock.cut(':') else panic("a time has a colon")
  ((hours.to_int() else panic("hours")) - 6) * 60 + (minutes.to_int() else panic("minutes"))
}
