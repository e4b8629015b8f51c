import test_tabs { css, open_tab, role }
import ./playing { game_where, open_game, play_day, whole_day }
import ./rules/family { Family }
import ./saving { Save }

with test_tabs

test "each ground shows its own food and predators, and choosing one moves the family" {
  tab = open_tab("/")
  expect tab.texts(css(".food")) == ["Food 75", "Food 80", "Food 70", "Food 55"]
  expect tab.texts(css(".food + span"))
    == ["3 predators", "5 predators", "4 predators", "1 predator"]
  expect tab.texts(css(".site .hours")) == ["2 h", "1 h", "2 h", "1 h", "3 h", "2 h", "1 h"]
  tab.click("Camelthorn Grove")
  expect tab.is_visible(role(:img, "The family at the Camelthorn Grove"))
  expect tab.texts(css(".site .hours")) == ["1 h", "1 h", "3 h", "3 h", "2 h", "0 h", "2 h"]
}

fn week_after(morning: Save) -> Family {
  var family = morning.family
  family.pass_week(morning.plan, whole_day(morning))
  family
}

test "fresh tracks are shown on their own ground, which promises the predators that then come" {
  first_week = game_where(:dunes, [], morning => {
    family = week_after(morning)
    family.prowled == some(:pan) and family.rained_on == some(:grove)
  })

  tab = open_game(saving.at_dawn(week_after(first_week)))
  expect tab.count(css(".ground .badge")) == 2
  expect tab.texts(css("#about-grove .badge, #about-pan .badge")) == ["Rain", "Fresh tracks"]
  expect tab.texts(css("#about-pan .badge, #about-pan .food + span"))
    == ["Fresh tracks", "4 predators"]
  tab.click("Salt Pan")
  play_day(tab)
  expect tab.count(css(".raids li")) == 4
}

test "a stump costs work, overlooks three patches and can be taken back" {
  tab = open_tab("/")
  tab.click("Stump on patch 5")
  expect tab.texts(css(".work, b.overlooked")) == ["2 work left", "6 of 12 hours"]
  expect tab.texts(css(".site.overlooked .hours")) == ["1 h", "3 h", "2 h"]
  expect tab.attribute(css(".stump"), "transform") == "translate(850 280)"
  tab.click("Stump on patch 5")
  expect tab.texts(css(".work, b.overlooked")) == ["3 work left", "0 of 12 hours"]
  expect tab.count(css(".stump")) == 0
}

test "improvements show in the burrow, and stop at the top level and when the work runs out" {
  tab = open_tab("/")
  tab.click("Improve the bolt-holes")
  expect tab.is_visible("Unwarned diggers escape 70% → 90% of the time.")
  tab.click("Improve the bolt-holes")
  expect tab.count(css(".bolt-hole")) == 4 and tab.is_disabled("Improve the bolt-holes")
  expect not tab.is_disabled("Stump on patch 1")
  tab.click("Improve the nursery")
  expect tab.is_disabled("Improve the sleeping chamber") and tab.is_disabled("Stump on patch 1")
  tab.click("Undo this morning's building")
  expect tab.count(css(".bolt-hole")) == 0 and tab.texts(css(".work")) == ["3 work left"]
}

test "another ground gives the work back, but picking the same one again doesn't undo it" {
  tab = open_tab("/")
  tab.click("Improve the nursery")
  tab.click("Red Dunes")
  expect tab.texts(css(".work")) == ["2 work left"] and tab.is_visible("1 built")
  tab.click("Salt Pan")
  expect tab.texts(css(".work")) == ["3 work left"] and not tab.is_visible("1 built")
}

test "nothing can be built once the day has started" {
  tab = open_tab("/")
  expect tab.is_visible("Stump on patch 1") and tab.is_visible("Salt Pan")
  tab.click("Start the day")
  expect not tab.is_visible("Stump on patch 1") and not tab.is_visible("Salt Pan")
}
