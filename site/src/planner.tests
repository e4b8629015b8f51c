import test_tabs { BrowserTab, css, open_tab, role }
import ./mornings { game_where, keeps_every_pup, morning_where, next_morning, unplanned }
import ./playing { build_stumps, open_game, play_day, recordings_set, saved_game, work_earned }
import ./rules/families { three_stumps }
import ./rules/land { Burrow, Patch }
import ./rules/records

with test_tabs

test "each ground shows its own food and predators, and choosing one moves the family" {
  tab = open_tab("/")
  expect tab.texts(css(".food")) == ["Food 75", "Food 80", "Food 70", "Food 55"]
  expect tab.texts(css(".food + span"))
    == ["3 predators", "5 predators", "4 predators", "1 predator"]
  expect tab.texts(css(".site .hours")) == ["2 h", "1 h", "2 h", "1 h", "3 h", "2 h", "1 h"]
  tab.click("Camelthorn Grove")
  expect tab.is_visible(role(:img, "The family at the Camelthorn Grove"))
  expect tab.texts(css(".site .hours")) == ["1 h", "1 h", "3 h", "3 h", "2 h", "0 h", "2 h"]
}

test "fresh tracks are shown on their own ground, which promises the predators that then come" {
  first_week = game_where(:dunes, [], morning => {
    family = next_morning(morning).family
    family.prowled == some(:pan) and family.rained_on == some(:grove)
  })

  tab = open_game(next_morning(first_week))
  expect tab.count(css(".ground .badge")) == 2
  expect tab.texts(css("#about-grove .badge, #about-pan .badge")) == ["Rain", "Fresh tracks"]
  expect tab.texts(css("#about-pan .badge, #about-pan .food + span"))
    == ["Fresh tracks", "4 predators"]
  tab.click("Salt Pan")
  play_day(tab)
  expect tab.count(css(".raids li")) == 4
}

test "each thumbnail fills its card, and holds all three badges" {
  first_week = game_where(:dunes, [4], morning => {
    family = next_morning(morning).family
    family.prowled == some(:dunes) and family.rained_on == some(:dunes)
  })

  tab = open_game(next_morning(first_week))
  expect tab.texts(css(".ground .badge")) == ["Rain", "Fresh tracks", "1 built"]
  for width in [320, 390, 800, 1000, 1280] {
    tab.resize(width, 800)
    for i in 1..=4 {
      card = tab.bounding_box(css(".ground:nth-child({i})"))
      thumbnail = tab.bounding_box(css(".ground:nth-child({i}) svg"))

      // A card has a border of one pixel.
      expect (thumbnail.width - (card.width - 2.0)).abs() < 0.1 and thumbnail.y == card.y + 1.0
    }

    picture = tab.bounding_box(css(".ground:first-child svg"))
    for i in 1..=3 {
      badge = tab.bounding_box(css(".ground .badge:nth-child({i})"))
      expect badge.x + badge.width <= picture.x + picture.width
      expect badge.y + badge.height <= picture.y + picture.height
    }
  }
}

test "a stump costs work, overlooks three patches and can be taken back" {
  tab = open_tab("/")
  tab.click("Stump on patch 5")
  expect tab.texts(css(".work, b.overlooked")) == ["2 work left", "6 of 12 hours"]
  expect tab.texts(css(".site.overlooked .hours")) == ["1 h", "3 h", "2 h"]
  expect tab.attribute(css(".stump"), "transform") == "translate(850 280)"
  tab.click("Stump on patch 5")
  expect tab.texts(css(".work, b.overlooked")) == ["3 work left", "0 of 12 hours"]
  expect tab.count(css(".stump")) == 0
}

test "improvements show in the burrow, and stop at the top level and when the work runs out" {
  tab = open_tab("/")
  tab.click("Improve the bolt-holes")
  expect tab.is_visible("Unwarned diggers escape 70% → 90% of the time.")
  tab.click("Improve the bolt-holes")
  expect tab.count(css(".bolt-hole")) == 4 and tab.is_disabled("Improve the bolt-holes")
  expect not tab.is_disabled("Stump on patch 1")
  tab.click("Improve the nursery")
  expect tab.is_disabled("Improve the sleeping chamber") and tab.is_disabled("Stump on patch 1")
  tab.click("Undo this morning's building")
  expect tab.count(css(".bolt-hole")) == 0 and tab.texts(css(".work")) == ["3 work left"]
}

test "the sleeping chamber says what each of its levels does" {
  tab = open_tab("/")
  button = "Improve the sleeping chamber"
  expect tab.is_visible("A warmer night means fuller bellies at dawn.")
  tab.click(button)
  expect tab.is_visible("Bellies are fuller at dawn. One more cures overwork.")
  tab.click(button)
  expect tab.is_visible("Bellies are fullest at dawn, and overwork is slept off.")
  expect tab.texts(button) == ["Done"] and tab.texts(css(".work")) == ["1 work left"]
}

test "an old stump's work can pay for a recording, and undoing puts the stump back" {
  tab = open_game(unplanned(morning_where(:dunes, three_stumps, day => {
    keeps_every_pup(day) and records.of_day(1, day).watched_percent() < 90
  })))

  build_stumps(tab)
  play_day(tab)
  expect tab.is_visible("You earn 2 work. A watch of 90% earns one more.")
  tab.click("On to week 2")
  card = css("#about-dunes .badge:last-child, .work")
  tab.click("Stump on patch 5")
  expect tab.texts(card) == ["2 built", "3 work left"]
  tab.click("Add a recording for Bongo")
  expect tab.texts(card) == ["2 built", "2 work left"]
  tab.click("Undo this morning's building")
  expect tab.count(css(".stump")) == 3 and recordings_set(tab).is_empty()
  expect tab.texts(card) == ["3 built", "2 work left"]
}

test "another ground has all the work to spend, and picking the same one again changes nothing" {
  tab = open_tab("/")
  tab.click("Improve the nursery")
  tab.click("Red Dunes")
  expect tab.texts(css(".work")) == ["2 work left"] and tab.is_visible("1 built")
  tab.click("Salt Pan")
  expect tab.texts(css(".work")) == ["3 work left"] and not tab.is_visible("1 built")
}

// Leaves three stumps planned at the Red Dunes, which are chosen, and a nursery at the Salt Pan.
fn plan_two_grounds(tab: BrowserTab) {
  build_stumps(tab)
  expect tab.texts(css("#about-dunes .badge")) == ["3 built"]
  tab.click("Salt Pan")
  expect tab.texts(css(".work")) == ["3 work left"] and tab.count(css("#about-dunes .badge")) == 0
  tab.click("Improve the nursery")
  expect tab.texts(css(".work")) == ["2 work left"]
  tab.click("Red Dunes")
}

fn nursery(tab: BrowserTab) -> Text {
  tab.attribute(css("li:nth-child(3) .level"), "aria-label") else panic("it has a level")
}

test "a ground's building is back when it's chosen again" {
  tab = open_tab("/")
  plan_two_grounds(tab)
  expect tab.count(css(".stump")) == 3
  expect tab.texts(css(".work, b.overlooked")) == ["0 work left", "12 of 12 hours"]
  expect tab.texts(css(".ground .badge")) == ["3 built"]
}

test "only the chosen ground's building is built and paid for" {
  tab = open_tab("/")
  plan_two_grounds(tab)
  play_day(tab)
  earned = work_earned(tab)
  tab.click("On to week 2")
  expect tab.count(css(".stump")) == 3 and tab.texts(css(".work")) == ["{earned} work left"]
  tab.click("Salt Pan")
  expect nursery(tab) == "Level 0 of 2" and tab.texts(css(".work")) == ["{earned} work left"]
}

test "undoing the morning's building leaves the other grounds' alone" {
  tab = open_tab("/")
  plan_two_grounds(tab)
  tab.click("Undo this morning's building")
  expect tab.count(css(".stump")) == 0 and tab.texts(css(".work")) == ["3 work left"]
  tab.click("Salt Pan")
  expect nursery(tab) == "Level 1 of 2" and tab.texts(css(".work")) == ["2 work left"]
  tab.click("Red Dunes")
  expect tab.count(css(".stump")) == 0
}

type Break = reload | new_family | other_tab

test "the other grounds' plans are forgotten on a reload, with a new family and after another tab" {
  cause = each(Break.all)
  tab = open_tab("/")
  plan_two_grounds(tab)
  match cause {
    :reload => tab.reload()
    :new_family => {
      tab.click("Start a new family")
      tab.click("Start over")
    }
    :other_tab => open_tab("/").click("Stump on patch 7")
  }

  expect tab.count(css(".stump")) == [3, 0, 2][Int(cause)]
  tab.click("Salt Pan")
  expect nursery(tab) == "Level 0 of 2" and tab.texts(css(".work")) == ["3 work left"]
}

type Move = choose(Ground) | stump(Patch) | nursery | undo

test "whatever is planned where, the week brings just the chosen ground's building" (
  moves: [Move; 10],
) {
  set_time_limit(120s)
  tab = open_tab("/")

  // A plain model of each ground's plan, in which three pieces of work are all that there is.
  var here = Ground.dunes, stumps = List.filled(4, Set<Int>()), nurseries = [0; 4]
  for move in moves {
    at = Int(here)
    has_work = stumps[at].size + nurseries[at] < 3
    match move {
      :choose(ground) => {
        tab.click(ground.label)
        here = ground
      }
      :stump(patch) => if has_work or stumps[at].has(patch) {
        tab.click("Stump on patch {patch + 1}")
        if stumps[at].has(patch) {
          _ = stumps[at].swap_remove(patch)
        } else {
          stumps[at].add(patch)
        }
      }
      :nursery => if has_work and nurseries[at] < 2 {
        tab.click("Improve the nursery")
        nurseries[at] += 1
      }
      :undo => if stumps[at].size + nurseries[at] > 0 {
        tab.click("Undo this morning's building")
        stumps[at].clear()
        nurseries[at] = 0
      }
    }

    built = stumps[Int(here)].size + nurseries[Int(here)]
    expect tab.texts(css(".work")) == ["{3 - built} work left"]
    expect tab.count(css(".ground .badge")) == min(built, 1)
  }

  play_day(tab)
  tab.click("On to week 2")
  family = saved_game(tab)?.family else panic("the week was saved")
  for ground in Ground.all {
    site = family.site(ground)
    if ground == here {
      expect Set.of(site.stumps.map(patch => Int(patch))) == stumps[Int(here)]
      expect site.burrow.nursery == nurseries[Int(here)]
    } else {
      expect site.stumps.is_empty() and site.burrow == Burrow {}
    }
  }

  expect family.work + family.site(here).work_done() == 3 + family.records[0].work_earned()
}

test "each stump's button is big enough for a finger, and in view, with none over another" {
  width = each(360, 390, 700, 1280)
  tab = open_tab("/")
  tab.resize(width, 800)
  picture = tab.bounding_box(css(".picture"))
  var left = picture.x
  for patch in 1..=7 {
    button = tab.bounding_box("Stump on patch {patch}")
    expect button.width >= 44.0 and button.height >= 44.0 and button.x >= left
    left = button.x + button.width
  }

  expect left <= picture.x + picture.width
}

test "nothing can be built once the day has started" {
  tab = open_tab("/")
  expect tab.is_visible("Stump on patch 1") and tab.is_visible("Salt Pan")
  tab.click("Start the day")
  expect not tab.is_visible("Stump on patch 1") and not tab.is_visible("Salt Pan")
}
