import test_tabs { BrowserTab, css, open_tab, wait }
import ./mornings { bongo_as_7_from_ten, keeps_every_pup, morning_where }
import ./playing {
  at_dusk, at_dusk_of, foot, minute_of, open_game, open_save, play_day, recordings_set, saved_game,
  store_save, stored_save,
}

with test_tabs

test "a half-made plan survives a reload" {
  tab = open_tab("/")
  tab.click("Salt Pan")
  tab.click("Stump on patch 2")
  tab.reload()
  expect tab.attribute("Salt Pan", "aria-pressed") == "true"
  expect tab.texts(css(".work")) == ["2 work left"] and tab.count(css(".stump")) == 1
}

test "a paused day comes back just as it was, and a running one from the last half hour" {
  tab = open_tab("/")
  tab.click("Start the day")
  tab.reload()
  expect tab.is_visible("Play") and not tab.is_visible("Salt Pan")
  tab.click("Play")
  wait(7s)
  tab.reload()
  expect tab.texts(css(".clock")) == ["06:30"]
  tab.click("Play")
  wait(1s)
  tab.click("Pause")
  before = tab.screen()
  tab.reload()
  expect tab.screen() == before
}

test "a reload at dusk can't change how the day went, even in the middle of a rewind" {
  tab = at_dusk()
  before = tab.screen()
  tab.type("Rewind the day", "100")
  tab.reload()
  expect tab.screen() == before
  tab.click("On to week 2")
  tab.reload()
  expect tab.is_visible("Week 2 of 12")
}

test "a tab that's playing stops and follows another that gets ahead" {
  first = open_tab("/")
  first.click("Start the day")
  second = open_tab("/")
  second.click("Skip to dusk")
  second.click("On to week 2")
  wait(6s)
  expect first.is_visible("Week 2 of 12") and first.is_visible("Start the day")
  first.click("Salt Pan")
  expect second.attribute("Salt Pan", "aria-pressed") == "true"
}

test "when two tabs play at once, one carries on and the other follows it" {
  first = open_tab("/")
  first.click("Start the day")
  second = open_tab("/")
  second.click("4×")
  second.click("Play")
  expect first.is_visible("Pause") and second.is_visible("Pause")
  wait(3s)
  expect first.is_visible("Play") and first.texts(css(".clock")) == ["07:00"]
  second.click("Pause")
  for part in [".clock", ".roster li", ".gap-list"] {
    expect first.texts(css(part)) == second.texts(css(part))
  }

  // The tab that followed can take the lead in its turn.
  first.click("Skip to dusk")
  expect second.texts(css(".clock")) == ["18:00"]
  expect second.texts(css(".report li")) == first.texts(css(".report li"))
}

test "a save that can't be read gives way to a new family" {
  tab = at_dusk()
  store_save(tab, `{"family": 7}`)
  tab.reload()
  expect tab.has_text(css(".colophon"), "The saved family couldn't be read.")
  play_day(tab)
  expect tab.is_visible("On to week 2")
}

// The first release wrote this, and it must never be written again from newer code.
const old_save: Str = embed "samples/week_7.json"

test "a game that the first release saved still opens" {
  tab = open_save(old_save)
  expect tab.is_visible("Week 7 of 12") and tab.texts(css(".clock")) == ["11:00"]
  expect tab.texts(css(".roster .who")).join(" ") == "Marula Boru Tandi Kito Sabi Juba Pip Bongo"
  expect tab.count(css(".stump")) == 1
}

test "an old save's earlier weeks stay as they were written, once its day has been lived again" {
  tab = open_save(old_save)
  tab.click("Skip to dusk")
  tab.click("On to week 8")
  from_records = old_save.cut_text(`"records":`).1 else panic("it has records")
  six_weeks = from_records.cut_text(`]},"plan"`).0
  stored = stored_save(tab) else ""
  expect stored.contains(`"records":` + six_weeks + `,{"week":7,`)
}

test "a save in which an id is used twice, or is still to be given out, gives way to a new family" {
  damaged = old_save.replace(`"id":1,`, each(`"id":0,`, `"id":14,`))
  tab = open_save(damaged)
  expect tab.is_visible("Week 1 of 12")
}

test "starting over asks first" {
  tab = at_dusk()
  tab.click("On to week 2")
  tab.click("Start a new family")
  tab.press("escape")
  expect tab.is_visible("Week 2 of 12")
  tab.click("Start a new family")
  tab.click("Start over")
  tab.reload()
  expect tab.is_visible("Week 1 of 12") and tab.texts(css(".work")) == ["3 work left"]
}

test "a week that couldn't be saved isn't said to be, and is saved once there's room" {
  tab = at_dusk()
  tab.set_storage_full(true)
  tab.click("On to week 2")
  play_day(tab)
  was_said_to_be_saved = tab.is_visible("Your family is saved in this browser.")
  tab.set_storage_full(false)
  tab.click("Watch again")
  tab.click("Pause")
  tab.reload()
  expect (tab.texts(css(".tally dd"))[0], was_said_to_be_saved) == ("Week 2 of 12", false)
}

type Step = play_on | pause | fill_storage | make_room | damage_save

test "whatever befalls the storage, the page says that the family is saved just when it is" (
  steps: [Step; 6],
) {
  set_time_limit(120s)
  tab = open_tab("/")
  junk = `{"family": 7}`
  var has_room = true
  for step in steps {
    match step {
      :play_on => if tab.is_visible("Start the day") {
        play_day(tab)
      } else {
        tab.click(css(".report button"))
      }
      :pause => {
        // This pauses the game at any time of day.
        tab.click("Start a new family")
        tab.press("escape")
      }
      :fill_storage | :make_room => {
        has_room = step == :make_room
        tab.set_storage_full(not has_room)
      }
      :damage_save => store_save(tab, junk)
    }

    is_saved = saved_game(tab) is some(game)
      and tab.is_visible("Week {game.family.week} of 12")
      and game.minutes == minute_of(tab.texts(css(".clock"))[0])
    expect tab.is_visible("Your family is saved in this browser.") == is_saved

    // What can't be read may be a later release's save, so a mere pause needn't replace it.
    if has_room and (step == :play_on or (step == :pause and stored_save(tab) != junk)) {
      expect is_saved
    }
  }
}

test "a save with a gap that outlasts its day gives way to a new family" {
  tab = open_save(old_save.replace(`"end":66}`, `"end":60000}`))
  expect tab.texts(css(".tally dd")) == ["Week 1 of 12", "6", "5", "–"]
}

fn expect_sane(game: Save) {
  family = game.family
  expect 1 <= family.week_of_season() <= 12
  expect Set.of(family.records.map(record => record.week)).size == family.records.size
  for record in family.records {
    expect 1 <= record.week < family.week_of_season()
    var minutes = Set<Int>()
    for gap in record.gaps {
      expect gap.start < gap.end <= 720
      for minute in gap.start..gap.end { minutes.add(minute) }
    }

    expect record.watched_percent() == (720 - minutes.size) * 100 / 720
  }

  for site in family.sites.list() + [game.plan.site] {
    expect Set.of(site.stumps).size == site.stumps.size
  }
}

test "whichever number in a save is damaged, it's refused or its calendar and charts make sense" {
  wrong = each("-1", "0", "2", "7", "100", "721")
  digits = ascii_set("0123456789")
  for at in 1..old_save.size {
    if not old_save[at].is_digit() or old_save[at - 1].is_digit() { continue }
    damaged = "{old_save[..at]}{wrong}{old_save[old_save.bytes.skip(at, digits)..]}"
    if json.try_decode<Save>(damaged) is some(game) { expect_sane(game) }
  }
}

test "a save with two stumps on one patch is refused, even if they were paid for" {
  damaged = old_save.replace(`"stumps":[1]},"work_left":12`, `"stumps":[1,1]},"work_left":11`)
  expect json.try_decode<Save>(damaged) is none
}

// The last release before recordings wrote this, and ended its day as the test below says.
const noon_save: Str = embed "samples/noon.json"

test "a day that was paused at noon before there were recordings ends as it did then" {
  tab = open_save(noon_save)
  expect tab.texts(css(".clock")) == ["12:00"]
  tab.click("Skip to dusk")
  expect tab.count(css(".fetched, rect.played")) == 0
  expect tab.texts(css(".gap-list button")).join(" ")
    == "12:11–12:41 13:26–13:30 14:12–14:18 14:59–15:00 15:52–15:56 17:42–17:59"
  expect tab.texts(css(".pupil .results"))
    == ["Today: 5 too easy", "Today: 6 handled", "Today: 3 handled, 4 stung back"]
  expect tab.texts(css(".raids li")) == [
    "07:51 Kito spots an eagle and barks the alarm.",
    "10:00 Kito spots an eagle and barks the alarm.",
    "12:18 Nobody is watching for a jackal. Tandi is hurt.",
    "17:36 Boru, with no stump, misses an eagle. It's a narrow escape.",
  ]
}

test "a reload at noon, while a recording plays, changes nothing in the timeline or the report" {
  morning = morning_where(:dunes, [], keeps_every_pup, recordings: [bongo_as_7_from_ten])
  tab = at_dusk_of(morning)
  unbroken = tab.screen()
  expect unbroken.contains("Bongo's recording fetched")
    and unbroken.contains("recording 10:00–14:00")
  tab.close()

  again = open_game(Save { ..morning, minutes: 355 })
  again.click("Play")
  wait(1100ms)
  again.click("Pause")
  again.reload()
  expect again.texts(css(".clock")) == ["12:00"] and again.count(css(".loudspeaker")) == 1
  again.click("Skip to dusk")
  expect again.screen() == unbroken
}

test "a save is refused if a recording is out of range, unpaid for or its pup's second" {
  pips = `{"pup_id":6,"weeks":7,"start_hour":4}`
  (recordings, budget, is_sound) = each(
    (Text(pips), 4, true),
    (Text(pips), 3, false),
    ("{pips},{pips}", 5, false),
    (pips.replace(":7", ":0"), 4, false),
    (pips.replace(":7", ":14"), 4, false),
    (pips.replace(":4", ":-1"), 4, false),
    (pips.replace(":4", ":9"), 4, false),
  )

  edited = noon_save.replace(`"budget":3`, "\"budget\":{budget},\"recordings\":[{recordings}]")
  expect (json.try_decode<Save>(edited) is not none) == is_sound
}

test "a recording that was edited onto an adult, an infant or nobody is never heard" {
  id = each(0, 9, 99)
  added = "\"budget\":4,\"recordings\":[\{\"pup_id\":{id},\"weeks\":7,\"start_hour\":4\}]"
  tab = at_dusk_of(Save { ..json.decode<Save>(noon_save.replace(`"budget":3`, added)), minutes: 0 })
  expect tab.is_visible("The pups had 18 lessons.") and tab.count(css(".fetched, rect.played")) == 0
}

// The last release before "Same as last week" wrote these two, at noon on a day when Bongo had a
// 7-week recording from 10:00 and at the next dawn. They must never be written from newer code.
const recorded_noon_save: Str = embed "samples/recorded_noon.json"
const week_2_save: Str = embed "samples/week_2.json"

test "an old save that was paused while a recording played ends its day as it did then" {
  tab = open_save(recorded_noon_save)
  expect tab.texts(css(".clock")) == ["12:00"]
  tab.click("Skip to dusk")
  expect tab.texts(css(".gap-list button")).join(" ")
    == "06:00–06:14 08:38–09:04 09:47–09:50 10:31–10:38"
  expect tab.texts(css(".report li")) == [
    "There were 4 gaps, and the longest was 26 min.",
    "Tandi and Sabi were overworked.",
    "The pups had 18 lessons.",
    "Bongo's recording fetched 4 lessons, for 7 points of skill.",
    "Sabi was hurt.",
    "You earn 3 work, with one for a good watch.",
  ]

  tab.click("On to week 2")
  tab.click("Same as last week")
  expect recordings_set(tab) == ["Bongo, 7 weeks, 10:00–14:00"]
}

test "an old save from the dawn after a recording opens with none, and none to repeat" {
  tab = open_save(week_2_save)
  expect tab.is_visible("Week 2 of 12") and tab.texts(css(".work, .recorded")) == ["5 work left"]
  expect tab.is_disabled("Same as last week")
}

test "a save is refused if one of last week's recordings is out of range or its pup's second" {
  pips = `{"pup_id":6,"weeks":7,"start_hour":4}`
  (recordings, is_sound) = each(
    (Text(pips), true),
    ("{pips},{pips}", false),
    (pips.replace(":7", ":14"), false),
    (pips.replace(":4", ":9"), false),
  )

  edited = week_2_save.replace(`"next_id"`, "\"last_recordings\":[{recordings}],\"next_id\"")
  expect (json.try_decode<Save>(edited) is not none) == is_sound
}

test "a choice at dawn that couldn't be saved is said not to be, until the next one is" {
  tab = open_tab("/")
  tab.set_storage_full(true)
  tab.click("Salt Pan")
  expect foot(tab) == "Your latest play isn't saved. It's tried again as you play on."
  tab.set_storage_full(false)
  tab.click("Red Dunes")
  expect foot(tab) == "Your family is saved in this browser."
}

// The speed and the tab that are chosen.
fn settings(tab: BrowserTab) -> List<Text> {
  tab.texts(css(`.controls [aria-pressed="true"], .notebook [aria-selected="true"]`))
}

test "the speed and the tab last from week to week, but aren't saved" {
  tab = open_tab("/")
  tab.click("4×")
  tab.click("Season")
  play_day(tab)
  tab.click("On to week 2")
  expect tab.is_visible("Week 2 of 12") and settings(tab) == ["4×", "Season"]
  tab.reload()
  expect tab.is_visible("Week 2 of 12") and settings(tab) == ["1×", "Lessons"]
}
