import test_tabs { css }
import ./mornings { morning_of, morning_where }
import ./playing { at_dusk_of, is_in_view }
import ./rules/families { founder, idle_plan, played_until }
import ./rules/family { Family }

test "each way that a raid can go has its own story" {
  seen = Raid { minute: 0, predator: :eagle, ending: :alarm, defender: "Kito", victim: none }
  expect story(seen) == "Kito spots an eagle and barks the alarm."
  expect story(Raid { ..seen, predator: :cobra, ending: :driven_off })
    == "Kito drives a cobra from the nursery."
  expect story(Raid { ..seen, ending: :near_miss })
    == "Kito, with no stump, misses an eagle. It's a narrow escape."
  unseen = Raid {
    ..seen,
    predator: :jackal,
    ending: :strike,
    defender: none,
    victim: founder("Marula"),
  }

  expect story(unseen) == "Nobody is watching for a jackal. Marula is hurt."
  expect story(Raid { ..unseen, predator: :cobra, victim: founder("Dot") })
    == "A cobra finds the nursery unminded. Dot is taken."
}

test "the promised predators all come, and each can be seen again" with test_tabs {
  tab = at_dusk_of(morning_where(:riverbed, [], day => {
    Set.of(day.raids.map(raid => raid.predator)).size == 3
      and 0 < day.raids.count(raid => raid.is_foiled()) < day.raids.size
  }))

  (times, stories) = (tab.texts(css(".raids button")), tab.texts(css(".raids span")))
  expect times.size == 5 and tab.count(css(".raider")) == 0
  foiled = stories.count(story => story.contains("alarm") or story.contains("drives"))
  expect tab.count(css(".raid-lane i")) == 5 and tab.count(css(".raid-lane .foiled")) == foiled
  for i, time in times {
    tab.click("Rewind to {time}")
    expect tab.texts(css(".caption")) == [stories[i]]
    predator = Predator.all.first_where(predator => stories[i].contains(predator.name))
    expect tab.count(css(".raider.{predator?.name else "unnamed"}")) == 1
  }
}

test "the caption names the lookout, or says that there's none" with test_tabs {
  // At one of the minutes below it has a lookout and at another it has none, with no predator
  // about.
  tab = at_dusk_of(morning_where(:dunes, [], day => {
    calm = List
      .filled_by(36, i => 20 * i)
      .filter(minute => day.raids.all(raid => (raid.minute - minute).abs() > 20))
    0 < calm.count(minute => day.log[minute].jobs.has(:watch)) < calm.size
  }))

  var captions = Set<Text>()
  for minute in 0..720 by 20 {
    tab.type("Rewind the day", "{minute}")
    if tab.count(css(".raider")) > 0 { continue }
    lookout = tab.texts(css(".actor.job-watch .name")).first()
    expected = if lookout is some(name) { "{name} is on watch" } else { "Nobody is on watch!" }
    expect tab.texts(css(".caption")) == [expected]
    captions.add(expected)
  }

  expect captions.has("Nobody is on watch!") and captions.size > 1
}

test "picking a predator shows its caption, however far down the list is" with test_tabs {
  width = each(1280, 390)
  family = played_until(Family(1), idle_plan, it => it.members.count(one => one.is_grown()) == 9)
  tab = at_dusk_of(morning_of(family, family.plan_for(:riverbed)))
  tab.resize(width, 800)
  (times, stories) = (tab.texts(css(".raids button")), tab.texts(css(".raids span")))
  expect times.size >= 5
  for i, time in times {
    tab.scroll_by(css("html"), 0.0, 300.0)
    expect not is_in_view(tab, ".caption", 800.0)
    tab.click("Rewind to {time}")
    expect tab.count(css(".roster li")) == 9 and tab.texts(css(".caption")) == [stories[i]]
    expect is_in_view(tab, ".caption", 800.0)
  }
}
