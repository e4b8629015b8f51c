import test_tabs { BrowserTab, css, open_tab }
import ./playing { at_dusk, build_stumps, minute_of, play_day }

with test_tabs

// The length of each gap, from the times that are listed under the timeline.
fn gap_lengths(tab: BrowserTab) -> List<Int> {
  tab.texts(css(".gap-list button"))
    .map(gap => minute_of(gap[gap.size - 5..]) - minute_of(gap[..5]))
}

test "the report at dusk agrees with the timeline, and its work is there next morning" {
  tab = at_dusk()
  gaps = gap_lengths(tab)
  percent = (720 - gaps.sum()) * 100 / 720
  expect tab.texts(css(".score strong")) == ["{percent}%"]
  expect tab.is_visible(
    "There were {gaps.size} gaps, and the longest was {words.duration(gaps.max() else 0)}."
  )
  earned = if percent >= 90 { 3 } else { 2 }
  expect tab.has_text(css(".report"), "You earn {earned} work")
  tab.click("On to week 2")
  expect tab.texts(css(".work")) == ["{3 + earned} work left"] and tab.is_visible("Week 2 of 12")
  expect tab.is_focused("Start the day")
  expect tab.count(css(".watch-lane .gap")) == 0 and tab.texts(css(".clock")) == ["06:00"]
}

test "what was built is still there next week, on a poorer ground" {
  tab = open_tab("/")
  tab.click("Dry Riverbed")
  tab.click("Stump on patch 6")
  play_day(tab)
  tab.click("On to week 2")
  expect tab.attribute("Dry Riverbed", "aria-pressed") == "true" and tab.count(css(".stump")) == 1
  has_rained = tab.has_text(css("#about-riverbed"), "Rain")
  expect tab.texts(css("#about-riverbed .food")) == [if has_rained { "Food 82" } else { "Food 62" }]
}

test "a season brings overwork, helpers and litters, and ends with a verdict on all twelve days" {
  set_time_limit(120s)
  tab = open_tab("/")
  var unwatched = 0, lost = 0, overworked_days = 0, news = ""
  for week in 1..=12 {
    news.add(tab.texts(css(".news li")).join(" "))
    tab.click(["Dry Riverbed", "Camelthorn Grove", "Red Dunes"][week % 3])
    build_stumps(tab)

    play_day(tab)
    unwatched += gap_lengths(tab).sum()
    lost += tab.texts(css(".raids li")).count(story => story.ends_with("is taken."))
    overworked = tab.texts(css(".overworked .who"))
    expect tab.is_visible(words.sentence(overworked, "was overworked", "were overworked"))
    if not overworked.is_empty() { overworked_days += 1 }
    expect tab.texts(css(".tally dd"))[3] == "{(720 * week - unwatched) * 100 / (720 * week)}%"
    expect tab.count(css(".verdict")) == if week == 12 { 1 } else { 0 }
    if week < 12 { tab.click("On to week {week + 1}") }
  }

  expect overworked_days > 0 and news.contains("has had a litter") and news.contains("now helpers")
  expect news.contains("The dry weeks have begun")
  percent = (8640 - unwatched) * 100 / 8640
  expect tab.has_text(css(".verdict"), "kept for {percent}% of it, with {lost} pup")
  tab.click("Begin season 2")
  expect tab.is_visible("Season 2") and tab.is_visible("Week 1 of 12")
  expect tab.texts(css(".tally dd"))[3] == "–"
}

test "the report counts the lessons that the pups had" {
  tab = open_tab("/")
  build_stumps(tab)
  play_day(tab)
  counts =
    tab.texts(css(".pupil .results")).join(" ").words().list().filter_map(word => word.to_int())
  expect tab.count(css(".pupil")) == 3 and tab.is_visible("The pups had {counts.sum()} lessons.")
}

test "whoever was overworked is worn out in the next morning's news" {
  tab = open_tab("/")
  tab.click("Dry Riverbed")
  build_stumps(tab)
  play_day(tab)
  overworked = tab.texts(css(".overworked .who"))
  tab.click("On to week 2")
  expect not overworked.is_empty()
  news = words.sentence(overworked, "is worn out, and digs slowly", "are worn out, and dig slowly")
  expect tab.texts(css(".news li")).has(news)
}
