import test_tabs { BrowserTab, css, open_tab }
import ./mornings {
  bongo_as_7_from_ten, keeps_every_pup, morning_when_bongo_is_taken, morning_where, whole_day,
}
import ./playing {
  at_dusk_of, build_stumps, give_recording, minute_of, open_game, play_day, work_earned,
}
import ./rules/families {
  family_where, has_lost_no_pup_this_season, idle_until_week, pip_id, three_stumps,
}
import ./rules/family { Family }
import ./rules/timeline
import ./saving

with test_tabs

// The length of each gap, from the times that are listed under the timeline.
fn gap_lengths(tab: BrowserTab) -> List<Int> {
  tab.texts(css(".gap-list button"))
    .map(gap => minute_of(gap[gap.size - 5..]) - minute_of(gap[..5]))
}

fn pupils_aged(tab: BrowserTab, weeks: Int) -> List<Text> {
  var names = List<Text>()
  ages = tab.texts(css(".pupil .ages"))
  for i, name in tab.texts(css(".pupil strong")) {
    if ages[i].starts_with("{weeks} weeks old") { names.push(name) }
  }

  names
}

test "the report at dusk agrees with the timeline, and its work is there next morning" {
  tab = at_dusk_of(morning_where(:dunes, [], day => timeline.gaps(day.log).size > 1))
  gaps = gap_lengths(tab)
  percent = (720 - gaps.sum()) * 100 / 720
  expect tab.texts(css(".score strong")) == ["{percent}%"]
  expect tab.is_visible(
    "There were {gaps.size} gaps, and the longest was {words.duration(gaps.max() else 0)}."
  )
  earned = if percent >= 90 { 3 } else { 2 }
  expect tab.has_text(css(".report"), "You earn {earned} work")
  tab.click("On to week 2")
  expect tab.texts(css(".work")) == ["{3 + earned} work left"] and tab.is_visible("Week 2 of 12")
  expect tab.is_focused(css("#week"))
  expect tab.count(css(".watch-lane .gap")) == 0 and tab.texts(css(".clock")) == ["06:00"]
}

test "the report has words of its own for a day with no gap, and for a day with one" {
  (lengths, score, summary) = each(
    (List<Int>(), "100% of the day was watched", "There was never a gap."),
    ([4], "99% of the day was watched", "There was one gap, of 4 min."),
  )

  tab = at_dusk_of(morning_where(:dunes, [4], chamber: 2, day => {
    timeline.gaps(day.log).map(gap => gap.length()) == lengths
  }))

  expect tab.texts(css(".score, .report li:first-child")) == [score, summary]
}

test "what was built is still there next week, on a poorer ground" {
  tab = open_tab("/")
  tab.click("Dry Riverbed")
  tab.click("Stump on patch 6")
  play_day(tab)
  tab.click("On to week 2")
  expect tab.attribute("Dry Riverbed", "aria-pressed") == "true" and tab.count(css(".stump")) == 1
  has_rained = tab.has_text(css("#about-riverbed"), "Rain")
  expect tab.texts(css("#about-riverbed .food")) == [if has_rained { "Food 82" } else { "Food 62" }]
}

test "a season brings overwork, helpers and litters, and ends with a verdict on all twelve days" {
  set_time_limit(120s)
  tab = open_game(morning_where(:grove, three_stumps, day => timeline.is_overworked(day.log, 2)))
  var unwatched = 0, lost = 0, overworked_days = 0, news = ""
  var growing_up = List<Text>(), helpers = 0
  for week in 1..=12 {
    news.add(tab.texts(css(".news li")).join(" "))
    welcome = words.sentence(growing_up, "is now a helper", "are now helpers")
    expect tab.texts(css(".news li")).has(welcome) == not growing_up.is_empty()
    helpers += growing_up.size
    tab.click(["Dry Riverbed", "Camelthorn Grove", "Red Dunes"][week % 3])
    build_stumps(tab)

    play_day(tab)
    growing_up = pupils_aged(tab, 11)
    unwatched += gap_lengths(tab).sum()
    lost += tab.texts(css(".raids li")).count(story => story.ends_with("is taken."))
    overworked = tab.texts(css(".overworked .who"))
    expect tab.is_visible(words.sentence(overworked, "was overworked", "were overworked"))
    if not overworked.is_empty() { overworked_days += 1 }
    expect tab.texts(css(".tally dd"))[3] == "{(720 * week - unwatched) * 100 / (720 * week)}%"
    expect tab.count(css(".verdict")) == if week == 12 { 1 } else { 0 }
    if week < 12 { tab.click("On to week {week + 1}") }
  }

  expect overworked_days > 0 and news.contains("has had a litter") and helpers > 0
  expect news.contains("The dry weeks have begun")
  percent = (8640 - unwatched) * 100 / 8640
  expect tab.has_text(css(".verdict"), "kept for {percent}% of it, with {lost} pup")
  tab.click("Begin season 2")
  expect tab.is_visible("Season 2") and tab.is_visible("Week 1 of 12")
  expect tab.texts(css(".tally dd"))[3] == "–"
}

// Pip's role and age, from the Family tab.
fn pips_role(tab: BrowserTab) -> List<Text> {
  tab.click("Family")
  row = tab.texts(css(".member")).find("Pip") else panic("Pip is in the family")
  tab.texts(css("tbody tr:nth-child({row + 1}) :is(th, td)"))[1..3]
}

test "over twenty weeks, infants come out, the rains return and Pip grows into an uncle" {
  set_time_limit(120s)
  tab = open_game(saving.at_dawn(family_where(start => {
    has_lost_no_pup_this_season(idle_until_week(start, 3))
      and idle_until_week(start, 20).members.any(member => member.id == pip_id)
  })))

  for week in 2..=20 {
    play_day(tab)
    tab.click(css(".report button"))
    news = tab.texts(css(".news li"))
    match week {
      3 => expect news.has("Dot and Miko have left the nursery.")
      6 => expect pips_role(tab) == ["Young helper", "12"]
      12 | 13 => {
        expect news.has("The rains are back, and the grounds will recover.") == (week == 13)
        tab.click("Season")
        expect tab.count(css(".season li")) == if week == 12 { 11 } else { 0 }
      }
      19 => expect pips_role(tab) == ["Young helper", "25"]
      20 => expect pips_role(tab) == ["Uncle", "26"]
      else => {}
    }
  }
}

test "the report counts the lessons that the pups had" {
  tab = at_dusk_of(
    morning_where(:dunes, three_stumps, day => keeps_every_pup(day) and day.lessons.size > 1)
  )
  counts =
    tab.texts(css(".pupil .results")).join(" ").words().list().filter_map(word => word.to_int())
  expect tab.count(css(".pupil")) == 3 and tab.is_visible("The pups had {counts.sum()} lessons.")
}

test "whoever was overworked is worn out in the next morning's news" {
  // An adult who's hurt as well is said to be limping instead.
  tab = at_dusk_of(morning_where(:riverbed, three_stumps, day => {
    timeline.is_overworked(day.log, 2) and day.raids.all(raid => raid.victim is none)
  }))

  overworked = tab.texts(css(".overworked .who"))
  tab.click("On to week 2")
  expect not overworked.is_empty()
  news = words.sentence(overworked, "is worn out, and digs slowly", "are worn out, and dig slowly")
  expect tab.texts(css(".news li")).has(news)
}

test "an adult who's caught is limping next morning, and a pup who's caught is gone" {
  game = morning_where(:riverbed, [], day => {
    ages = day.raids.filter_map(raid => raid.victim?.age_weeks)
    ages.size == 2 and ages[0] >= 12 and ages[1] == 7
  })

  victims = whole_day(game).raids.filter_map(raid => raid.victim?.name)
  (adult, pup) = (victims[0], victims[1])
  tab = at_dusk_of(game)
  expect tab.is_visible("{adult} was hurt.") and tab.is_visible("{pup} was lost.")
  tab.click("On to week 2")
  expect tab.texts(css(".news li")).has("{adult} is limping, and digs slowly.")
  expect tab.texts(css(".tally dd"))[1..3] == ["6", "4"]
  expect tab.texts(css(".actor .name")).has(adult) and not tab.texts(css(".actor .name")).has(pup)
}

test "a season's title needs both its watch and its pups" {
  expect title(90, 0) == "The envy of the Kalahari"
  expect [title(89, 0), title(100, 1), title(80, 2)].all(it => it == "A family to be proud of")
  expect [title(79, 0), title(100, 3), title(60, 9)].all(it => it == "They muddled through")
  expect title(59, 0) == "Somebody had to watch"
}

// The skill that the Lessons tab gives Bongo at a minute.
fn bongos_skill(tab: BrowserTab, minute: Int) -> Int {
  tab.type("Rewind the day", "{minute}")
  tab.texts(css(".pupil .skill"))[2][6..8].to_int() else panic("a skill has two digits")
}

test "the report gives a recording the lessons that began while it played, and their skill" {
  // One errand runs over the recording's start and another over its end. Only the second counts,
  // and those that count are the ones with stingless prey.
  morning = morning_where(:dunes, [], recordings: [bongo_as_7_from_ten], day => {
    bongos = day.lessons.filter(lesson => lesson.pup.name == "Bongo")
    keeps_every_pup(day)
      and [240, 480].all(
        edge => bongos.any(it => it.called_at < edge <= it.minute and it.outcome == :learned)
      )
      and bongos.any(lesson => lesson.outcome == :escaped)
  })

  fetched =
    whole_day(morning).lessons.filter(it => it.pup.name == "Bongo" and it.prey == :stingless)
  tab = at_dusk_of(morning)
  reported = tab.texts(css(".fetched"))
  gained =
    bongos_skill(tab, fetched[fetched.size - 1].minute) - bongos_skill(tab, fetched[0].minute - 1)
  expect reported
    == ["Bongo's recording fetched {fetched.size} lessons, for {gained} points of skill."]
}

test "each recording has its own line, even if it taught nothing" {
  tab = open_game(saving.at_dawn(Family(1)))
  give_recording(tab, "Bongo", 2, 12)
  give_recording(tab, "Pip", 2, 12)
  play_day(tab)
  lines = tab.texts(css(".fetched"))
  expect lines.map(line => line.cut('\'').0) == ["Pip", "Bongo"]
  expect lines.all(line => line.ends_with("for 0 points of skill."))
}

test "a recording whose pup was taken is still reported, and its work doesn't come back" {
  tab = at_dusk_of(morning_when_bongo_is_taken())
  expect tab.texts(css(".fetched"))
    == ["Bongo's recording fetched 1 lesson, for 2 points of skill."]
  earned = work_earned(tab)
  tab.click("On to week 2")
  expect tab.texts(css(".work")) == ["{2 + earned} work left"]
}
