import test_tabs { css, open_tab }

with test_tabs

test "the table has each founder's role, age and temper" {
  tab = open_tab("/")
  tab.click("Family")
  expect tab.count(css(".member")) == 11
  sabi = "tbody tr:nth-child(5)"
  expect ["Sabi", "Aunt", "70", "80%", "Doting", "Unknown"].all(
    text => tab.texts(css("{sabi} td, {sabi} th")).has(text)
  )
  pips = ["watch", "babysit", "teach"].map(
    job => tab.count(css("tbody tr:nth-child(4) .job-{job} .filled"))
  )
  expect pips == [4, 2, 3]
}

test "a pup's temper is shown beside its mother's and father's" {
  tab = open_tab("/")
  tab.click("Family")
  pip = "tbody tr:nth-child(7)"
  expect tab.has_text(css(pip), "Marula and Boru")
  expect tab.texts(css("{pip} small")) == ["2, 4", "2, 1", "3, 2"]
  expect 1 <= tab.count(css("{pip} .job-babysit .filled")) <= 3
}

test "sorting by age puts the infants first" {
  tab = open_tab("/")
  tab.click("Family")
  tab.click("Weeks old")
  expect tab.texts(css(".member"))[..3].join(" ") == "Dot Miko Pip"
}
