import test_tabs { css, open_tab }

with test_tabs

test "the ladder shows who joins at each wait, and who never does" {
  tab = open_tab("/")
  tab.click("Who may answer")
  expect tab.texts(css(".wait")) == ["At once", "0:30", "1:30", "2:30", "Never"]
  expect tab.texts(css(".pool-size")) == [3, 6, 8, 11].map(size => "{size} of 12 may answer")
  expect tab.texts(css("li:nth-child(1) .agent b")) == ["Hazel", "Luc", "Joan"]
  expect tab.texts(css("li:nth-child(3) .agent b")) == ["Wâpan", "Mary"]
  expect tab.texts(css("li:nth-child(3) .agent small")) == ["Specialist", "Basic"]
  expect tab.texts(css("li:nth-child(3) .relaxing")) == ["3 must not be kept for Cree callers"]
  expect tab.texts(css(".left-out .agent b")) == ["Gilles"]

  // Half of the team is half of the circle's area.
  expect tab.count(css("li:nth-child(2) .circle [style*='width: 70.7']")) == 1
}

test "the ladder follows the caller and the clauses" {
  tab = open_tab("/")
  tab.click("Who may answer")
  tab.type("The caller's language", "Cree")
  tab.type("The caller's topic", "roadside")
  expect tab.texts(css(".pool-size")) == [0, 1, 1, 2].map(size => "{size} of 12 may answer")
  tab.click("Clause 4 is essential")
  expect tab.texts(css("li:not(.left-out) .agent b")) == ["Wâpan"]
}
