import test_tabs { BrowserTab, css, open_tab }
import ../helpers { open_relaxed, resort_slider }

with test_tabs

test "the ladder shows who joins at each wait, and who never does" {
  tab = open_tab("/")
  tab.click("Who may answer")
  expect tab.texts(css(".wait")) == ["At once", "0:30", "1:30", "2:30", "Never"]
  expect tab.texts(css(".pool-size")) == [3, 6, 8, 11].map(size => "{size} of 12 may answer")
  expect tab.texts(css("li:nth-child(1) .agent b")) == ["Hazel", "Luc", "Joan"]
  expect tab.texts(css("li:nth-child(3) .agent b")) == ["Wâpan", "Mary"]
  expect tab.texts(css("li:nth-child(3) .agent small")) == ["Specialist", "Basic"]
  expect tab.texts(css("li:nth-child(3) .relaxing")) == ["3 must not be kept for Cree callers"]
  expect tab.texts(css(".left-out .agent b")) == ["Gilles"]

  // Half of the team is half of the circle's area.
  expect tab.count(css("li:nth-child(2) .circle [style*='width: 70.7']")) == 1
}

test "the ladder follows the caller and the clauses" {
  tab = open_tab("/")
  tab.click("Who may answer")
  tab.type("The caller's language", "Cree")
  tab.type("The caller's topic", "roadside")
  expect tab.texts(css(".pool-size")) == [0, 1, 1, 2].map(size => "{size} of 12 may answer")
  tab.click("Clause 4 is essential")
  expect tab.texts(css("li:not(.left-out) .agent b")) == ["Wâpan"]
}

test "the steps for longer waits fold into one, which is marked as the last resort" {
  tab = open_relaxed(last_resort: 60)
  tab.click("Who may answer")
  expect tab.texts(css(".wait, .change .badge")) == ["At once", "0:30", "1:00", "Last resort"]
  expect tab.texts(css(".pool-size")) == [3, 6, 12].map(size => "{size} of 12 may answer")
  expect tab.texts(css("li:nth-child(3) .relaxing .token")) == ["1", "3", "4"]
  expect tab.texts(css("li:nth-child(3) .agent b"))
    == ["Tom", "Odile", "Wâpan", "Dale", "Mary", "Gilles"]

  tab.type(resort_slider, "300")
  expect tab.texts(css(".wait, .change .badge")) == ["At once", "0:30", "1:30", "2:30", "5:00"]
  ladder = tab.texts(css("ol li"))
  tab.click("Last resort")
  expect tab.texts(css("ol li")) == ladder
}

test "nothing is marked for a caller whose own clauses aren't cut short, and Never stays" {
  tab = open_tab("/")
  tab.click("Who may answer")
  tab.click("Last resort")
  shown = css(".wait, .change .badge")
  expect tab.texts(shown) == ["At once", "0:30", "1:30", "2:00", "Last resort", "Never"]
  expect tab.texts(css(".left-out .agent b")) == ["Gilles"]
  tab.type("Callers of clause 4", "French calls")
  expect tab.texts(shown) == ["At once", "0:30", "1:30", "Never"]
  tab.type(resort_slider, "0")
  expect tab.texts(shown) == ["At once", "Last resort", "Never"]
}

test "a last resort of 0:00 leaves one step, and changes neither Never nor the warning" {
  tab = open_tab("/")
  tab.click("Draft B: Hold out for the best")
  tab.click("Who may answer")
  lasting = css(".alert, .left-out .agent")
  without = tab.texts(lasting)
  tab.click("Last resort")
  tab.type(resort_slider, "0")
  expect tab.texts(css(".figure"))[..3] == ["324", "61", "2"]
  expect tab.texts(css(".wait, .pool-size, .change .badge"))
    == ["At once", "4 of 12 may answer", "Last resort", "Never"]
  expect tab.texts(css(".left-out .agent b"))
    == ["Gurpreet", "Tom", "Odile", "Dale", "Mary", "Gilles", "Renée", "Cyril"]
  expect tab.texts(css(".alert"))
    == ["The essential clauses leave nobody to take Cree roadside calls."]
  expect tab.texts(lasting) == without
}

test "a clause about rest makes a step that nobody joins, and a note says why" {
  note = "This takes every agent to have had their minute's rest."
  tab = open_tab("/")
  tab.click("Who may answer")
  expect not tab.is_visible(note)
  tab.click("Add clause")
  tab.click("Must have had a minute's rest")
  expect tab.texts(css("li:nth-child(3) :is(.wait, .pool-size, .relaxing .token, s, .agents)"))
    == ["1:00", "6 of 12 may answer", "5", "must have had a minute's rest", "Nobody joins."]
  expect tab.texts(css("ol + .hint")) == [note]
}

fn bars_of(tab: BrowserTab, name: Str) -> List<Text> {
  place = tab.texts(css(".left-out .agent b")).find(name) else panic("{name} isn't under Never")
  tab.texts(css(".left-out .agent:nth-child({place + 1}) .kept-out"))
}

test "each agent under Never has the essential clauses that keep them out, and no others" {
  tab = open_tab("/")
  tab.click("Who may answer")
  expect tab.texts(css(".kept-out")) == ["1 Doesn't speak the language"]
  expect bars_of(tab, "Gilles") == ["1 Doesn't speak the language"]
  tab.click("Draft B: Hold out for the best")
  expect bars_of(tab, "Gilles") == ["1 Doesn't speak the language", "2 Isn't a specialist"]
  expect bars_of(tab, "Dale") == ["2 Isn't a specialist"]

  // Tom also fails clause 3, but that relaxes.
  expect bars_of(tab, "Tom") == ["2 Isn't a specialist"]
  tab.type("Topic of clause 2", "billing")
  expect tab.texts(css(".kept-out")) == ["1 Doesn't speak the language"]
}
