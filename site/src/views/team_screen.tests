import test_tabs { css, open_tab }
import ../expected { first_clauses, first_shift }
import ../helpers { answered }
import ../rules/mornings { MorningKind }

with test_tabs

test "changes to the team are replayed, until it's reset" {
  tab = open_tab("/")
  tab.click("Team")
  tab.click("Dale speaks French")
  tab.type("Dale's claims training", "Specialist")
  tab.type("Tom's line", "Fibre")

  var changed = copy usual_team
  changed[5].languages = [:english, :french]
  changed[5].skills.claims = :specialist
  changed[2].line = :fibre
  expect tab.texts(css(".figure"))
    == expected.headline(MorningKind.ordinary.shift(1, changed), first_clauses())
  tab.click("Reset the team")
  expect tab.texts(css(".figure")) == expected.headline(first_shift(), first_clauses())
  expect tab.is_disabled("Gilles speaks French") and not tab.is_disabled("Luc speaks French")
}

test "each change to the team is one step to undo, and so is resetting it" {
  tab = open_tab("/")
  tab.click("Team")
  tab.click("Dale speaks French")
  expect answered(tab) == "376"
  tab.type("Dale's claims training", "Specialist")
  expect answered(tab) == "378"
  tab.click("Reset the team")
  expect answered(tab) == "373"
  for wanted in ["378", "376", "373"] {
    tab.click("Undo")
    expect answered(tab) == wanted
  }

  expect tab.is_disabled("Undo")
}

test "with no Cree speaker, no Cree caller is ever put through" {
  tab = open_tab("/")
  tab.click("Team")
  tab.click("Wâpan speaks Cree")
  tab.click("Mary speaks Cree")
  expect tab.has_text(css(".alert"), "Cree billing calls; Cree claims calls; Cree roadside calls.")
  tab.click("Who waits")
  expect tab.texts(css("#groups td"))[16..19] == ["Cree", "40", "0"]
}
