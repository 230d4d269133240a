import test_tabs { css, open_tab }
import ../helpers { answered }
import ../rules/people { Language, Topic }

test "a draft that strands callers, or lets language relax, gets a warning" with test_tabs {
  tab = open_tab("/")
  expect tab.count(css(".alert")) == 0
  tab.click("Draft B: Hold out for the best")
  expect tab.texts(css(".alert"))
    == ["The essential clauses leave nobody to take Cree roadside calls."]
  tab.type("Callers of clause 1", "English calls")
  expect tab.texts(css(".alert")) == [
    "A caller in French or Cree may get an agent who doesn't speak it. Make language essential for all calls about anything to prevent that.",
  ]
}

test "a warning names the regions, if only some of the callers are stranded" with test_tabs {
  tab = open_tab("/")
  tab.click("Draft B: Hold out for the best")
  tab.type("Requirement of clause 3", "live in the caller's region")
  tab.type("Callers of clause 3", "French calls")
  tab.type("Topic of clause 3", "claims")
  tab.click("Clause 3 is essential")
  expect tab.texts(css(".alert")) == [
    "The essential clauses leave nobody to take French claims calls (Prairies, Atlantic); Cree roadside calls.",
  ]
}

test "language that is essential for one topic gets a warning that asks for all" with test_tabs {
  tab = open_tab("/")
  tab.type("Topic of clause 1", "claims")
  expect answered(tab) == "378"
  expect tab.texts(css(".alert")) == [
    "A caller in English or French or Cree may get an agent who doesn't speak it. Make language essential for all calls about anything to prevent that.",
  ]
  tab.type("Topic of clause 1", "anything")
  expect tab.count(css(".alert")) == 0 and answered(tab) == "373"
}

test "the language warning asks for just the wording of a clause that ends it" with test_tabs {
  set_time_limit(120s)
  tab = open_tab("/")
  tab.click("Draft C: Anyone who's free")
  var asked = Set<Text>(), ending = List<Text>()
  for callers in Language.all.map(it => "{it.label} calls") + ["all calls"] {
    tab.type("Callers of clause 1", callers)
    for topic in Topic.all.map(it => "{it.name}") + ["anything"] {
      tab.type("Topic of clause 1", topic)
      match tab.texts(css(".alert.warning")).first() {
        some(warning) => asked.add(warning.cut_text("speak it. ").1 else "")
        none => ending.push("Make language essential for {callers} about {topic} to prevent that.")
      }
    }
  }

  expect ending.size == 1 and asked.keys() == ending
}
