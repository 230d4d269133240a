// Edits that the storage has refused are tested in unsaved.tests.
import json
import test_tabs { css, open_tab }
import ../helpers {
  Control, Elsewhere, chosen_name, open_on_text, open_with_every_control, slider, store, store_text,
  stored_text, try_again, use, version_after,
}
import ../rules/drafts

with test_tabs

test "the drafts and the morning outlast a reload" {
  tab = open_tab("/")
  tab.click("Duplicate")
  tab.type(slider, "200")
  tab.type("Morning", "Quiet Sunday")
  tab.click("New calls")
  figures = tab.texts(css(".figure"))
  tab.reload()
  expect tab.value(slider) == "200" and tab.count(css(".draft")) == 4
  expect tab.texts(css(".figure")) == figures
}

test "a tab that missed another's choice of draft doesn't relax that draft's essential clause" {
  tab = open_tab("/")
  store_text(tab, `{"chosen":1}`, is_heard: false)
  tab.type(slider, "45")
  expect chosen_name(tab) == "Hold out for the best"
  expect tab.texts(css(".when")) == ["Never relaxes", "Never relaxes", "Relaxes at 2:00"]
}

test "no control saves over a version that its tab hasn't shown" {
  set_time_limit(120s)
  tab = open_with_every_control()
  newer = version_after(Elsewhere.all[each(0..Elsewhere.all.size)])
  store(tab, newer, is_heard: false)

  // Delete has a dialog, and those are tried below.
  controls = Control.all.filter(control => control != :delete)
  use(tab, controls[each(0..controls.size)])
  expect stored_text(tab) == json.encode(newer)
  expect chosen_name(tab) == newer.draft().name
  expect tab.is_visible(try_again)
}

test "a saved workspace that makes no sense is set aside for the examples, with a warning" {
  tab = open_tab("/")
  text = each("[", `{"drafts":[]}`, `{"chosen":7}`, `{"team":[]}`, `{"morning":"flood"}`)
  store_text(tab, text)
  if each(true, false) { tab.reload() }
  expect tab.count(css(".draft")) == 3 and tab.count(css(".home")) == 12
  expect tab.count(css(".rules .alert")) == 1 and stored_text(tab) == text
  tab.click("Duplicate")
  expect tab.count(css(".rules .alert")) == 0 and tab.stored(:local, "workspace.unread") == text
}

test "a saved clause may have a wait between the slider's steps, but a last resort may not" {
  var draft = copy drafts.examples[0]
  draft.clauses[1].hold = 47
  text = json.encode(Workspace { drafts: [draft] })
  tab = open_on_text(text)
  expect tab.texts(css(".when"))[1] == "Relaxes at 0:47" and tab.count(css(".draft")) == 1
  expect tab.texts(css(".figure"))[..2] == ["371", "16"]

  store_text(tab, text.replace(`"clauses":`, `"last_resort":47,"clauses":`))
  tab.reload()
  expect tab.texts(css(".when"))[1] == "Relaxes at 0:30" and tab.count(css(".draft")) == 3
  expect tab.screen().contains("Your saved drafts couldn't be read")
}

test "the page says so if it can't read the saved drafts" {
  tab = open_on_text(`{"drafts":[{"name":"Hiver","clauses":[{"need":"senior"}]}]}`)
  expect tab.screen().contains("Your saved drafts couldn't be read")
}
