import json
import test_tabs { BrowserTab, css, wait }
import ../helpers { enter, open_on, open_on_text, small, store, stored, stored_text }
import ../rules/drafts
import ../rules/targets { usual_targets }
import ../rules/workspace { Workspace }

with test_tabs

fn open_targets() -> BrowserTab {
  tab = open_on(small)
  tab.click("Targets")
  tab
}

test "each target reads as a sentence" {
  rows = open_targets().screen().lines().filter(line => line.contains("[Remove target"))
  expect rows.map(row => row.cut_text(" [Remove target").0) == [
    `1 At least <Percentage of target 1: "70"> % of <Callers of target 1: ""> about <Topic of target 1: ""> are answered within <Wait of target 1: "120">`,
    `2 At most <Percentage of target 2: "10"> % of <Callers of target 2: "french"> about <Topic of target 2: ""> hang up`,
    `3 At most <Percentage of target 3: "10"> % of <Callers of target 3: "cree"> about <Topic of target 3: ""> hang up`,
    `4 No agent is overworked on more than <Mornings of target 4: "10"> of the 20 mornings`,
  ]
}

test "a target that's built on the page is the one that's saved, with a step to undo for each edit" {
  tab = open_targets()
  tab.click("Add target")
  tab.click("Calls answered in time")
  expect tab.is_focused("Percentage of target 5")
  enter(tab, "Percentage of target 5", "80")
  tab.type("Callers of target 5", "Cree calls")
  tab.type("Topic of target 5", "claims")
  tab.type("Wait of target 5", "1:00")
  enter(tab, "Mornings of target 4", "16")
  added = CallTarget { counted: :in_time(60), percent: 80, language: :cree, topic: :claims }
  expect stored(tab).targets == usual_targets[..3] + [Target.overwork(16), :calls(added)]

  for _ in 0..6 { tab.click("Undo") }
  expect stored(tab).targets == usual_targets and tab.is_disabled("Undo")
  for _ in 0..2 { tab.click("Redo") }
  expect tab.value("Percentage of target 5") == "80"
}

test "a number that's out of range, or isn't whole, can't be set" {
  tab = open_targets()
  for text in ["101", "7.5", "-1", ""] { enter(tab, "Percentage of target 1", text) }
  for text in ["21", "7.5", "-1", ""] { enter(tab, "Mornings of target 4", text) }
  tab.focus("Wait of target 1")
  expect stored(tab).targets == usual_targets and tab.is_disabled("Undo")
  expect tab.value("Percentage of target 1") == "70" and tab.value("Mornings of target 4") == "10"
}

test "the keys undo and redo an entry from inside its field, and leave typing to the browser" {
  tab = open_targets()
  tab.click("Remove target 4")
  enter(tab, "Percentage of target 1", "74")
  tab.press("control+z")
  expect stored(tab).targets == usual_targets[..3] and tab.value("Percentage of target 1") == "70"
  tab.press("control+shift+z")
  expect stored(tab).targets != usual_targets[..3] and tab.value("Percentage of target 1") == "74"

  entered = stored(tab).targets
  tab.type("Percentage of target 1", "8")
  tab.press("control+z")
  expect stored(tab).targets == entered and tab.value("Percentage of target 1") == "74"
}

test "the ends of each range can be set" {
  tab = open_targets()
  for (percent, wait, seconds, most) in [(0, "0:00", 0, 0), (100, "10:00", 600, 20)] {
    enter(tab, "Percentage of target 1", "{percent}")
    tab.type("Wait of target 1", wait)
    enter(tab, "Mornings of target 4", "{most}")
    expect stored(tab).targets[0] == :calls(CallTarget { counted: :in_time(seconds), percent })
    expect stored(tab).targets[3] == :overwork(most)
  }

  expect tab.count(css("[aria-label='Wait of target 1'] option")) == 121
}

test "a double click on Remove takes just that target, and one Undo brings it back" {
  tab = open_targets()
  tab.double_click("Remove target 2")
  expect stored(tab).targets == usual_targets[..1] + usual_targets[2..]
    and tab.count(css(".target")) == 3
  tab.click("Undo")
  expect stored(tab).targets == usual_targets and tab.is_disabled("Undo")
}

// The table is long enough to scroll, so at its end the rows above move down under the pointer.
test "a double click on any Remove saves just what one click would, whatever moves into its place" {
  set_time_limit(120s)
  eight = List.filled_by(8, most => Target.overwork(most))
  var workspace = Workspace { ..small, drafts: drafts.examples[2..], targets: eight }
  tab = open_on(workspace, window: (1280, 720))
  tab.click("Targets")
  wait(1s)
  expect tab.bounding_box("Remove target 8").y > 720 and tab.count(css(".worst")) == 8

  place = each(0, 3, 6, 7)
  tab.double_click("Remove target {place + 1}")
  workspace.targets.remove(place)
  expect stored_text(tab) == json.encode(workspace)
}

test "targets that are all removed stay gone, and the screen invites another" {
  tab = open_targets()
  for _ in 0..4 { tab.click("Remove target 1") }
  tab.reload()
  tab.click("Targets")
  expect tab.count(css(".target")) == 0
  expect tab.is_visible("You have no targets. Add one to see which drafts meet it.")
  tab.click("Add target")
  tab.click("Calls that hang up")
  expect stored(tab).targets == [Target.calls(CallTarget { counted: :hang_ups, percent: 10 })]
}

test "there's no ninth target" {
  tab = open_targets()
  for _ in 0..4 {
    tab.click("Add target")
    tab.click("Mornings of overwork")
  }

  expect tab.count(css(".target")) == 8 and tab.is_disabled("Add target")
}

test "a half-typed number doesn't go to the target that another tab has moved into its row" {
  tab = open_targets()
  tab.type("Percentage of target 2", "55")
  var newer = small
  newer.remove_target(1)
  store(tab, newer, is_heard: each(true, false))
  tab.press("enter")
  expect stored(tab).targets == newer.targets and tab.value("Percentage of target 2") == "10"
}

test "a workspace from before there were targets opens with its own work, and the usual four" {
  tab = open_on_text(
    `{"drafts":[{"name":"Hiver","clauses":[{"need":"fibre","is_essential":false,"hold":45}]}],"chosen":0,"morning":"quiet","seed":7,"team":[{"name":"Hazel","home":"dawson_city","languages":["english"],"skills":{"billing":"basic","claims":"specialist","roadside":"basic"},"line":"satellite"}]}`
  )
  tab.click("Targets")
  expect tab.texts(css(".draft-name, .when")) == ["Hiver", "Relaxes at 0:45"]
  expect tab.value("Morning") == "quiet" and tab.is_visible("Morning 7")
  expect tab.is_visible("of 1, at 85% or more") and tab.count(css(".target")) == 4
}
