// What the page's tests share: ways to open it, to reach its storage, and to work and read it.
import json
import test_tabs { BrowserTab, css, open_blank_tab, open_tab }
import ./rules/team { usual_team }
import ./rules/workspace { Workspace }

pub const slider = "Wait before clause 2 relaxes"
pub const resort_slider = "Wait before the last resort"
pub const try_again = "Another tab has changed the workspace. Please try that again."

// One agent on a quiet morning is quick to replay.
pub const small = Workspace { morning_kind: :quiet, team: usual_team[..1] }

// Opens the page with this workspace already saved. `window` is a width and a height.
pub fn open_on(workspace: Workspace, window: (Int, Int)? = none) -> BrowserTab {
  open_on_text(json.encode(workspace), window: window)
}

pub fn open_on_text(text: Str, window: (Int, Int)? = none) -> BrowserTab {
  tab = open_blank_tab()
  store_text(tab, text)
  if window is some((width, height)) { tab.resize(width, height) }
  tab.visit("/")
  tab
}

// In this draft A no clause is essential, and they relax at 5:00, 0:30, 1:30 and 2:30.
pub fn open_relaxed(last_resort: Int? = none) -> BrowserTab {
  tab = open_tab("/")
  tab.click("Clause 1 is essential")
  tab.type("Wait before clause 1 relaxes", "300")
  if last_resort is some(wait) {
    tab.click("Last resort")
    tab.type(resort_slider, "{wait}")
  }

  tab
}

// Saves a workspace as another tab would. A frozen tab doesn't hear of it.
pub fn store(tab: BrowserTab, workspace: Workspace, is_heard: Bool = true) {
  store_text(tab, json.encode(workspace), is_heard: is_heard)
}

// With no text, it erases what was saved.
pub fn store_text(tab: BrowserTab, text: Str?, is_heard: Bool = true) {
  tab.store(:local, "workspace", text, is_heard: is_heard)
}

pub fn stored_text(tab: BrowserTab) -> Text? { tab.stored(:local, "workspace") }

pub fn stored(tab: BrowserTab) -> Workspace {
  text = stored_text(tab) else panic("nothing is saved")
  json.try_decode<Workspace>(text) else panic("what's saved can't be read")
}

pub fn delete_chosen(tab: BrowserTab) {
  tab.click("Delete draft")
  tab.click("Delete")
}

pub fn enter(tab: BrowserTab, field: Str, text: Str) {
  tab.type(field, text)
  tab.press("enter")
}

pub fn chosen_name(tab: BrowserTab) -> Text { only_text(tab, "[aria-pressed=true] .draft-name") }

pub fn resort_of(tab: BrowserTab) -> Text { only_text(tab, ".resort-wait") }

pub fn answered(tab: BrowserTab) -> Text { tab.texts(css(".figure"))[0] }

fn only_text(tab: BrowserTab, selector: Str) -> Text {
  [text] = tab.texts(css(selector)) else panic("{selector} doesn't match just one element")
  text
}

// Each kind of control that saves something.
pub type Control =
  | slide
  | essential
  | last_resort
  | remove
  | add
  | duplicate
  | delete
  | choose
  | team
  | target
  | undo
  | redo

// It shows draft A of three, with a step to undo and one to redo.
pub fn open_with_every_control() -> BrowserTab {
  tab = open_on(small)
  tab.click("Team")
  for _ in 0..2 { tab.click("New calls") }
  tab.click("Undo")
  tab
}

pub fn use(tab: BrowserTab, control: Control) {
  match control {
    :slide => tab.press_in(slider, "right")
    :essential => tab.click("Clause 1 is essential")
    :last_resort => tab.click("Last resort")
    :remove => tab.click("Remove clause 2")
    :add => {
      tab.click("Add clause")
      tab.click("Must be on fibre")
    }
    :duplicate => tab.click("Duplicate")
    :delete => delete_chosen(tab)
    :choose => tab.click("Draft B: Hold out for the best")
    :team => tab.click("Hazel speaks French")
    :target => {
      tab.click("Targets")
      tab.click("Remove target 2")
    }
    :undo => tab.click("Undo")
    :redo => tab.click("Redo")
  }
}

// What another tab may have done to the small workspace.
pub type Elsewhere = chose | deleted | removed | upgraded | retargeted

pub fn version_after(elsewhere: Elsewhere) -> Workspace {
  var newer = small
  match elsewhere {
    :chose => newer.choose(2)
    :deleted => newer.delete_draft(0)
    :removed => newer.draft().remove_clause(0)
    :upgraded => newer.team[0].line = :fibre
    :retargeted => newer.remove_target(0)
  }

  newer
}
