import random
import test_tabs { BrowserTab, css, open_tab }
import ../helpers { answered, delete_chosen, open_on, resort_of, resort_slider, slider, small }

with test_tabs

const third = "Wait before clause 3 relaxes"

fn drag_slider(tab: BrowserTab, path: [F64]) {
  tab.point_at(slider, path[0], 8)
  tab.pointer_down()
  for x in path[1..] { tab.point_at(slider, x, 8) }
  tab.pointer_up()
}

test "each drag of a slider is one step to undo" {
  tab = open_tab("/")
  tab.type(slider, "45")
  drag_slider(tab, [20.0, 40.0, 60.0, 80.0])
  expect tab.value(slider) != "45"
  tab.click("Undo")
  expect tab.value(slider) == "45"
  tab.click("Undo")
  expect tab.value(slider) == "30"
}

test "a drag that ends where it began isn't a step, and leaves what there was to redo" {
  tab = open_tab("/")
  drag_slider(tab, [60.0])
  tab.reload()
  tab.click("Duplicate")
  tab.click("Undo")
  drag_slider(tab, [60.0, 90.0, 60.0])
  expect tab.is_disabled("Undo") and tab.is_enabled("Redo")
}

test "undo goes back through just the waits that a slider's drags changed it from" {
  set_time_limit(120s)
  tab = open_tab("/")
  var waits: List<Text> = [tab.value(slider)]
  for end in [30.0, each(30.0, 60.0), each(30.0, 60.0)] {
    drag_slider(tab, [90.0, end])
    if waits.last() != tab.value(slider) { waits.push(tab.value(slider)) }
  }

  for wait in waits.reversed()[1..] {
    tab.click("Undo")
    expect tab.value(slider) == wait
  }

  expect tab.is_disabled("Undo")
}

// Presses a key on the slider, and keeps it down.
fn hold(tab: BrowserTab, target: Str, key: Str, notches: Int) {
  tab.focus(target)
  tab.key_down(key)
  for _ in 1..notches { tab.key_repeat(key) }
}

fn hold_and_let_go(tab: BrowserTab, target: Str, key: Str, notches: Int) {
  hold(tab, target, key, notches)
  tab.key_up(key)
}

test "a held key is one step to undo, and separate presses are separate steps" {
  set_time_limit(120s)
  tab = open_tab("/")
  hold(tab, slider, "right", 6)
  expect tab.value(slider) == "60" and answered(tab) == "370"
  for _ in 0..6 { tab.key_repeat("right") }
  tab.key_up("right")
  expect tab.value(slider) == "90" and answered(tab) == "372"
  tab.click("Undo")
  expect tab.value(slider) == "30" and answered(tab) == "373" and tab.is_disabled("Undo")
  tab.click("Redo")
  expect tab.value(slider) == "90"
  for _ in 0..3 { tab.press_in(slider, "left") }
  expect tab.value(slider) == "75"
  tab.click("Undo")
  expect tab.value(slider) == "80"
}

test "so it is on the last resort, and leaving a slider ends the step" {
  set_time_limit(120s)
  tab = open_tab("/")
  tab.click("Last resort")
  hold_and_let_go(tab, resort_slider, "left", 12)
  expect resort_of(tab) == "At 1:00" and answered(tab) == "374"
  for shown in ["At 2:00", "Off"] {
    tab.click("Undo")
    expect resort_of(tab) == shown
  }

  hold(tab, slider, "right", 3)
  width = tab.bounding_box(third).width
  tab.point_at(third, width * 0.33, 8)
  tab.pointer_down()
  tab.point_at(third, width * 0.415, 8)
  tab.pointer_up()
  expect tab.value(third) == "120"
  tab.click("Undo")
  expect tab.value(third) == "90" and tab.value(slider) == "45"
}

test "a deleted draft comes back after a slider has been run from end to end 18 times" {
  set_time_limit(5m)
  tab = open_on(small)
  tab.click("Who may answer")
  tab.click("Draft B: Hold out for the best")
  delete_chosen(tab)
  tab.click("Draft A: Widen in steps")
  for _ in 0..9 {
    for (pressed, reached) in [("right", "300"), ("left", "0")] {
      hold_and_let_go(tab, slider, pressed, 60)
      expect tab.value(slider) == reached
    }
  }

  tab.press("left")
  for _ in 0..18 { tab.click("Undo") }
  expect tab.value(slider) == "30" and tab.count(css(".draft")) == 2
  tab.click("Undo")
  expect tab.is_visible("Draft B: Hold out for the best")
}

test "Undo can be used while the key is still down, and the rest of the press is a new step" {
  tab = open_on(small)
  hold(tab, slider, "right", 3)
  expect tab.is_enabled("Undo")
  tab.press("control+z")
  expect tab.value(slider) == "30"
  for _ in 0..2 { tab.key_repeat("right") }
  tab.key_up("right")
  expect tab.value(slider) == "40"
  tab.click("Undo")
  expect tab.value(slider) == "30" and tab.is_disabled("Undo")
}

test "if another tab edits while the key is down, Undo goes back just to that tab's version" {
  tab = open_on(small)
  hold(tab, slider, "right", 3)
  open_tab("/").click("Remove clause 4")
  expect tab.value(slider) == "45" and tab.is_disabled("Undo")
  for _ in 0..2 { tab.key_repeat("right") }
  tab.key_up("right")
  expect tab.value(slider) == "55"
  tab.click("Undo")
  expect tab.value(slider) == "45" and tab.count(css(".clause")) == 3 and tab.is_disabled("Undo")
}

type Gesture =
  | press
  | long_press
  | press_with_shift
  | press_and_leave
  | two_keys_at_once
  | drag
  | drag_with_key_down
  | swipe

const slider_keys: List<Text> = ["left", "right", "up", "down", "pageup", "pagedown", "home", "end"]

// Notes the settings that a press or a drag has left, unless it changed nothing.
fn note(tab: BrowserTab, edit settings: List<List<Text>>) {
  now = tab.texts(css(".when, .resort-wait"))
  if settings.last() != now { settings.push(now) }
}

fn make_gesture(
  tab: BrowserTab,
  gesture: Gesture,
  target: Str,
  edit rng: random.Rng,
  edit settings: List<List<Text>>,
) {
  pressed = slider_keys[rng.below(slider_keys.size)]
  path = List.filled_by(3, _ => F64(10 + rng.below(90)))
  match gesture {
    :press => tab.press_in(target, pressed)
    :long_press => hold_and_let_go(tab, target, pressed, 3)
    :press_with_shift => {
      hold(tab, target, pressed, 2)
      tab.press("shift")
      tab.key_repeat(pressed)
      tab.key_up(pressed)
    }
    :press_and_leave => {
      hold(tab, target, pressed, 2)
      tab.focus("New calls")
      tab.key_up(pressed)
    }
    :two_keys_at_once => {
      hold(tab, target, "right", 2)
      note(tab, edit settings)
      hold(tab, target, "down", 2)
      tab.key_up("right")
      tab.key_repeat("down")
      tab.key_up("down")
    }
    :drag | :drag_with_key_down => {
      if gesture == :drag_with_key_down { hold(tab, slider, "right", 2) }
      note(tab, edit settings)
      tab.point_at(target, path[0], 8)
      tab.pointer_down()
      tab.point_at(target, path[1], 8)
      if gesture == :drag_with_key_down {
        tab.key_repeat("right")
        tab.key_up("right")
      }

      tab.point_at(target, path[2], 8)
      tab.pointer_up()
    }
    :swipe => {
      tab.finger_down(target, path[0], 8)
      tab.finger_move(target, path[1], 8)
      tab.finger_up()
    }
  }

  note(tab, edit settings)
}

test "after any presses and drags, Undo goes back through just what each of them left" {
  set_time_limit(5m)
  tab = open_on(small)
  tab.click("Last resort")
  tab.reload()
  sliders = [slider, third, resort_slider]
  var rng = random.new(each(1, 2)), settings = List<List<Text>>()
  note(tab, edit settings)
  for _ in 0..40 {
    gesture = Gesture.all[rng.below(Gesture.all.size)]
    make_gesture(tab, gesture, sliders[rng.below(sliders.size)], edit rng, edit settings)
  }

  for wanted in settings.reversed()[1..] {
    tab.click("Undo")
    expect tab.texts(css(".when, .resort-wait")) == wanted
  }

  expect tab.is_disabled("Undo")
}
