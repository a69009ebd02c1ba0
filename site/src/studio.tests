import test_tabs { BrowserTab, css, open_blank_tab, open_tab }
import ./helpers/results { drawn_curve, first_curve }
import ./helpers/steps { move_to, open_with, short_talk, take_hold, use_readings }

with test_tabs

const straight = "-80:-80 -60:-60 -40:-40 -20:-20 0:0"

test "a whole drag is one step for Undo, and a press that moves nothing is none" {
  tab = open_tab("/")
  take_hold(tab, -40.0, -27.0)
  tab.pointer_up()
  expect tab.is_disabled("Undo")
  take_hold(tab, -40.0, -27.0)
  for output in [-26.0, -25.0, -24.0] { move_to(tab, -40.0, output) }
  tab.pointer_up()
  tab.press("ctrl+z")
  expect drawn_curve(tab) == first_curve and tab.is_disabled("Undo")
  tab.click("Redo")
  expect drawn_curve(tab).contains("-40:-24") and tab.is_disabled("Redo")
}

test "Undo in the middle of a drag ends the drag" {
  tab = open_tab("/")
  tab.click("Straighten")
  take_hold(tab, -40.0, -40.0)
  move_to(tab, -40.0, -30.0)
  tab.press("ctrl+z")
  move_to(tab, -40.0, -25.0)
  tab.pointer_up()
  expect drawn_curve(tab) == first_curve
}

test "Undo takes back a suggestion's curve and timing together" {
  tab = open_tab("/")
  first_times = tab.texts(css(".lag h2"))
  tab.click(css("#firm"))
  expect tab.texts(css(".lag h2")) != first_times
  tab.click("Undo")
  expect drawn_curve(tab) == first_curve and tab.texts(css(".lag h2")) == first_times
}

test "the readings, the settings and the limits are there after a reload" {
  tab = open_with(short_talk)
  tab.click("Straighten")
  tab.type("Lets go in", "0")
  tab.type("Ceiling", "-3")
  tab.press("enter")
  tab.reload()
  expect drawn_curve(tab) == straight and tab.value("Ceiling") == "-3"
  expect tab.is_visible("Lets go in 20 ms") and tab.has_text(css(".legend"), "Ben")
}

test "two tabs share their settings, and neither can undo the other's work" {
  (first, second) = (open_tab("/"), open_tab("/"))
  first.press_in("Point 3", "up")
  second.click("Straighten")
  expect drawn_curve(first) == straight and first.is_disabled("Undo")
}

test "damaged saves give way to the first screen" {
  tab = open_tab("/")
  tab.click("Straighten")
  saved = tab.stored(:local, "setup") else panic("nothing was saved")
  tab.store(:local, "setup", saved.replace(`"output":0`, `"output":-7000`))
  tab.store(:local, "choice", `"own"`)
  tab.store(:local, "readings", `{"text":"-20 -2x"}`)
  tab.reload()
  expect drawn_curve(tab) == first_curve and tab.has_text(css(".legend"), "Theo")
}

test "the page still works when nothing can be saved" {
  tab = open_tab("/")
  tab.set_storage_full(true)
  tab.click("Straighten")
  use_readings(tab, short_talk)
  expect drawn_curve(tab) == straight and tab.has_text(css(".legend"), "Ben")
}

test "another tab's change ends a drag, which would otherwise overwrite it" {
  (first, second) = (open_tab("/"), open_tab("/"))
  take_hold(first, -40.0, -27.0)
  move_to(first, -40.0, -20.0)
  second.type("Ceiling", "-3")
  second.press("enter")
  first.pointer_up()
  expect first.value("Ceiling") == "-3" and second.value("Ceiling") == "-3"
}

// Each is dragged between two points of its `frame`, which are given as shares of its size.
table Handle | frame: Str                   | from: (F64, F64) | to: (F64, F64) {
  point      | "#curve-graph"               | (0.54, 0.324)    | (0.54, 0.26)
  ceiling    | ".limit.ceiling span"        | (0.5, 0.5)       | (0.5, 2.5)
  noise      | ".limit.noise span"          | (0.5, 0.5)       | (0.5, 2.5)
  attack     | ".attack input[type=range]"  | (0.4, 0.5)       | (0.8, 0.5)
  release    | ".release input[type=range]" | (0.7, 0.5)       | (0.2, 0.5)
}

type Ending = lifted | interrupted | escaped

fn setup_shown(tab: BrowserTab) -> List<Text> {
  [drawn_curve(tab)].list()
    + tab.texts(css(".lag h2, .limit"))
    + [tab.value("Reacts in"), tab.value("Lets go in")]
}

test "any drag is saved if it's finished, and leaves no trace if it's abandoned" {
  set_time_limit(120s)
  (handle, ending) = (each(Handle.all), each(Ending.all))
  tab = open_tab("/")
  (frame, at_first) = (css(handle.frame), setup_shown(tab))

  // Points in an SVG are in its own units.
  box = tab.bounding_box(frame)
  (width, height) = if handle == :point { (370.0, 364.0) } else { (box.width, box.height) }
  tab.finger_down(frame, handle.from.0 * width, handle.from.1 * height)
  tab.finger_move(frame, handle.to.0 * width, handle.to.1 * height)
  expect setup_shown(tab) != at_first
  match ending {
    :lifted => tab.finger_up()
    :interrupted => tab.cancel_touch()
    :escaped => {
      tab.press("escape")
      tab.finger_move(frame, (handle.to.0 + 0.1) * width, handle.to.1 * height)
      tab.finger_up()
    }
  }

  at_last = setup_shown(tab)
  expect (at_last != at_first) == (ending == :lifted)
  expect tab.is_enabled("Undo") == (ending == :lifted)
  tab.reload()
  expect setup_shown(tab) == at_last
}

// The attack's thumb stands at the sixth of its fifteen stops.
test "a click that doesn't move changes no limit or time, and leaves nothing to undo" {
  tab = open_tab("/")
  at_first = setup_shown(tab)
  for (frame, across) in [
    (".limit.ceiling", 0.5),
    (Handle.noise.frame, 0.5),
    (Handle.attack.frame, 0.36),
  ] {
    box = tab.bounding_box(css(frame))
    tab.point_at(css(frame), across * box.width, box.height / 2.0)
    tab.pointer_down()
    tab.pointer_up()
    expect setup_shown(tab) == at_first and tab.is_disabled("Undo")
  }
}
