import test_tabs { css, open_blank_tab, open_tab }
import ./views/curve_panel { drawn_curve, first_curve, move_to, take_hold }
import ./views/paste_dialog { open_with, short_talk }

with test_tabs

const straight = "-80:-80 -60:-60 -40:-40 -20:-20 0:0"

test "a whole drag is one step for Undo, and a press that moves nothing is none" {
  tab = open_tab("/")
  take_hold(tab, -40.0, -27.0)
  tab.pointer_up()
  expect tab.is_disabled("Undo")
  take_hold(tab, -40.0, -27.0)
  for output in [-26.0, -25.0, -24.0] { move_to(tab, -40.0, output) }
  tab.pointer_up()
  tab.press("ctrl+z")
  expect drawn_curve(tab) == first_curve and tab.is_disabled("Undo")
  tab.click("Redo")
  expect drawn_curve(tab).contains("-40:-24") and tab.is_disabled("Redo")
}

test "Undo in the middle of a drag ends the drag" {
  tab = open_tab("/")
  tab.click("Straighten")
  take_hold(tab, -40.0, -40.0)
  move_to(tab, -40.0, -30.0)
  tab.press("ctrl+z")
  move_to(tab, -40.0, -25.0)
  tab.pointer_up()
  expect drawn_curve(tab) == first_curve
}

test "Undo takes back a suggestion's curve and timing together" {
  tab = open_tab("/")
  first_times = tab.texts(css(".lag h2"))
  tab.click(css("#firm"))
  expect tab.texts(css(".lag h2")) != first_times
  tab.click("Undo")
  expect drawn_curve(tab) == first_curve and tab.texts(css(".lag h2")) == first_times
}

test "the readings, the settings and the limits are there after a reload" {
  tab = open_with(short_talk)
  tab.click("Straighten")
  tab.type("Lets go in", "0")
  tab.type("Ceiling", "-3")
  tab.press("enter")
  tab.reload()
  expect drawn_curve(tab) == straight and tab.value("Ceiling") == "-3"
  expect tab.is_visible("Lets go in 20 ms") and tab.has_text(css(".legend"), "Ben")
}

test "two tabs share their settings, and neither can undo the other's work" {
  (first, second) = (open_tab("/"), open_tab("/"))
  first.press_in("Point 3", "up")
  second.click("Straighten")
  expect drawn_curve(first) == straight and first.is_disabled("Undo")
}

test "damaged saves give way to the first screen" {
  tab = open_tab("/")
  tab.click("Straighten")
  saved = tab.stored(:local, "setup") else panic("nothing was saved")
  tab.store(:local, "setup", saved.replace(`"output":0`, `"output":-7000`))
  tab.store(:local, "choice", `"own"`)
  tab.store(:local, "readings", `{"text":"-20 -2x"}`)
  tab.reload()
  expect drawn_curve(tab) == first_curve and tab.has_text(css(".legend"), "Theo")
}

test "the page still works when nothing can be saved" {
  tab = open_tab("/")
  tab.set_storage_full(true)
  tab.click("Straighten")
  tab.click("Paste readings")
  tab.paste("Readings", short_talk)
  tab.click("Use readings")
  expect drawn_curve(tab) == straight and tab.has_text(css(".legend"), "Ben")
}

test "another tab's change ends a drag, which would otherwise overwrite it" {
  (first, second) = (open_tab("/"), open_tab("/"))
  take_hold(first, -40.0, -27.0)
  move_to(first, -40.0, -20.0)
  second.type("Ceiling", "-3")
  second.press("enter")
  first.pointer_up()
  expect first.value("Ceiling") == "-3" and second.value("Ceiling") == "-3"
}
