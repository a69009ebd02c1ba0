import test_tabs { BrowserTab, css, open_tab }
import ../helpers/results { drawn_curve, first_curve }
import ../helpers/steps { move_to, take_hold }

with test_tabs

test "a dragged point pushes the others, which spring back" {
  tab = open_tab("/")
  take_hold(tab, -40.0, -27.0)
  move_to(tab, -35.0, -14.0)
  expect drawn_curve(tab) == "-80:-70 -60:-42 -35:-14 -20:-14 0:-12"
  move_to(tab, -42.0, -24.5)
  tab.pointer_up()
  move_to(tab, -50.0, -10.0)
  expect drawn_curve(tab) == "-80:-70 -60:-42 -42:-24.5 -20:-17 0:-12"
  expect (tab.value("In"), tab.value("Out"), tab.texts(css(".point-fields output")))
    == ("-42", "-24.5", ["+17.5 dB"])
}

test "dragging the line adds a point, and dragging the background does nothing" {
  tab = open_tab("/")
  take_hold(tab, -30.0, -60.0)
  move_to(tab, -30.0, -50.0)
  tab.pointer_up()
  expect drawn_curve(tab) == first_curve
  take_hold(tab, -30.0, -22.0)
  move_to(tab, -30.0, -20.0)
  tab.pointer_up()
  expect drawn_curve(tab) == "-80:-70 -60:-42 -40:-27 -30:-20 -20:-17 0:-12"
}

test "Escape abandons a drag, even if the pointer goes on moving" {
  tab = open_tab("/")
  take_hold(tab, -30.0, -22.0)
  move_to(tab, -30.0, -10.0)
  tab.press("escape")
  move_to(tab, -30.0, -5.0)
  tab.pointer_up()
  expect drawn_curve(tab) == first_curve
}

test "a second finger is ignored, and an interrupted touch changes nothing" {
  tab = open_tab("/")
  tab.finger_down(css("#curve-graph"), 200.0, 118.0)
  tab.finger_move(css("#curve-graph"), 200.0, 110.0)
  tab.finger_down(css("#curve-graph"), 280.0, 78.0, finger: 2)
  tab.finger_move(css("#curve-graph"), 280.0, 20.0, finger: 2)
  tab.finger_up(finger: 2)
  expect drawn_curve(tab) == "-80:-70 -60:-42 -40:-25 -20:-17 0:-12"
  tab.cancel_touch()
  expect drawn_curve(tab) == first_curve
}

test "the keys move and remove a point, but the ends stay at the sides" {
  tab = open_tab("/")
  tab.press_in("Point 2", "up")
  tab.press("shift+left")
  tab.press_in("Point 4", "delete")
  tab.press_in("Point 1", "right")
  tab.press("delete")
  expect drawn_curve(tab) == "-80:-70 -63:-41.5 -40:-27 0:-12"
  expect tab.is_disabled("Remove point") and tab.is_disabled("In")
}

test "the fields move the selected point as far as it may go" {
  tab = open_tab("/")
  tab.type("In", "12")
  tab.press("enter")
  tab.type("Out", "-20.2")
  tab.press("enter")
  expect drawn_curve(tab) == "-80:-70 -60:-42 -22:-20 -20:-17 0:-12" and tab.value("In") == "-22"
  tab.type("Out", "")
  tab.click("Remove point")
  expect drawn_curve(tab) == "-80:-70 -60:-42 -20:-17 0:-12"
}

test "points can be added until there are eight" {
  tab = open_tab("/")
  for _ in 0..3 { tab.click("Add point") }
  expect drawn_curve(tab) == "-80:-70 -70:-56 -60:-42 -50:-34.5 -40:-27 -30:-22 -20:-17 0:-12"
  expect tab.is_disabled("Add point") and tab.value("In") == "-30"
}
