import test_tabs { css, open_tab }

with test_tabs

test "each handle sets its own time, and its picture passes through 63% there" {
  tab = open_tab("/")
  expect tab.texts(css(".lag h2")) == ["Reacts in 10 ms", "Lets go in 500 ms"]
  tab.type("Reacts in", "9")
  expect tab.texts(css(".lag h2")) == ["Reacts in 50 ms", "Lets go in 500 ms"]
  tab.type("Lets go in", "12")
  expect tab.texts(css(".lag h2")) == ["Reacts in 50 ms", "Lets go in 1000 ms"]
  expect (tab.attribute(css(".attack polyline"), "points") else "").contains(" 9,37 ")
  expect (tab.attribute(css(".release polyline"), "points") else "").contains(" 12,63 ")
}

test "a handle that's let go is saved, as one step for Undo" {
  tab = open_tab("/")
  tab.type("Reacts in", "9")
  tab.type("Lets go in", "12")
  tab.click("Undo")
  tab.reload()
  expect tab.texts(css(".lag h2")) == ["Reacts in 50 ms", "Lets go in 500 ms"]
}

test "a touch that's interrupted leaves the handle where it was" {
  tab = open_tab("/")
  box = tab.bounding_box("Reacts in")
  tab.finger_down("Reacts in", 0.4 * box.width, box.height / 2.0)
  tab.finger_move("Reacts in", 0.8 * box.width, box.height / 2.0)
  expect tab.texts(css(".attack h2")) == ["Reacts in 150 ms"]
  tab.cancel_touch()
  expect tab.texts(css(".attack h2")) == ["Reacts in 10 ms"] and tab.value("Reacts in") == "5"
}

test "a mouse can let go far from the handle, which then takes the keys" {
  tab = open_tab("/")
  box = tab.bounding_box("Reacts in")
  tab.point_at("Reacts in", 0.4 * box.width, box.height / 2.0)
  tab.pointer_down()
  tab.point_at("Reacts in", 0.8 * box.width, -3.0 * box.height)
  is_abandoned = each(false, true)
  if is_abandoned {
    tab.press("escape")
    tab.point_at("Reacts in", 0.9 * box.width, -3.0 * box.height)
  }

  tab.pointer_up()
  tab.press_in("Reacts in", "right")
  tab.reload()
  expect tab.texts(css(".attack h2")) == ["Reacts in {if is_abandoned { 15 } else { 200 }} ms"]
}
