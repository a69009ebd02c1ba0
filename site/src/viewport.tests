import test_tabs { BrowserTab, css, role }
import ./helpers/results { in_view, spoken_ends }
import ./helpers/steps { open_with, short_talk, use_readings }

with test_tabs

const long_talk = "-20 ".repeat(100) + "Ana\n" + "-40 pause\n" + "-30 ".repeat(99) + "Ben"

test "a flag's pin zooms in on it, and a new recording starts with all of it in view" {
  tab = open_with(long_talk)
  expect in_view(tab) == (0, 200) and tab.is_disabled("Show all")
  tab.click("Swelling hiss at 0:05.00")
  expect in_view(tab) == (80, 41)
  tab.click("Show all")
  expect in_view(tab) == (0, 200)
  tab.click("Swelling hiss at 0:05.00")
  use_readings(tab, short_talk)
  expect in_view(tab) == (0, 8) and tab.texts(css(".caption")) == ["Ana", "Ben"]
}

test "the slider zooms, though never to nothing" {
  tab = open_with(long_talk)
  tab.type("Start of the view", "150")
  expect in_view(tab) == (150, 50) and tab.texts(css(".caption")) == ["Ben"]
  tab.type("Start of the view", "200")
  expect in_view(tab) == (180, 20)
}

test "dragging the plot slides it along, as far as the end" {
  tab = open_with(long_talk)
  tab.type("End of the view", "100")
  width = tab.bounding_box(css("#levels")).width
  tab.point_at(css("#levels"), 0.8 * width, 80.0)
  tab.pointer_down()
  tab.point_at(css("#levels"), 0.5 * width, 80.0)
  expect in_view(tab) == (30, 100)
  tab.point_at(css("#levels"), -0.4 * width, 80.0)
  tab.pointer_up()
  expect in_view(tab) == (100, 100)
}

test "pointing at a reading gives its figures, and shows its place on the curve" {
  tab = open_with(short_talk)
  tab.type("Reacts in", "0")
  tab.point_at(css("#levels"), tab.bounding_box(css("#levels")).width * 3.5 / 8.0, 80.0)
  expect tab.texts(css(".readout")) == ["0:00.30 Ana −4.0 → −13.0 dB"]
  expect (tab.attribute(css(".heard"), "cx"), tab.attribute(css(".heard"), "cy"))
    == (some("344"), some("62"))
  tab.hover("Straighten")
  expect tab.count(css(".readout, .heard")) == 0
}

test "a flag near either end is shown with as many readings as any other" {
  tab = open_with(
    each(
      "-40 pause\n" + "-20 ".repeat(198) + "Ana\n-40 pause",
      List
        .filled_by(
          200,
          at => "{F64(at) / 20.0} {if at % 199 == 0 { "-40 pause" } else { "-20 Ana" }}",
        )
        .join("\n"),
    )
  )
  tab.click("Show 0:00.00")
  expect in_view(tab) == (0, 41)
  tab.click("Show 0:09.95")
  expect in_view(tab) == (159, 41)
}

test "the keys give a reading's figures too, and its place on the curve" {
  tab = open_with(short_talk)
  tab.type("Reacts in", "0")
  tab.focus("Reading to inspect")
  for _ in 0..3 { tab.press("right") }
  expect tab.texts(css(".readout")) == ["0:00.30 Ana −4.0 → −13.0 dB"]
  expect tab.attribute("Reading to inspect", "aria-valuetext") == "0:00.30 Ana −4.0 → −13.0 dB"
  expect (tab.attribute(css(".heard"), "cx"), tab.attribute(css(".heard"), "cy"))
    == (some("344"), some("62"))
  tab.press("tab")
  expect tab.count(css(".readout, .heard")) == 0
}

test "at any zoom, the keys reach each reading in view and show just what pointing at it does" {
  set_time_limit(120s)
  tab = open_with(
    List.filled_by(60, at => "-{at} {["Ana", "Ben", "pause"][at / 7 % 3]}").join("\n")
  )
  (start, size) = each((0, 60), (25, 20))
  tab.type("End of the view", "{start + size}")
  tab.type("Start of the view", "{start}")
  width = tab.bounding_box(css("#levels")).width
  var pointed = List<(List<Text>, Text?)>()
  for at in 0..size {
    tab.point_at(css("#levels"), width * (F64(at) + 0.5) / F64(size), 80.0)
    pointed.push(inspected(tab))
  }

  tab.hover("Straighten")
  tab.focus("Reading to inspect")
  for figures in pointed {
    expect inspected(tab) == figures
    tab.press("right")
  }

  // It stops at the edges of the view, and Shift takes it a twentieth of the way across.
  last = size - 1
  for (key, at) in [
    ("left", last - 1),
    ("home", 0),
    ("left", 0),
    ("shift+right", size / 20),
    ("end", last),
  ] {
    tab.press(key)
    expect inspected(tab) == pointed[at]
  }
}

fn inspected(tab: BrowserTab) -> (List<Text>, Text?) {
  (tab.texts(css(".readout")), tab.attribute(css(".heard"), "cx"))
}

test "a screen reader gives the zoom's ends as times" {
  tab = open_with("-20 Ana\n".repeat(6000), step: 100)
  expect spoken_ends(tab) == ["0:00.00", "10:00.00"]
  tab.press_in("Start of the view", "right")
  tab.type("End of the view", "655")
  expect spoken_ends(tab) == ["0:00.10", "1:05.50"]
}
