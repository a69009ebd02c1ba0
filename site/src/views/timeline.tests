import test_tabs { BoundingBox, BrowserTab, css, open_tab }
import ../viewport { in_view }

with test_tabs

// The readings are 100 ms apart, and go through a straight curve.
fn open_straight(readings: Str) -> BrowserTab {
  tab = open_tab("/")
  tab.click("Straighten")
  tab.click("Paste readings")
  tab.paste("Readings", readings)
  tab.type("Milliseconds between readings", "100")
  tab.click("Use readings")
  tab
}

fn icons_apart(tab: BrowserTab) -> List<BoundingBox> {
  icons = tab.bounding_boxes(css(".pin svg"))
  for index, icon in icons { expect not icons[..index].any(other => other.overlaps(icon)) }
  icons
}

fn exchange(bens_last: Int) -> Text {
  hiss = "-45 ".repeat(5) + "pause\n"
  "{"-20 ".repeat(25)}Ana\n{hiss}{"-30 ".repeat(24)}{bens_last} Ben\n{hiss}"
}

test "with hiss in every pause, the icons go along the whole plot and none covers another" {
  tab = open_straight(exchange(-30).repeat(100))
  tab.resize(each(1440, 390), 900)
  expect tab.texts(css("#flags header .hint")) == ["200 to check"]
  expect tab.texts(css("#flags tbody button"))[0] == "0:02.50"
  (lane, icons) = (tab.bounding_box(css("#levels")), icons_apart(tab))
  var reached = lane.x
  for icon in icons {
    expect icon.x - reached < icon.width
    reached = icon.x + icon.width
  }

  expect lane.x + lane.width - reached < 2.0 * icons[0].width
}

test "one shout among the hiss has its own icon, and zooming in brings back the hiss beside it" {
  tab = open_straight(exchange(-30).repeat(49) + exchange(-2) + exchange(-30).repeat(50))
  tab.resize(each(1440, 390), 900)
  expect tab.texts(css("#flags header .hint")) == ["201 to check"]
  _ = icons_apart(tab)
  tab.click("Over the ceiling at 4:57.00")
  expect in_view(tab) == (2960, 45) and icons_apart(tab).size == 3
  expect tab.is_visible("Swelling hiss at 4:56.50") and tab.is_visible("Swelling hiss at 4:59.50")
}
