// Every part of the page that gives a time gives the one that was pasted.
import csv
import test_tabs { BrowserTab, css, wait }
import ./helpers/results { downloaded_rows, in_view, spoken_ends }
import ./helpers/steps { open_with }

with test_tabs

// Ana speaks on every line but one, where Ben shouts.
fn with_shout(count: Size, shout: Int, time_on: fn(Int) -> Text) -> Text {
  List
    .filled_by(count, line => time_on(line) + if line == shout { " -2 Ben" } else { " -20 Ana" })
    .join("\n")
}

fn description(tab: BrowserTab) -> Text {
  tab.click("Paste readings")
  text = tab.texts(css(".verdict p"))[0]
  tab.click("Cancel")
  text
}

fn expect_one_flag(tab: BrowserTab, time: Str) {
  expect tab.texts(css("#flags tbody tr:has(button)"))
    == ["{time} Over the ceiling A word from Ben goes 4.0 dB over your ceiling"]
  expect tab.name_of(css(".pin")) == "Over the ceiling at {time}"
}

// The reading that a time on the axis stands at.
fn reading_at_tick(tab: BrowserTab, label: Str) -> F64 {
  (lane, tick) =
    (tab.bounding_box(css("#levels")), tab.bounding_box(css(".times span", text: label)))
  (first, count) = in_view(tab)
  (F64(first) + F64(count) * (tick.x - lane.x) / lane.width).round()
}

test "a reading for every 1,024 samples keeps its time, after a reload too" {
  set_time_limit(120s)
  tab = open_with(with_shout(28_125, 27_000, line => (F64(line) * 1024.0 / 48_000.0).to_fixed(6)))
  tab.click("Straighten")
  for _ in 0..2 {
    expect description(tab) == "28,125 readings, lasting 10:00.00"
    expect_one_flag(tab, "9:36.00")
    expect downloaded_rows(tab)[1..][27_000] == "576.000,Ben,-2.00,-2.00"
    tab.click("Over the ceiling at 9:36.00")
    for width in [390, 1440] {
      tab.resize(width, 900)
      expect reading_at_tick(tab, "9:36.00") == 27_000.0
    }

    tab.reload()
  }
}

test "thirty readings a second keep their times" {
  set_time_limit(120s)
  tab = open_with(with_shout(36_000, 35_100, line => (F64(line) / 30.0).to_fixed(3)))
  tab.click("Straighten")
  expect description(tab) == "36,000 readings, lasting 20:00.00"
  expect_one_flag(tab, "19:30.00")
  expect downloaded_rows(tab)[1..][35_999] == "1199.967,Ana,-20.00,-20.00"
}

test "times are counted from the first reading" {
  set_time_limit(120s)
  tab = open_with(with_shout(24_000, 20_000, line => (120.0 + F64(line) * 0.0125).to_fixed(4)))
  tab.click("Straighten")
  expect description(tab) == "24,000 readings, lasting 5:00.00"
  expect_one_flag(tab, "4:10.00")
}

// The readings are 0.08 s apart up to the shout, and 0.12 s apart after it.
const uneven_talk = with_shout(2001, 1000, line => {
  (F64(8 * line + 4 * max(0, line - 1000)) / 100.0).to_fixed(2)
})

test "times that are only roughly even are kept on the axis, in the zoom and under the pointer" {
  tab = open_with(uneven_talk)
  tab.click("Straighten")
  expect description(tab) == "2,001 readings, lasting 3:20.10"
  expect_one_flag(tab, "1:20.00")
  expect (reading_at_tick(tab, "1:00"), reading_at_tick(tab, "2:00")) == (750.0, 1333.0)

  // Twelve readings fit in the second before the shout, and eight in the second after it.
  tab.click("Show 1:20.00")
  expect in_view(tab) == (988, 21)
  tab.point_at(css("#levels"), tab.bounding_box(css("#levels")).width * 12.5 / 21.0, 80.0)
  expect tab.texts(css(".readout")) == ["1:20.00 Ben −2.0 → −2.0 dB"]
}

test "however the view or the recording changes, the zoom's ends are spoken as their times" {
  tab = open_with(uneven_talk)
  tab.click("Straighten")
  expect spoken_ends(tab) == ["0:00.00", "3:20.10"]
  tab.click("Show 1:20.00")
  expect spoken_ends(tab) == ["1:19.04", "1:21.08"]
  tab.click("Show all")
  expect spoken_ends(tab) == ["0:00.00", "3:20.10"]

  // These are as many readings, so the slider stays where it was.
  tab.store(:local, "readings", `{"text":"LEVELS"}`.replace("LEVELS", "-20 ".repeat(2001)))
  expect spoken_ends(tab) == ["0:00.00", "1:40.05"]
  tab.reload()
  expect spoken_ends(tab) == ["0:00.00", "1:40.05"]
}

test "listening goes at the pace of the times" {
  tab = open_with(uneven_talk)
  tab.click("Straighten")
  tab.type("Start of the view", "990")
  tab.click("Listen")
  wait(2060ms)
  expect tab.texts(css(".readout")) == ["1:21.20 Ana −20.0 → −20.0 dB"]
}

test "ten readings a second keep their times" {
  tab = open_with(with_shout(6000, 5760, line => (F64(line) / 10.0).to_fixed(1)))
  tab.click("Straighten")
  expect description(tab) == "6,000 readings, lasting 10:00.00"
  expect_one_flag(tab, "9:36.00")
}

test "readings that were saved earlier get their times" {
  tab = open_with("-20 Ana")
  tab.click("Straighten")
  tab.store(:local, "readings", `{"text":"5 -20 Ana\n5.3 -2 Ben\n6 -20 Ana","step":50}`)
  tab.reload()
  expect_one_flag(tab, "0:00.30")
}
