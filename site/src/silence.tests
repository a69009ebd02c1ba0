// What the page makes of the silence that a call or a noise gate leaves inside a speaker's turn.
import test_tabs { BrowserTab, css, open_tab }
import ./helpers/results { downloaded_rows, drawn_curve, levels_after, number_in }
import ./helpers/steps { open_with, paste_readings }

with test_tabs

fn averages(tab: BrowserTab) -> List<Text> { tab.texts(css("#speakers tbody tr")) }

// Takes the first curve's inner points away, and puts its ends at these levels.
fn draw_line(tab: BrowserTab, left: Str, right: Str) {
  for _ in 0..3 { tab.press_in("Point 2", "delete") }
  for (point, output) in [("Point 2", right), ("Point 1", left)] {
    tab.focus(point)
    tab.type("Out", output)
    tab.press("enter")
  }
}

test "a moment of silence doesn't make the loudest speaker the quiet one" {
  tab = open_tab("/")
  paste_readings(
    tab,
    "-20 -20 -20 -inf -20 Ana\n-62 -62 -62 -62 pause\n-32 -32 -32 -32 -32 Ben",
    step: 100,
  )
  expect tab.texts(css(".verdict li"))
    == ["Ana at −20.0 dB", "Ben at −32.0 dB", "Pauses at −62.0 dB"]
  tab.click("Use readings")
  expect tab.texts(css("#speakers tbody td:nth-child(2)")) == ["−20.0", "−32.0", "−62.0"]
  expect tab.texts(css("#gap dd"))[1] == "was 12.0 dB"

  gaps = tab.texts(css(".offer b")).map(gap => number_in(gap))
  expect not gaps.is_empty() and gaps.all(gap => gap < 12.0)

  readings = downloaded_rows(tab)[1..].list()
  expect readings.size == 14 and readings[3].starts_with("0.300,Ana,-120.00,")
}

test "a reading is silent below -80 dB, and not at it" {
  (second, average) = each(("-80", "−50.0"), ("-80.01", "−20.0"), ("-96", "−20.0"))
  tab = open_tab("/")
  paste_readings(tab, "-20 {second} Ana", step: 100)
  expect tab.texts(css(".verdict li")) == ["Ana at {average} dB"]
  tab.click("Use readings")
  expect tab.texts(css("#speakers tbody td:nth-child(2)")) == [average]
}

test "a silent reading is still left out once the curve has lifted it over -80 dB" {
  tab = open_with("-20 -85 Ana", step: 100)
  draw_line(tab, "-70", "0")
  tab.click("Add point")
  for (field, level) in [("In", "-10"), ("Out", "0")] {
    tab.type(field, level)
    tab.press("enter")
  }

  expect drawn_curve(tab) == "-80:-70 -10:0 0:0"
  expect levels_after(tab) == ["-10.00", "-75.00"]
  expect averages(tab) == ["Ana −20.0 −10.0 +10.0"]
}

test "silence in a pause still counts in its average, and is flagged if it's lifted too far" {
  tab = open_with("-20 -20 Ana\n-inf -inf pause", step: 100)
  draw_line(tab, "-20", "0")
  tab.type("Reacts in", "0")
  tab.type("Lets go in", "0")
  tab.type("Noise limit", "-78")
  tab.press("enter")
  expect drawn_curve(tab) == "-80:-20 0:0"
  expect tab.texts(css(".lag h2")) == ["Reacts in 1 ms", "Lets go in 20 ms"]
  expect averages(tab)[1] == "Pauses −120.0 −60.0 +60.0"
  expect tab.texts(css("#flags tbody tr:has(.hiss)"))
    == ["0:00.20 Swelling hiss A pause goes 18.0 dB over your noise limit"]
}

const with_silent_guest = "-20 -20 Ana\n-62 -62 pause\n-32 -32 Ben\n-inf -inf Cy"

test "a speaker with only silent readings is listed as silent, and has no part in the gap" {
  tab = open_tab("/")
  paste_readings(tab, with_silent_guest, step: 100)
  expect tab.texts(css(".verdict li"))
    == ["Ana at −20.0 dB", "Ben at −32.0 dB", "Cy is silent", "Pauses at −62.0 dB"]
  tab.click("Use readings")
  expect averages(tab)[2] == "Cy silent silent"
  expect tab.texts(css("#gap dd"))[1] == "was 12.0 dB"
  expect tab.count(css(".offer")) == 3 and tab.count(css(".after.voice-3")) == 1
}

test "the averages sort by level, with a silent speaker among them" {
  tab = open_with(with_silent_guest, step: 100)
  tab.click(css("#speakers th button", text: "Before"))
  expect tab.texts(css("#speakers tbody .tagged")) == ["Pauses", "Ben", "Ana", "Cy"]
}

test "if every speaker is silent, there's no gap and no suggestion, and the page says why" {
  tab = open_with(each("-inf -inf Cy", "-100 Ana\n-15 pause\n-120 Ben"), step: 100)
  expect tab.texts(css("#gap .figure")) == ["None"] and tab.count(css(".offer")) == 0
  expect tab.texts(css("#advice"))
    == ["Every speaker is silent, so nobody can be heard and there's nothing to even out."]
}

test "a guessed voice with no readings at all isn't listed as silent" {
  tab = open_tab("/")
  paste_readings(tab, "-60 -62", step: 100)
  tab.type("Count as a pause below (dB)", "-10")
  tab.press("tab")
  expect tab.texts(css(".verdict li")) == ["Pauses at −61.0 dB"]
  tab.click("Use readings")
  expect tab.texts(css("#speakers tbody .tagged")) == ["Pauses"]
  expect tab.has_text(css("#advice"), "Nothing here is marked as speech")
}

test "a silent reading that's lifted over the ceiling is flagged" {
  tab = open_with("-81 Cy", step: 100)
  draw_line(tab, "0", "0")
  expect tab.texts(css("#peak dd")) == ["−1.0 dB", "5.0 dB over your ceiling"]
  expect tab.count(css(".pin.peak")) == 1 and averages(tab) == ["Cy silent silent"]
}
