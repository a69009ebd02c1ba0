import test_tabs { BrowserTab, css, open_tab }
import ./helpers/steps { open_with, short_talk, use_readings }

with test_tabs

fn scores(tab: BrowserTab) -> List<Text> { tab.texts(css(".scores dd")) }

fn path(tab: BrowserTab, selector: Str) -> Text {
  tab.attribute(css(selector), "d") else panic("there's no such path")
}

test "each conversation is plotted with its own speakers" {
  tab = open_tab("/")
  expect tab.texts(css(".legend li")) == ["Before", "Maya", "Theo", "Pauses"]
  tab.type("Conversation", "Three friends, one loud")
  expect tab.texts(css(".legend li")) == ["Before", "Maya", "Priya", "Gus", "Pauses"]
  expect tab.count(css(".after")) == 4
}

test "a straight curve shows the readings as they came" {
  tab = open_with(short_talk)
  tab.click("Straighten")
  expect scores(tab) == [
    "20.0 dB",
    "was 20.0 dB",
    "−4.0 dB",
    "2.0 dB over your ceiling",
    "−60.0 dB",
    "within your noise limit",
    "0",
    "in 2 words",
  ]
  expect path(tab, ".after.voice-1") == "M0 80H1V20H2V24H3V4H4V80H8V80H0Z"
  expect path(tab, ".excess.ceiling") == "M0 6H3V4H4V6H8V6H0Z"
  expect path(tab, ".applied") == "M0 0H8V0H0Z"
}

// With readings 100 ms apart, the quickest timing all but follows each one. So each output can be
// read off the first curve, except that after a fall the compressor still hears 0.7% of the jump.
test "the figures and the plot are those of the curve" {
  tab = open_with(short_talk)
  tab.type("Reacts in", "0")
  tab.type("Lets go in", "0")
  expect path(tab, ".before") == "M0 60H1V20H2V24H3V4H4V64H5V40H6V32H7V62H8"
  expect path(tab, ".after.voice-1") == "M0 80H1V17H2V19.02H3V13H4V80H8V80H0Z"
  expect path(tab, ".after.voice-2") == "M0 80H5V27H6V23H7V80H8V80H0Z"
  expect path(tab, ".after.pause") == "M0 42H1V80H4V47.44H5V80H7V44.72H8V80H0Z"
  expect path(tab, ".excess.noise") == "M0 42H1V50H4V47.44H5V50H7V44.72H8V50H0Z"
  expect path(tab, ".applied") == "M0 -18H1V-3H2V-4.98H3V9H4V-16.56H5V-13H6V-9H7V-17.28H8V0H0Z"
  expect scores(tab) == [
    "8.7 dB",
    "was 20.0 dB",
    "−13.0 dB",
    "within your ceiling",
    "−42.0 dB",
    "8.0 dB over your noise limit",
    "0",
    "in 2 words",
  ]
  expect tab.count(css(".pin.hiss")) == 3
}

test "a slow release swallows the beginning of the word after the shout" {
  tab = open_with(short_talk)
  tab.type("Lets go in", "14")
  expect tab.texts(css("#swallowed dd")) == ["1", "in 2 words"]
  expect tab.count(css(".pin.swallowed")) == 1
}

test "a recording with one voice, or none, says what it can't measure" {
  tab = open_with("-20 Ana")
  expect tab.texts(css("#gap dd, #hiss dd"))
    == ["None", "it takes two speakers", "None", "there are no pauses"]
  use_readings(tab, "-60 pause")
  expect tab.has_text(css("#advice"), "Nothing here is marked as speech")
    and tab.count(css(".offer")) == 0
}

test "the tables give each speaker's levels, and each flag" {
  tab = open_with(short_talk)
  tab.type("Reacts in", "0")
  tab.type("Lets go in", "0")
  tab.type("Ceiling", "-15")
  tab.press("enter")
  expect tab.texts(css("#speakers tbody tr"))
    == ["Ana −16.0 −16.3 −0.3", "Ben −36.0 −25.0 +11.0", "Pauses −62.0 −44.7 +17.3"]
  expect tab.texts(css("#flags tbody tr:has(button)")) == [
    "0:00.00 Swelling hiss A pause goes 8.0 dB over your noise limit",
    "0:00.10 Over the ceiling A word from Ana goes 2.0 dB over your ceiling",
    "0:00.40 Swelling hiss A pause goes 2.6 dB over your noise limit",
    "0:00.70 Swelling hiss A pause goes 5.3 dB over your noise limit",
  ]
  expect tab.count(css(".remedy")) == 2 and tab.count(css(".remedy.swallowed")) == 0
}

test "a flag names its word and zooms in on it, and a suggestion clears them all" {
  tab = open_tab("/")
  expect tab.has_text(css("#flags"), "Theo's “Forty” begins")
  tab.click("Show 0:07.81")
  expect tab.texts(css(".caption")) == ["NO", "WAY!", "Forty", "thousand.", "All"]
  tab.click(css("#balanced"))
  expect tab.is_visible("No word is swallowed, and nothing goes over your limits.")
}

test "the longest recording can be leveled" {
  set_time_limit(120s)
  exchange = "-20 -18 -9 -22 Ana\n-58 -59 pause\n-38 -35 -36 -37 Ben\n-59 -58 pause\n"
  tab = open_with(exchange.repeat(3000))
  expect tab.texts(css("#swallowed dd"))[1] == "in 6,000 words"
  tab.press_in("Point 3", "up")
  expect tab.count(css(".pin")) < 300
  tab.type("Noise limit", "-52")
  tab.press("enter")
  expect tab.count(css(".offer")) == 3
  tab.click(css("#firm"))
  expect tab.count(css(".pin.hiss, .pin.peak")) == 0
}

test "the page fits a phone, with the plot just above the curve" {
  tab = open_with("-20 Wolfeschlegelsteinhausenbergerdorff-Featherstonehaugh\n-60 pause\n-30 Ben")
  tab.resize(360, 800)
  expect not tab.overflows_horizontally(css("html"))
  (plot, graph) = (tab.bounding_box(css("#levels")), tab.bounding_box(css("#curve-graph")))
  expect plot.y < graph.y and graph.y + graph.height - plot.y < 800.0
}

test "no slider is left to be spoken as a bare position" {
  (tab, sliders) = (open_tab("/"), ":is([type=range], [role=slider])")
  expect tab.count(css(sliders)) >= 5 and tab.count(css("{sliders}:not([aria-valuetext])")) == 0
}

test "the page survives random use" {
  set_time_limit(120s)
  open_tab("/").run_random_steps(60)
}

test "the limits and the pins are drawn at their levels and times" {
  tab = open_with(short_talk)
  tab.type("Reacts in", "0")
  tab.type("Lets go in", "0")
  lane = tab.bounding_box(css("#levels"))

  // The lane runs from +4 dB down to -80 dB, and is eight readings wide.
  levels = tab.bounding_boxes(css(".limit"))
    .map(line => (4.0 - 84.0 * (line.y + line.height / 2.0 - lane.y) / lane.height).round())
  expect levels == [-6.0, -50.0]
  starts = tab.bounding_boxes(css(".pin")).map(pin => (8.0 * (pin.x - lane.x) / lane.width).round())
  expect starts == [0.0, 4.0, 7.0]
}

// The first curve takes -40 dB to -27, which falls in the hill's step at -26.
test "a voice's hills stand where it comes in and where it goes out" {
  tab = open_with("-40 -40 Ana")
  expect (tab.attribute(css(".hill.coming-in.voice-1"), "points") else "").contains(" 200,292 ")
  expect (tab.attribute(css(".hill.going-out.voice-1"), "points") else "").contains(" 78,114 ")
}
