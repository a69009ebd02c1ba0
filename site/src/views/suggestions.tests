import test_tabs { BrowserTab, css, open_tab }
import ../helpers/results { drawn_curve, first_curve, in_view, number_in, score }
import ../helpers/sounds { talk }
import ../helpers/steps { open_with, verdict_on }

with test_tabs

test "a suggestion does what its card says, within the limits that were typed" {
  set_time_limit(120s)
  tab = open_tab("/")
  tab.type("Conversation", each("A shy guest", "A caller on a bad line", "Three friends, one loud"))
  tab.type("Ceiling", "-14")
  tab.type("Noise limit", "-54.5")
  tab.press("enter")
  for card in ["#gentle", "#balanced", "#firm"] {
    promised = tab.texts(css("{card} b"))
    tab.click(css(card))
    expect tab.texts(css("#gap .figure")) == promised
    expect number_in(score(tab, "peak")) <= -14.0 and number_in(score(tab, "hiss")) <= -54.5
    expect tab.count(css(".pin.peak, .pin.hiss")) == 0
    expect tab.texts(css(".offer[aria-pressed=true]")) == tab.texts(css(card))
  }
}

test "a suggestion is no longer ticked once the curve has been changed" {
  tab = open_tab("/")
  tab.click(css("#firm"))
  expect tab.count(css(".offer[aria-pressed=true]")) == 1
  tab.press_in("Point 3", "up")
  expect tab.count(css(".offer[aria-pressed=true]")) == 0
}

test "the advice names the limit that holds the voices down" {
  tab = open_tab("/")
  expect tab.has_text(css("#advice"), "Raise your noise limit")
  tab.type("Noise limit", "50")
  tab.press("enter")
  expect tab.value("Noise limit") == "-30" and not tab.has_text(css("#advice"), "Raise")
  tab.type("Ceiling", "-20")
  tab.press("enter")
  expect tab.has_text(css("#advice"), "Raise your ceiling")
}

test "a limit that's typed just before a card is clicked still counts" {
  tab = open_tab("/")
  tab.type("Ceiling", "-20")
  tab.click(css("#gentle"))
  expect tab.value("Ceiling") == "-20" and number_in(score(tab, "peak")) <= -20.0
}

test "when no settings are found, it says so and offers none" {
  tab = open_with("-78 Ana\n-80 Ben")
  expect tab.count(css(".offer")) == 0 and tab.has_text(css("#advice"), "No settings were found")
}

test "a card shows the curve that it sets, and the level that it brings a voice to" {
  tab = open_with("-30 -30 -30 Ana")
  thumbnail = tab.attribute(css("#firm polyline"), "points")
  expect thumbnail != tab.attribute(css("polyline.curve"), "points")
  expect tab.texts(css("#firm .facts > span")) == ["Voices at −19.0 dB"]
  tab.click(css("#firm"))
  expect thumbnail == tab.attribute(css("polyline.curve"), "points")
  expect tab.texts(css("#speakers tbody tr")) == ["Ana −30.0 −19.0 +11.0"]
}

test "the level on a card is halfway between the two speakers" {
  tab = open_with("-20 -20 Ana\n-30 -30 Ben")
  tab.click(css("#gentle"))
  after = tab.texts(css("#speakers tbody td:nth-child(3)")).map(text => number_in(text))
  promised =
    number_in(tab.texts(css("#gentle .facts > span:last-child"))[0].replace("Voices at ", ""))
  expect after[0] > after[1] + 3.0 and promised.is_near((after[0] + after[1]) / 2.0, 0.06)
}

test "settings that would leave nobody audible aren't offered" {
  tab = open_with("-20 -20 Ana\n-65 -65 -12 -65 pause\n-32 -32 Ben")
  expect tab.count(css(".offer")) == 3
  tab.type("Noise limit", "-78")
  tab.press("enter")
  expect tab.count(css(".offer")) == 0 and tab.has_text(css("#advice"), "keep everyone audible")
}

fn advice_with(readings: Str, ceiling: Str, noise: Str) -> Text {
  tab = open_with(readings)
  tab.type("Ceiling", ceiling)
  tab.type("Noise limit", noise)
  tab.press("enter")
  tab.texts(css("#advice"))[0]
}

fn noise_note(time: Str, level: Str) -> Text {
  " The loudest reading in a pause is at {time}, and comes in at {level} dB."
    + " If that's a cough or a bump, you can cut it out or mark it as speech."
}

test "the advice doesn't ask for a limit to be raised past its highest" {
  expect advice_with("-20 -20 Ana\n-65 -65 -12 -65 pause\n-32 -32 Ben", "-6", "-30")
    == "Each stays within both limits. Your noise limit holds the voices down, and can't go any higher."
      + noise_note("0:00.20", "−12.0")
}

test "with no settings found and both limits at their highest, it doesn't ask for more" {
  expect advice_with("-78 Ana\n-80 Ben", "0", "-30").ends_with("stay within both limits.")
}

test "where both limits hold the voices down, the advice names both" {
  expect advice_with("-60 pause\n-30 Ana", "-24", "-63.5")
    == "Each stays within both limits. Raise your ceiling and your noise limit and the voices can be louder."
      + noise_note("0:00.00", "−60.0")
}

test "a limit with half a decibel to spare isn't named" {
  expect advice_with("-60 pause\n-30 Ana", "-24", "-64")
    == "Each stays within both limits. Raise your noise limit and the voices can be louder."
      + noise_note("0:00.00", "−60.0")
}

fn talk_with(cough: Str) -> Text {
  "-20 -20 -20 -20 -20 Ana\n-62 -62 {cough} -62 pause\n-32 -32 -32 -32 -32 Ben"
}

const raise_noise_limit =
  "Each stays within both limits. Raise your noise limit and the voices can be louder."

test "the advice gives a cough's time and level, whether or not any settings are found" {
  tab = open_with(talk_with("-15"), step: 100)
  expect tab.texts(css(".offer")) == [
    "Gentle Gap 6.0 dB Voices at −55.5 dB",
    "Balanced Gap 3.2 dB Voices at −52.9 dB",
    "Firm Gap 1.4 dB Voices at −51.3 dB",
  ]
  expect tab.texts(css("#advice")) == [raise_noise_limit + noise_note("0:00.70", "−15.0")]
  tab.type("Noise limit", "-78")
  tab.press("enter")
  expect tab.count(css(".offer")) == 0
  expect tab.texts(css("#advice"))[0]
    .ends_with("Try raising one of them." + noise_note("0:00.70", "−15.0"))
}

test "the advice gives no time unless the noise limit is in the way" {
  expect open_with(talk_with("-62"), step: 100).texts(css("#advice"))
    == ["Each keeps every peak within your ceiling, and every pause within your noise limit."]
}

test "the advice gives no time when it's only about the ceiling" {
  expect advice_with(talk_with("-45"), "-24", "-30")
    == "Each stays within both limits. Raise your ceiling and the voices can be louder."
}

test "of two equal coughs, the advice gives the earlier" {
  expect open_with(talk_with("-30") + "\n-62 -30 -62 pause", step: 100).texts(css("#advice"))
    == [raise_noise_limit + noise_note("0:00.70", "−30.0")]
}

test "one cough in ten minutes is shown by a click or a key, and no setting changes" {
  set_time_limit(120s)
  exchange = "-20 Ana\n".repeat(10)
    + "-62 pause\n".repeat(5)
    + "-32 Ben\n".repeat(10)
    + "-62 pause\n".repeat(5)
  var lines = exchange.repeat(200).lines()
  lines[3012] = "-15 pause"
  tab = open_with(lines.join("\n"), step: 100)
  expect tab.texts(css("#advice")) == [raise_noise_limit + noise_note("5:01.20", "−15.0")]

  time = "Show the noise at 5:01.20"
  for key in ["", "enter", "space"] {
    expect in_view(tab) == (0, 6000)
    if key.is_empty() { tab.click(time) } else { tab.press_in(time, key) }
    expect in_view(tab) == (3002, 21)
    tab.click("Show all")
  }

  expect drawn_curve(tab) == first_curve and tab.is_disabled("Undo")
}

test "in a long pause, it's the cough that's shown, at the time that was pasted" {
  readings = List.filled_by(400, at => {
    said = if at < 5 { "-20 Ana" } else if at == 300 { "-15 pause" } else { "-62 pause" }
    "{7.0 + F64(at) / 16.0} {said}"
  })

  tab = open_with(readings.join("\n"))
  tab.click("Show the noise at 0:18.75")
  expect in_view(tab) == (284, 33)
}

test "the plot keeps its size as the time comes and goes, so a limit's drag isn't thrown off" {
  tab = open_tab("/")
  tab.resize(each(1100, 1500, 1700), 1000)
  height = tab.bounding_box(css("#levels")).height
  expect tab.count(css("#advice button")) == 1
  tab.type("Noise limit", "-30")
  tab.press("enter")
  expect tab.count(css("#advice button")) == 0 and tab.bounding_box(css("#levels")).height == height
}

// The cough is one sample in the first pause, whose reading comes in at -41.8 dB.
fn open_cough(tab: BrowserTab, threshold: Str) {
  var wav = talk()
  wav.samples[57_600] = 8192
  _ = verdict_on(tab, "cough.wav", wav.bytes())
  tab.type("Count as a pause below (dB)", threshold)
  tab.click("Use readings")
}

test "a sound file's cough can be cut out, or made speech by a lower threshold" {
  tab = open_tab("/")
  open_cough(tab, "-40")
  expect tab.texts(css("#advice"))[0].ends_with(
    " The loudest reading in a pause is at 0:01.20, and comes in at −41.8 dB. If that's a cough or"
      + " a bump, you can cut it out or open the file again with a lower threshold."
  )
  open_cough(tab, "-45")
  expect not tab.has_text(css("#advice"), "0:01.20")
}

test "the plot keeps its size as a sound file's longer advice comes and goes" {
  tab = open_tab("/")
  open_cough(tab, "-40")
  tab.resize(each(1000, 1100, 1500), 1000)
  height = tab.bounding_box(css("#levels")).height
  expect tab.count(css("#advice button")) == 1
  tab.type("Noise limit", "-30")
  tab.press("enter")
  expect tab.count(css("#advice button")) == 0 and tab.bounding_box(css("#levels")).height == height
}
