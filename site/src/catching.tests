// What "Catch peaks" does to the page.
import test_tabs { BrowserTab, css, open_tab }
import ./helpers/results { downloaded_rows, downloaded_sound, levels_after, score }
import ./helpers/sounds { has_knock, is_buzz, talk_with_knock }
import ./helpers/steps { open_with_caught_knock, open_with_curve, up_six, up_twelve, use_readings }

with test_tabs

// The curve gives 6 dB, and the readings are 100 ms apart.
fn open_catching(readings: Str) -> BrowserTab {
  tab = open_with_curve(up_six, attack: 10)
  use_readings(tab, readings, step: 100)
  tab.click("Catch peaks")
  tab
}

fn caught(tab: BrowserTab) -> Text { tab.texts(css("#caught"))[0] }

fn has_no_flags(tab: BrowserTab) -> Bool {
  tab.is_visible("No word is swallowed, and nothing goes over your limits.")
    and tab.count(css(".pin")) == 0
}

test "a knock is caught at the ceiling, and the voices keep their gain" {
  tab = open_with_caught_knock(up_six)
  expect caught(tab) == "1 reading caught, losing 6.0 dB."
  expect score(tab, "peak") == "−6.0 dB" and has_no_flags(tab)
  expect tab.attribute(css("path.peaks"), "d")
    == "M0 13.99H50V56H75V26H100V6H101V26H125V56H150V80H0Z"
  expect tab.attribute(css(".applied"), "d") == "M0 -6H100V-0.02H101V-6H150V0H0Z"
  expect downloaded_rows(tab)[101] == "2.000,Quieter voice,-30.50,-30.48"
  samples = downloaded_sound(tab).samples
  expect has_knock(samples, 16_421, 824) and is_buzz(samples[..48_000], 6538)

  // The glides are outside the knock's reading, and take 5 ms.
  expect is_buzz(samples[72_000..95_760], 1642) and is_buzz(samples[97_200..120_000], 1642)
  for at in [95_880, 97_080] { expect (samples[at] - (824 + 1642) / 2).abs() <= 3 }
}

test "a knock that would clip is caught, so that no sample is held" {
  tab = open_with_caught_knock(up_twelve)
  expect caught(tab) == "1 reading caught, losing 12.0 dB."
  samples = downloaded_sound(tab).samples
  expect samples[96_000] == 16_421 and is_buzz(samples[..48_000], 13_045)
  expect tab.texts(css("#outcome")) == ["Downloaded knock-leveled.wav."]
  tab.click("Catch peaks")
  expect downloaded_sound(tab).samples[96_000] == 32_767
  expect tab.has_text(css("#outcome"), "1 sample was held at full scale.")
}

test "a lower ceiling catches a whole voice too" {
  tab = open_with_caught_knock(up_twelve)
  tab.type("Ceiling", "-12")
  tab.press("enter")
  expect caught(tab) == "51 readings caught, losing up to 18.0 dB."
  expect score(tab, "gap") == "8.3 dB" and score(tab, "peak") == "−12.0 dB" and has_no_flags(tab)
  samples = downloaded_sound(tab).samples
  expect is_buzz(samples[..48_000], 8221) and has_knock(samples, 8230, 413)
}

test "a pasted reading is caught if it's over the ceiling, and not if it's exactly at it" {
  tab = open_catching("-20 -8 -12 Ana\n-32 Ben")
  expect caught(tab) == "1 reading caught, losing 4.0 dB." and score(tab, "gap") == "17.3 dB"
  expect levels_after(tab) == ["-14.00", "-6.00", "-6.00", "-26.00"]
  tab.click("Catch peaks")
  expect caught(tab) == "Turns down just what would go over your ceiling."
  expect score(tab, "gap") == "18.7 dB" and score(tab, "peak") == "−2.0 dB"
}

test "a beginning that's caught isn't swallowed" {
  tab = open_catching("-62 pause\n-7 -20 -20 Ana")
  expect levels_after(tab) == ["-56.00", "-6.00", "-14.00", "-14.00"]
  expect caught(tab) == "1 reading caught, losing 5.0 dB."
  expect score(tab, "swallowed") == "0" and has_no_flags(tab)
}

test "the least loss doesn't read as none" {
  expect caught(open_catching("-11.99 Ana")) == "1 reading caught, losing 0.1 dB."
}

test "a made-up conversation's peaks are caught, and its swallowed beginnings stay as they were" {
  tab = open_tab("/")
  tab.type("Ceiling", "-20")
  tab.press("enter")
  swallowed = css("#flags tbody tr:has(.swallowed)")
  at_first = tab.texts(swallowed)
  expect at_first.size > 0 and tab.count(css(".pin.peak")) > 0
  tab.click("Catch peaks")
  expect score(tab, "peak") == "−20.0 dB" and tab.count(css(".pin.peak")) == 0
  expect tab.texts(swallowed) == at_first
}

test "a straight curve catches nothing, and the page says so and flags the peak" {
  tab = open_catching("-20 -2 Ana")
  tab.click("Straighten")
  expect caught(tab) == "No readings caught. A straight curve changes nothing."
  expect levels_after(tab) == ["-20.00", "-2.00"] and tab.count(css(".pin.peak")) == 1
}

fn offers_and_advice(tab: BrowserTab) -> (List<Text>, List<Text?>) {
  curves = ["gentle", "balanced", "firm"].map(it => tab.attribute(css("#{it} polyline"), "points"))
  (tab.texts(css(".offer, #advice")), curves)
}

test "the switch changes no suggestion or advice, and a suggestion leaves it on" {
  tab = open_with_caught_knock(up_six)
  offered = offers_and_advice(tab)
  tab.click("Catch peaks")
  expect offers_and_advice(tab) == offered
  tab.click("Catch peaks")
  for card in ["#gentle", "#balanced", "#firm"] {
    tab.click(css(card))
    expect tab.is_checked("Catch peaks") and caught(tab) == "No readings caught."
    expect tab.texts(css(".offer[aria-pressed=true]")) == tab.texts(css(card))
    expect offers_and_advice(tab) == offered
  }
}

fn last_line_copied(tab: BrowserTab) -> Text {
  tab.click("Copy settings")
  tab.copied()?.lines().last() else panic("nothing was copied")
}

test "the switch is a step for Undo, is copied with the settings, and is there after a reload" {
  tab = open_with_caught_knock(up_six)
  expect last_line_copied(tab) == "Catch peaks at -6.0 dB"
  if each(false, true) { tab.click("Undo") } else { tab.press_in("Catch peaks", "ctrl+z") }
  expect not tab.is_checked("Catch peaks") and score(tab, "peak") == "0.0 dB"
  expect last_line_copied(tab) == "  0.0 dB in, 0.0 dB out"
  tab.click("Redo")
  tab.reload()
  expect tab.is_checked("Catch peaks") and caught(tab) == "1 reading caught, losing 6.0 dB."
}

test "the panel keeps its height whatever it says, so that a drag beside it isn't thrown off" {
  tab = open_catching("-1 Ana\n".repeat(1200))
  tab.resize(each(320, 1000, 1500), 1000)
  expect caught(tab) == "1,200 readings caught, losing up to 6.0 dB."
  height = tab.bounding_box(css("#timing")).height
  tab.type("Ceiling", "0")
  tab.press("enter")
  expect caught(tab) == "No readings caught." and tab.bounding_box(css("#timing")).height == height
  for button in ["Straighten", "Catch peaks"] {
    tab.click(button)
    expect tab.bounding_box(css("#timing")).height == height
  }
}
