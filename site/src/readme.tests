// The examples in README.md run as they're shown there.
import test_tabs { BrowserTab, css, open_tab }
import ./helpers/results { score, verdict }
import ./helpers/steps { paste_readings }

with test_tabs

const readings = """
  -18 -16 -20 -18 Maya
  -62 -62 -62 -62 pause
  -32 -30 -34 -32 Theo
  -62 -62 -62 -62 pause
  """

fn figures(tab: BrowserTab) -> List<Text> {
  ["gap", "peak", "hiss", "swallowed"].map(name => score(tab, name))
}

test "Balanced brings Maya and Theo closer, and clears the first curve's flags" {
  tab = open_tab("/")
  paste_readings(tab, readings, step: 100)
  expect verdict(tab) == [
    "16 readings, lasting 0:01.60",
    "Maya at −18.0 dB",
    "Theo at −32.0 dB",
    "Pauses at −62.0 dB",
  ]
  tab.click("Use readings")
  expect figures(tab) == ["6.2 dB", "−16.0 dB", "−47.0 dB", "0"]
  expect tab.is_visible("was 14.0 dB") and tab.count(css(".pin.hiss")) == 2
  tab.click(css("#balanced"))
  expect figures(tab) == ["3.7 dB", "−16.3 dB", "−51.6 dB", "0"] and tab.count(css(".pin")) == 0
}

test "a level with a full-width minus can become part of a name" {
  tab = open_tab("/")
  paste_readings(tab, "-20 －21 Ana")
  expect verdict(tab) == ["1 reading, lasting 0:00.05", "－21 Ana at −20.0 dB"]
}
