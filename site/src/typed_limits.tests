// What becomes of a limit that's typed.
import test_tabs { BrowserTab, css, open_tab }
import ./helpers/results { downloaded_sound }
import ./helpers/steps { open_with_caught_knock, up_twelve }

with test_tabs

// Returns what the field then shows, which has to be what's on the plot.
fn enter(tab: BrowserTab, label: Str, text: Str) -> F64 {
  tab.type(label, text)
  tab.press("enter")
  shown = tab.value(label).to_float() else panic("the field has no number")
  expect tab.texts(css(".limit")).has("{label} {shown.to_fixed(1).replace("-", "−")}")
  shown
}

test "a limit goes to the lower half decibel, or to the nearest end of its range" {
  tab = open_tab("/")
  expect ["-6.2", "-6.3", "-6", "2", "-30"].map(text => enter(tab, "Ceiling", text))
    == [-6.5, -6.5, -6.0, 0.0, -24.0]
  expect enter(tab, "Noise limit", "-50.2") == -50.5
}

test "however near a half decibel it is, a limit never ends up higher than it was typed" {
  tab = open_tab("/")
  (label, whole) = each(("Ceiling", 0), ("Ceiling", 23), ("Noise limit", 30), ("Noise limit", 77))
  for fraction in ["000001", "004", "24", "4999", "5", "5001", "74", "9999"] {
    typed = "-{whole}.{fraction}"
    excess = (typed.to_float() else panic("it's a number")) - enter(tab, label, typed)
    expect 0.0 <= excess < 0.5
  }
}

test "a knock is caught under a ceiling that's typed between two half decibels" {
  tab = open_with_caught_knock(up_twelve)
  tab.type("Ceiling", "-0.1")
  tab.press("enter")
  expect (downloaded_sound(tab).samples[96_000] - 30_932).abs() <= 1
    and tab.value("Ceiling") == "-0.5"
}
