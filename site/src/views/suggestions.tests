import test_tabs { BrowserTab, css, open_tab }
import ./paste_dialog { open_with }

with test_tabs

pub fn number_in(figure: Str) -> F64 {
  figure.replace("−", "-").replace(" dB", "").to_float() else panic("{figure} isn't a number")
}

fn score(tab: BrowserTab, name: Str) -> F64 { number_in(tab.texts(css("#{name} .figure"))[0]) }

test "a suggestion does what its card says, within the limits that were typed" {
  set_time_limit(120s)
  tab = open_tab("/")
  tab.type("Conversation", each("A shy guest", "A caller on a bad line", "Three friends, one loud"))
  tab.type("Ceiling", "-14")
  tab.type("Noise limit", "-54.5")
  tab.press("enter")
  for card in ["#gentle", "#balanced", "#firm"] {
    promised = tab.texts(css("{card} b"))
    tab.click(css(card))
    expect tab.texts(css("#gap .figure")) == promised
    expect score(tab, "peak") <= -14.0 and score(tab, "hiss") <= -54.5
    expect tab.count(css(".pin.peak, .pin.hiss")) == 0
    expect tab.texts(css(".offer[aria-pressed=true]")) == tab.texts(css(card))
  }
}

test "a suggestion is no longer ticked once the curve has been changed" {
  tab = open_tab("/")
  tab.click(css("#firm"))
  expect tab.count(css(".offer[aria-pressed=true]")) == 1
  tab.press_in("Point 3", "up")
  expect tab.count(css(".offer[aria-pressed=true]")) == 0
}

test "the advice names the limit that holds the voices down" {
  tab = open_tab("/")
  expect tab.has_text(css("#advice"), "Raise your noise limit")
  tab.type("Noise limit", "50")
  tab.press("enter")
  expect tab.value("Noise limit") == "-30" and not tab.has_text(css("#advice"), "Raise")
  tab.type("Ceiling", "-20")
  tab.press("enter")
  expect tab.has_text(css("#advice"), "Raise your ceiling")
}

test "a limit that's typed just before a card is clicked still counts" {
  tab = open_tab("/")
  tab.type("Ceiling", "-20")
  tab.click(css("#gentle"))
  expect tab.value("Ceiling") == "-20" and score(tab, "peak") <= -20.0
}

test "when no settings are found, it says so and offers none" {
  tab = open_with("-78 Ana\n-80 Ben")
  expect tab.count(css(".offer")) == 0 and tab.has_text(css("#advice"), "No settings were found")
}

test "a card shows the curve that it sets, and the level that it brings a voice to" {
  tab = open_with("-30 -30 -30 Ana")
  thumbnail = tab.attribute(css("#firm polyline"), "points")
  expect thumbnail != tab.attribute(css("polyline.curve"), "points")
  expect tab.texts(css("#firm .facts > span")) == ["Voices at −19.0 dB"]
  tab.click(css("#firm"))
  expect thumbnail == tab.attribute(css("polyline.curve"), "points")
  expect tab.texts(css("#speakers tbody tr")) == ["Ana −30.0 −19.0 +11.0"]
}

test "the level on a card is halfway between the two speakers" {
  tab = open_with("-20 -20 Ana\n-30 -30 Ben")
  tab.click(css("#gentle"))
  after = tab.texts(css("#speakers tbody td:nth-child(3)")).map(text => number_in(text))
  promised =
    number_in(tab.texts(css("#gentle .facts > span:last-child"))[0].replace("Voices at ", ""))
  expect after[0] > after[1] + 3.0 and promised.is_near((after[0] + after[1]) / 2.0, 0.06)
}

test "settings that would leave nobody audible aren't offered" {
  tab = open_with("-20 -20 Ana\n-65 -65 -12 -65 pause\n-32 -32 Ben")
  expect tab.count(css(".offer")) == 3
  tab.type("Noise limit", "-78")
  tab.press("enter")
  expect tab.count(css(".offer")) == 0 and tab.has_text(css("#advice"), "keep everyone audible")
}

fn advice_with(readings: Str, ceiling: Str, noise: Str) -> Text {
  tab = open_with(readings)
  tab.type("Ceiling", ceiling)
  tab.type("Noise limit", noise)
  tab.press("enter")
  tab.texts(css("#advice"))[0]
}

test "the advice doesn't ask for a limit to be raised past its highest" {
  expect advice_with("-20 -20 Ana\n-65 -65 -12 -65 pause\n-32 -32 Ben", "-6", "-30")
    == "Each stays within both limits. Your noise limit holds the voices down, and can't go any higher."
}

test "with no settings found and both limits at their highest, it doesn't ask for more" {
  expect advice_with("-78 Ana\n-80 Ben", "0", "-30").ends_with("stay within both limits.")
}

test "where both limits hold the voices down, the advice names both" {
  expect advice_with("-60 pause\n-30 Ana", "-24", "-63.5")
    == "Each stays within both limits. Raise your ceiling and your noise limit and the voices can be louder."
}

test "a limit with half a decibel to spare isn't named" {
  expect advice_with("-60 pause\n-30 Ana", "-24", "-64")
    == "Each stays within both limits. Raise your noise limit and the voices can be louder."
}
