import test_tabs { BrowserTab, css, open_tab, role }
import ../helpers/results { verdict }
import ../helpers/steps { open_with, paste_readings, short_talk }

with test_tabs

test "pasted readings are described, used, and still there after a look at another conversation" {
  tab = open_tab("/")
  tab.click("Paste readings")
  expect tab.is_disabled("Use readings")
  tab.paste("Readings", short_talk)
  expect verdict(tab)
    == ["8 readings, lasting 0:00.80", "Ana at −16.0 dB", "Ben at −36.0 dB", "Pauses at −62.0 dB"]
  tab.click("Use readings")
  expect tab.count(role(:dialog)) == 0
  tab.type("Conversation", "A shy guest")
  expect tab.has_text(css(".legend"), "Theo")
  tab.type("Conversation", "Your readings")
  expect tab.texts(css(".legend li")) == ["Before", "Ana", "Ben", "Pauses"]
}

test "a mistake is pointed out, and canceling leaves the earlier readings" {
  tab = open_with(short_talk)
  tab.click("Paste readings")
  tab.type("Readings", "-20 -2o")
  expect tab.is_visible("Line 1: “-2o” isn't a number.") and tab.is_disabled("Use readings")
  tab.click("Cancel")
  expect tab.has_text(css(".legend"), "Ben")
  tab.click("Paste readings")
  expect tab.value("Readings") == short_talk
}

test "bare levels get a step and a threshold, which can be changed" {
  tab = open_tab("/")
  paste_readings(tab, "-60 -20 -22 -60 -50 -60 -36 -38", step: 500)
  expect tab.value("Count as a pause below (dB)") == "-54"
  tab.type("Count as a pause below (dB)", "-45")
  tab.press("tab")
  expect verdict(tab) == [
    "8 readings, lasting 0:04.00",
    "Louder voice at −21.0 dB",
    "Quieter voice at −37.0 dB",
    "Pauses at −57.5 dB",
  ]
  tab.type("Milliseconds between readings", each("", "0"))
  tab.click("Use readings")
  expect tab.count(role(:dialog)) == 1
}

test "a text file can be dropped, but audio can't" {
  tab = open_tab("/")
  tab.add_file("talk.csv", "text/csv", short_talk.bytes)
  tab.add_file("talk.mp3", "audio/mpeg", [255, 251, 144])
  tab.click("Paste readings")
  tab.drop_files("Readings", ["talk.mp3"])
  expect tab.has_text(css(".verdict"), "That isn't a text file.")
  tab.drop_files("Readings", ["talk.csv"])
  expect tab.texts(css(".verdict p")) == ["8 readings, lasting 0:00.80"]
}

test "a stray Escape doesn't throw away readings that were marked by hand" {
  tab = open_tab("/")
  tab.click("Paste readings")
  tab.type("Readings", "-20 Ana\n-60 pause")
  tab.press("escape")
  expect tab.is_visible("Discard these readings?")
  tab.click("Keep editing")
  expect tab.value("Readings") == "-20 Ana\n-60 pause"
  tab.press("escape")
  tab.click("Discard")
  expect tab.count(css("dialog")) == 0 and tab.has_text(css(".legend"), "Theo")
}

type Entry = untouched | typed | pasted | dropped

test "only Cancel leaves new readings behind without asking" {
  set_time_limit(120s)
  (entry, by_reload) = (each(Entry.all), each(false, true))
  tab = open_with(short_talk)
  tab.add_file("more.txt", "text/plain", "-30 Cy".bytes)
  tab.click("Paste readings")
  match entry {
    :untouched => {}
    :typed => tab.type("Readings", "-30 Cy, with a slip: -3")
    :pasted => tab.paste("Readings", "-30 Cy\n")
    :dropped => tab.drop_files("Readings", ["more.txt"])
  }

  if by_reload { tab.reload() } else { tab.press("escape") }
  was_asked = tab.browser_messages() == ["Leave site?"] or tab.is_visible("Discard these readings?")
  expect was_asked == (entry != :untouched)
}

fn verdict_on_paste(readings: Str) -> List<Text> {
  tab = open_tab("/")
  paste_readings(tab, readings)
  verdict(tab)
}

test "a name loses a “dB” and can't begin with a digit, and a full-width minus isn't read" {
  expect verdict_on_paste("-20 Ana DB\n-30 Ana")
    == ["2 readings, lasting 0:00.10", "Ana at −25.0 dB"]
  expect verdict_on_paste("-20 1st guest\n-30 Ana") == ["Line 1: “1st” isn't a number."]
  expect verdict_on_paste("－20 Ana\n-22 Ben") == ["1 reading, lasting 0:00.05", "Ben at −22.0 dB"]
}

fn open_text_file(tab: BrowserTab, name: Str, bytes: [u8]) {
  tab.add_file(name, "text/plain", bytes)
  tab.type(css("dialog input[type=file]"), name)
}

test "a text file replaces what was typed, unless it isn't in UTF-8 or is over 4 MB" {
  set_time_limit(120s)
  tab = open_tab("/")
  paste_readings(tab, "-1 Typed")
  open_text_file(tab, "wide.txt", concat([[0xff, 0xfe], "-20 Ana".bytes.flat_map(it => [it, 0])]))
  expect verdict(tab)[0].starts_with("That isn't a text file.")
  expect tab.value("Readings") == "-1 Typed"
  open_text_file(tab, "over.txt", "-20 Ana".pad_end(4_000_001))
  expect verdict(tab)[0].starts_with("That file is too large to be a list of levels.")
  expect tab.value("Readings") == "-1 Typed"
  open_text_file(tab, "largest.txt", "-20 Ana".pad_end(4_000_000))
  expect verdict(tab) == ["1 reading, lasting 0:00.05", "Ana at −20.0 dB"]
  expect tab.count(css("dialog")) == 1 and tab.browser_messages().is_empty()
}
