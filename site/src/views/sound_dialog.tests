import test_tabs { BrowserTab, becomes_true, css, open_blank_tab, open_tab, role, wait }
import ../helpers/results { downloaded_sound, drawn_curve, verdict }
import ../helpers/sounds { Wav, buzz, long_buzz, talk, talk_with_knock }
import ../helpers/steps { drop_file, open_with, short_talk, use_file, verdict_on }

with test_tabs

fn saved(tab: BrowserTab) -> List<Text?> {
  ["readings", "choice", "setup"].map(key => tab.stored(:local, key))
}

test "a chosen file is measured and described, and then replaces the readings but no setting" {
  tab = open_with(short_talk)
  curve = drawn_curve(tab)
  tab.add_file("talk.wav", "audio/wav", talk().bytes())
  tab.type(css(".masthead input[type=file]"), "talk.wav")
  wait(1s)
  expect verdict(tab) == [
    "150 readings, lasting 0:03.00",
    "Louder voice at −20.0 dB",
    "Quieter voice at −32.0 dB",
    "Pauses at −62.0 dB",
  ]
  tab.click("Use readings")
  expect tab.texts(css("#gap dd"))[1] == "was 12.0 dB" and drawn_curve(tab) == curve
  expect tab.texts(css("option:checked")) == ["talk.wav"] and tab.is_disabled("Undo")
  tab.click("Paste readings")
  expect tab.value("Readings") == ""
}

test "the threshold can be changed, and is remembered for the same file alone" {
  tab = open_tab("/")
  _ = verdict_on(tab, "talk.wav", talk().bytes())
  expect tab.value("Count as a pause below (dB)") == "-56"
  tab.type("Count as a pause below (dB)", "-25")
  tab.press("tab")
  expect tab.texts(css(".verdict li")) == ["Voice at −20.0 dB", "Pauses at −47.0 dB"]
  tab.click("Use readings")
  tab.reload()
  expect tab.texts(css(".legend li")).has("Voice")
  _ = verdict_on(tab, "talk.wav", talk().bytes())
  expect tab.value("Count as a pause below (dB)") == "-25"
  tab.click("Cancel")
  _ = verdict_on(tab, "talk.wav", talk_with_knock().bytes())
  expect tab.value("Count as a pause below (dB)") == "-56"
}

test "a refusal says why and what's accepted, and changes nothing" {
  tab = open_with(short_talk)
  at_first = saved(tab)
  for (bytes, reason) in [
    (concat(["ID3", List.filled(99, u8(255))]), "It isn't a WAV file."),
    (Wav { samples: [1], bits: 8 }.bytes(), "It's 8-bit."),
    (Wav { samples: [1], bits: 32, code: 3 }.bytes(), "Its samples are floating-point."),
    (Wav { samples: [1, 2, 3], channels: 3 }.bytes(), "It has 3 channels."),
    (Wav { samples: [] }.bytes(), "It has no samples."),
  ] {
    expect verdict_on(tab, "odd.wav", bytes) == ["{reason} {accepted}"]
    expect tab.is_disabled("Use readings")
    tab.click("Cancel")
  }

  expect saved(tab) == at_first and tab.has_text(css(".legend"), "Ben")
}

test "opening shows its progress, and canceling it at any point changes nothing" {
  tab = open_with(short_talk)
  at_first = saved(tab)
  drop_file(tab, "long.wav", long_buzz())
  expect becomes_true(1s, () => tab.attribute(css("progress"), "value") != "0")
  wait(each(0s, 5s))
  if each(false, true) { tab.press("escape") } else { tab.click("Cancel") }
  wait(5s)
  expect tab.count(role(:dialog)) == 0 and saved(tab) == at_first
}

test "a file that's dropped while another is being measured takes its place" {
  tab = open_tab("/")
  drop_file(tab, "long.wav", long_buzz())
  tab.add_file("talk.wav", "audio/wav", talk().bytes())
  tab.drop_files(css("dialog h2"), ["talk.wav"])
  wait(5s)
  expect tab.texts(css("dialog h2, .verdict p"))
    == ["Open talk.wav", "150 readings, lasting 0:03.00"]
}

test "a text file that's dropped in the paste dialog isn't taken for a sound" {
  tab = open_tab("/")
  tab.add_file("talk.csv", "text/csv", short_talk.bytes)
  tab.click("Paste readings")
  tab.drop_files("Readings", ["talk.csv"])
  expect tab.texts(css("dialog h2")) == ["Paste level readings"]
}

test "readings that the last version of the page saved still open" {
  tab = open_blank_tab()
  tab.store(:local, "choice", `"own"`)
  tab.store(:local, "readings", `{"text":"-60 -20 -50","step":500,"pause_below":-4500}`)
  tab.visit("/")
  expect tab.texts(css("#speakers tbody td:nth-child(2)")) == ["−20.0", "−55.0"]
}

test "a file's readings that the last version of the page saved still open" {
  tab = open_blank_tab()
  saved_file = `{"text":"","step":50,"marked":{"episode":{"name":"a.wav","step":20,"measurements":`
    + `[{"level":-2000,"peak":-1999},{"level":-6201,"peak":-6200}]},"pause_below":-5600}}`
  tab.store(:local, "choice", `"own"`)
  tab.store(:local, "readings", saved_file)
  tab.visit("/")
  expect tab.texts(css("#speakers tbody td:nth-child(2)")) == ["−20.0", "−62.0"]
  expect tab.has_text(css("#reopen"), "Open a.wav again")
}

test "the same file can be chosen again, and a long name fits a phone" {
  (tab, long_name) = (open_tab("/"), "episode_twelve_".repeat(6) + ".wav")
  tab.resize(360, 800)
  tab.add_file(long_name, "audio/wav", Wav { samples: buzz(823, 960) }.bytes())
  for button in ["Cancel", "Use readings"] {
    tab.type(css(".masthead input[type=file]"), long_name)
    wait(1s)
    expect not tab.overflows_horizontally(css("dialog"))
    tab.click(button)
  }

  tab.click("Download sound")
  wait(1s)
  expect not tab.overflows_horizontally(css("html"))
  tab.reload()
  expect tab.has_text(css("#reopen"), long_name) and not tab.overflows_horizontally(css("html"))
}

test "a file that has been renamed starts with the guess" {
  (tab, threshold) = (open_tab("/"), "Count as a pause below (dB)")
  _ = verdict_on(tab, "talk.wav", talk().bytes())
  tab.type(threshold, "-45")
  tab.click("Use readings")
  tab.reload()
  _ = verdict_on(tab, "other.wav", talk().bytes())
  expect tab.value(threshold) == "-56"
  tab.click("Cancel")
  _ = verdict_on(tab, "talk.wav", talk().bytes())
  expect tab.value(threshold) == "-45"
}

test "a header that gives the sound no size is refused, though the samples are there" {
  var bytes = talk().bytes()
  bytes.store_le32(40, 0)
  expect verdict_on(open_tab("/"), "talk.wav", bytes) == ["It has no samples. {accepted}"]
}

test "a file leaves nothing of the paste that it replaces, and outlasts a canceled one" {
  tab = open_with("-60 -20 -50", step: 500)
  use_file(tab, "talk.wav", talk().bytes())
  tab.click("Paste readings")
  expect tab.value("Readings") == ""
  tab.type("Readings", "-20 Ana")
  expect tab.value("Milliseconds between readings") == "50"
  tab.click("Cancel")
  listed = tab.texts(css("option"))
  expect listed.has("talk.wav") and not listed.has("Your readings")
  expect downloaded_sound(tab).samples.size == 144_000
  expect tab.downloads()[0].name == "talk-leveled.wav"
}
