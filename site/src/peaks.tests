// With a sound file, the ceiling goes by each reading's peak.
import test_tabs { BrowserTab, css }
import ./helpers/results { downloaded_rows }
import ./helpers/sounds { left_only, talk, talk_with_knock }
import ./helpers/steps { open_with_curve, up_six, use_file, use_readings }

with test_tabs

fn open_with_knock() -> BrowserTab {
  tab = open_with_curve(up_six)
  use_file(tab, "knock.wav", talk_with_knock().bytes())
  tab
}

test "one loud sample is the highest peak, and is flagged, plotted and advised on" {
  tab = open_with_knock()
  expect tab.texts(css("#peak dd")) == ["0.0 dB", "6.0 dB over your ceiling"]
  expect tab.texts(css("#flags tbody tr:has(button)"))
    == ["0:01.50 Over the ceiling A word from Quieter voice goes 6.0 dB over your ceiling"]
  expect tab.attribute(css("path.peaks"), "d")
    == "M0 13.99H50V56H75V26H100V0.02H101V26H125V56H150V80H0Z"
  expect tab.attribute(css(".excess.ceiling"), "d") == "M0 6H100V0.02H101V6H150V6H0Z"
  expect tab.has_text(css("#advice"), "Raise your ceiling")
  tab.point_at(css("#levels > svg"), 100.5, 40.0)
  expect tab.texts(css(".readout")) == ["0:02.00 Quieter voice −30.5 → −24.5 dB, peak 0.0"]
  expect downloaded_rows(tab)[101] == "2.000,Quieter voice,-30.50,-24.50"
}

test "a peak on one channel stands over the level of both" {
  tab = open_with_curve(up_six)
  use_file(tab, "left.wav", left_only().bytes())
  expect tab.texts(css("#speakers tbody tr")) == ["Voice −23.0 −17.0 +6.0"]
  expect tab.texts(css("#peak dd"))[0] == "−14.0 dB"
}

test "a reload keeps the file's name, the figures, the flags and the suggestions" {
  tab = open_with_knock()
  shown = css("option:checked, .scores dd, #flags tbody tr, .offer, #advice")
  at_first = tab.texts(shown)
  tab.reload()
  expect at_first[0] == "knock.wav" and tab.texts(shown) == at_first
}

test "pasted readings take a file's place, and have no peaks of their own" {
  tab = open_with_knock()
  use_file(tab, "talk.wav", talk().bytes())
  expect tab.is_visible("Download sound")
  use_readings(tab, "-20 Ana\n-32 Ben")
  expect tab.texts(css("#peak dd"))[0] == "−14.0 dB" and tab.count(css(".peaks")) == 0
  expect tab.texts(css("option:checked")) == ["Your readings"]
  expect not tab.is_visible("Download sound") and tab.count(css("#reopen")) == 0
}
