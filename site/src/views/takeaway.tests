import test_tabs { BrowserTab, open_tab }
import ../helpers/results { downloaded_rows }
import ../helpers/steps { open_with }

with test_tabs

test "through a straight curve, every reading is downloaded as it was pasted" {
  tab = open_with("-23.45 0 Ana\n-101.07 pause\n-30 =Ben")
  tab.click("Straighten")
  tab.type("Reacts in", each("0", "14"))
  expect downloaded_rows(tab) == [
    "seconds,who,before_db,after_db",
    "0.000,Ana,-23.45,-23.45",
    "0.050,Ana,0.00,0.00",
    "0.100,pause,-101.07,-101.07",
    "0.150,'=Ben,-30.00,-30.00",
  ]
}

test "the download has the processed level" {
  tab = open_with("-40 Ana")
  expect downloaded_rows(tab)[1] == "0.000,Ana,-40.00,-27.00"
}

test "the settings that are copied are those on the page" {
  tab = open_tab("/")
  tab.type("Lets go in", "5")
  tab.click("Copy settings")
  expect (tab.copied() else "").starts_with(
    "Attack: 10 ms\nRelease: 100 ms\nCurve:\n  -80.0 dB in, -70.0 dB out"
  )
  expect tab.is_visible("The settings are on your clipboard.")
}
