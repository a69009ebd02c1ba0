// What the page shows and downloads, for the page tests to read back.
import csv
import test_tabs { BrowserTab, becomes_true, css, role }
import ./sounds { Wav, read_wav }

// What the open dialog makes of a paste or a file, a line at a time.
pub fn verdict(tab: BrowserTab) -> List<Text> { tab.texts(css(".verdict p, .verdict li")) }

pub fn score(tab: BrowserTab, name: Str) -> Text { tab.texts(css("#{name} .figure"))[0] }

pub fn number_in(figure: Str) -> F64 {
  figure.replace("−", "-").replace(" dB", "").to_float() else panic("{figure} isn't a number")
}

// The curve as it's drawn, as each point's decibels in and out.
pub fn drawn_curve(tab: BrowserTab) -> Text {
  corners = tab.attribute(css("polyline.curve"), "points") else panic("there's no curve")
  corners.split(' ')
    .list()
    .map(corner => {
      (x, y) = corner.cut(',')
      "{((x.to_float() else 0.0) - 360.0) / 4.0}:{(10.0 - (y?.to_float() else 0.0)) / 4.0}"
    })
    .join(" ")
}

// What `drawn_curve` gives on a first visit.
pub const first_curve = "-80:-70 -60:-42 -40:-27 -20:-17 0:-12"

// The first reading in view, and how many there are.
pub fn in_view(tab: BrowserTab) -> (Int, Int) {
  box = tab.attribute(role(:img, "Levels over time"), "viewBox") else panic("there's no plot")
  numbers = box.words().list().filter_map(word => word.to_int())
  (numbers[0], numbers[2])
}

// What a screen reader says of the zoom slider's two ends.
pub fn spoken_ends(tab: BrowserTab) -> List<Text> {
  ["Start of the view", "End of the view"].map(end => {
    tab.attribute(end, "aria-valuetext") else tab.value(end)
  })
}

// Downloads the levels as they are now. The first row is the heading.
pub fn downloaded_rows(tab: BrowserTab) -> List<Text> {
  count = tab.downloads().size
  tab.click("Download levels")
  csv.rows(tab.downloads()[count].text(), ',').map(cells => cells.join(","))
}

pub fn levels_after(tab: BrowserTab) -> List<Text> {
  downloaded_rows(tab)[1..].map(row => Text(row.cut_last(',').1 else panic("a row has four cells")))
}

// Downloads the sound as it is now.
pub fn downloaded_sound(tab: BrowserTab) -> Wav {
  count = tab.downloads().size
  tab.click("Download sound")
  expect becomes_true(10s, () => tab.downloads().size > count)
  read_wav(tab.downloads()[count].body)
}
