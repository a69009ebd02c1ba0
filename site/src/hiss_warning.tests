// The dialogs warn when what they count as speech may be hiss.
import random
import test_tabs { BrowserTab, css, open_tab }
import ./helpers/sounds { Wav, buzz, talk }
import ./helpers/steps { paste_readings, verdict_on }

with test_tabs

const threshold = "Count as a pause below (dB)"

fn warnings(tab: BrowserTab) -> List<Text> { tab.texts(css("dialog [role=status] .warning")) }

fn warning(time: Str, level: Str) -> Text {
  "From {time}, what counts as speech is very quiet, at {level} dB on average. "
    + "This may be hiss, which your noise limit won't cover unless you raise the threshold."
}

test "hiss that comes after dithered silence is warned of, until the threshold is raised" {
  tab = open_tab("/")
  dither = List.filled_by(24_000, at => [1, -1, 0, 0, 0, 0, 0, 0][at % 8])
  _ = verdict_on(tab, "dither.wav", Wav { samples: dither + talk().samples }.bytes())
  expect tab.value(threshold) == "-90.5" and warnings(tab) == [warning("0:01.50", "−62.0")]
  tab.type(threshold, "-56")
  expect warnings(tab).is_empty()
  expect tab.texts(css(".verdict li"))[..2]
    == ["Louder voice at −20.0 dB", "Quieter voice at −32.0 dB"]
  tab.click("Cancel")
  _ = verdict_on(tab, "talk.wav", talk().bytes())
  expect warnings(tab).is_empty()
}

test "a guest's noisier room is warned of, and the readings can still be accepted" {
  tab = open_tab("/")
  samples = buzz(3277, 48_000) + buzz(13, 24_000) + buzz(823, 48_000) + buzz(52, 24_000)
  _ = verdict_on(tab, "rooms.wav", Wav { samples }.bytes())
  expect tab.value(threshold) == "-62" and warnings(tab) == [warning("0:02.50", "−56.0")]
  tab.click("Use readings")
  expect tab.texts(css("option:checked")) == ["rooms.wav"]
  for offer in ["#gentle", "#balanced", "#firm"] {
    tab.click(css(offer))
    expect tab.has_text(css("#peak"), "within your ceiling")
    expect tab.has_text(css("#hiss"), "within your noise limit")
  }
}

const borderline = "-70 -70 -20 -20 -50 -50 -50 -50 -20 -20 -70 -70"

test "bare levels are warned of from exactly 0.4 s at exactly -50 dB, and named ones never" {
  tab = open_tab("/")
  paste_readings(tab, borderline, step: 100)
  expect tab.value(threshold) == "-64" and warnings(tab) == [warning("0:00.40", "−50.0")]
  for readings in [
    "-70 -70 -20 -20 -50 -50 -50 -20 -20 -70 -70",
    "-70 -70 -20 -20 -50 -50 -49.9 -50 -20 -20 -70 -70",
    "{borderline} Ana",
  ] {
    tab.type("Readings", readings)
    expect tab.is_enabled("Use readings") and warnings(tab).is_empty()
  }

  tab.type("Readings", borderline)
  expect warnings(tab).size == 1
  tab.type("Milliseconds between readings", "50")
  expect warnings(tab).is_empty()
}

// Enter accepts the readings, so a warning that waited for it would never be seen.
test "the warning follows a threshold that's still being typed" {
  tab = open_tab("/")
  paste_readings(tab, borderline, step: 100)
  tab.type(threshold, "-49.05")
  expect tab.value(threshold) == "-49.05" and warnings(tab).is_empty()
  tab.type(threshold, "-130")
  expect tab.value(threshold) == "-130" and warnings(tab) == [warning("0:00.40", "−50.0")]
  tab.press("tab")
  expect tab.value(threshold) == "-120"
  tab.type("Readings", "{borderline} -20")
  expect tab.value(threshold) == "-64"

  // Rubbing it out doesn't leave the threshold at -6.
  tab.press_in(threshold, "end")
  for _ in 0..3 { tab.press("backspace") }
  expect tab.value(threshold) == "" and warnings(tab) == [warning("0:00.40", "−50.0")]
}

// Tries every run of readings. `times` are in milliseconds, and end with the recording's length.
fn warnings_due(decibels: [Int], times: [Int], pause_below: Int) -> List<Text> {
  var due = List<Text>(), longest = 399
  for start in 0..decibels.size {
    for end in start + 1..=decibels.size {
      (run, length) = (decibels[start..end], times[end] - times[start])
      if length <= longest or not run.all(it => pause_below <= it <= -50) { continue }
      tenths = (20 * -run.sum() + run.size - 1) / (2 * run.size)
      time = "0:{(times[start] / 1000).zero_pad(2)}.{(times[start] / 10 % 100).zero_pad(2)}"
      (due, longest) = ([warning(time, "−{tenths / 10}.{tenths % 10}")], length)
    }
  }

  due
}

test "whatever the levels, times and threshold, the longest quiet run of speech is warned of" {
  set_time_limit(120s)
  tab = open_tab("/")
  paste_readings(tab, borderline, step: 100)
  var rng = random.new(1), warned = 0
  for _ in 0..40 {
    var decibels = List<Int>()
    for _ in 0..8 {
      level = [-120, -90, -62, -51, -50, -49, -20][rng.below(7)]
      decibels.append(List.filled(1 + rng.below(4), level))
    }

    // The times are uneven, and their average space is a whole number of milliseconds.
    step = [80, 100, 133][rng.below(3)]
    times = List.filled_by(decibels.size + 1, at => {
      at * step + if 0 < at < decibels.size - 1 { 10 * rng.below(3) } else { 0 }
    })

    lines = List.filled_by(decibels.size, at => "{F64(times[at]) / 1000.0} {decibels[at]}")
    tab.type("Readings", "")
    tab.paste("Readings", lines.join("\n"))
    pause_below = [-120, -100, -62, -55, -50][rng.below(5)]
    tab.type(threshold, "{pause_below}")
    due = warnings_due(decibels, times, pause_below)
    expect warnings(tab) == due
    warned += due.size
  }

  expect 10 < warned < 35
}
