// What comes of "Download sound".
import random
import test_tabs { BrowserTab, becomes_true, css, open_tab, wait }
import ./helpers/results { downloaded_sound }
import ./helpers/sounds {
  Wav, buzz, is_buzz, is_talk, left_only, long_buzz, read_wav, talk, talk_with_knock,
}
import ./helpers/steps { open_with_curve, up_six, up_twelve, use_file, verdict_on }

with test_tabs

test "the download is the whole sound, leveled and named after its file" {
  tab = open_with_curve(up_six)
  use_file(tab, "talk.wav", talk().bytes())
  wav = downloaded_sound(tab)
  expect is_talk(wav.samples, 6538, 1642, 52) and wav == Wav { samples: wav.samples }
  expect tab.downloads()[0].name == "talk-leveled.wav"
}

test "a straight curve gives back every sample of a 24-bit stereo file" {
  var rng = random.new(2)
  var samples = List.filled_by(88_202, _ => rng.below(1 << 24) - (1 << 23))
  (samples[7], samples[88_201]) = (-8_388_608, 8_388_607)
  plain = Wav { samples, rate: 44_100, channels: 2, bits: 24 }
  tab = open_tab("/")
  tab.click("Straighten")
  tab.type("Reacts in", each("0", "14"))
  bytes = Wav { ..plain, is_extensible: true, notes: "odd" }.bytes()
  expect verdict_on(tab, "deep.wav", bytes)[0].starts_with("51 readings")
  tab.click("Use readings")
  expect downloaded_sound(tab) == plain
    and tab.texts(css("#outcome")) == ["Downloaded deep-leveled.wav."]
}

test "no suggestion's download has a sample over the ceiling" {
  tab = open_with_curve(up_six)
  use_file(tab, "knock.wav", talk_with_knock().bytes())
  for offer in ["#gentle", "#balanced", "#firm"] {
    tab.click(css(offer))
    expect 15_000 < (downloaded_sound(tab).samples.map(it => it.abs()).max() else 0) <= 16_422
  }
}

test "a sample that would pass full scale is held there, and the page says so" {
  tab = open_with_curve(up_twelve)
  use_file(tab, "knock.wav", talk_with_knock().bytes())
  samples = downloaded_sound(tab).samples
  expect is_buzz(samples[..48_000], 13_046) and samples[96_000] == 32_767
  expect tab.is_visible("Downloaded knock-leveled.wav. 1 sample was held at full scale.")
}

test "both channels get the same gain" {
  tab = open_with_curve(up_six)
  use_file(tab, "left.wav", left_only().bytes())
  frames = downloaded_sound(tab).samples.chunks(2).map(it => (it[0], it[1]))
  expect frames.size == 48_000 and is_buzz(frames.map(it => it.0), 6538)
  expect frames.all(it => it.1 == 0)
}

test "a file that ends early is downloaded as far as it goes" {
  tab = open_tab("/")
  bytes = talk().bytes()
  expect verdict_on(tab, "cut.wav", bytes[..bytes.size - 48_001])[0].starts_with("125 readings")
  tab.click("Use readings")
  expect downloaded_sound(tab).samples.size == 119_999
}

fn begin_long_download() -> BrowserTab {
  tab = open_with_curve(up_six)
  use_file(tab, "long.wav", long_buzz())
  tab.click("Download sound")
  expect becomes_true(1s, () => tab.attribute(css("progress"), "value") != "0")
  tab
}

test "a download keeps the settings that it began with" {
  tab = begin_long_download()
  tab.click("Straighten")
  expect tab.downloads().is_empty()
  wait(5s)
  samples = read_wav(tab.downloads()[0].body).samples
  expect samples.size == 320_000 and is_buzz(samples, 6538)
}

test "a canceled download saves nothing, and can be asked for again" {
  tab = begin_long_download()
  tab.click("Cancel")
  wait(5s)
  expect tab.downloads().is_empty() and tab.count(css("progress")) == 0
  expect downloaded_sound(tab).samples.size == 320_000
}

test "a download is canceled if other readings take its sound's place" {
  tab = begin_long_download()
  if each(false, true) {
    tab.type("Conversation", "A shy guest")
  } else {
    tab.store(:local, "readings", `{"text":"-20 Ana"}`)
  }

  wait(1s)
  expect tab.downloads().is_empty() and tab.has_text(css(".toast"), "The download was canceled")
}

test "a file that's refused or not accepted leaves the earlier sound to download" {
  tab = open_with_curve(up_six)
  use_file(tab, "talk.wav", talk().bytes())
  for bytes in [long_buzz(), Wav { samples: [] }.bytes()] {
    _ = verdict_on(tab, "talk.wav", bytes)
    tab.click("Cancel")
  }

  expect is_talk(downloaded_sound(tab).samples, 6538, 1642, 52)
}

test "after a reload, or another tab's file of the same name, the page asks for the file" {
  tab = open_with_curve(up_six)
  use_file(tab, "talk.wav", talk().bytes())
  if each(false, true) { tab.reload() } else { use_file(open_tab("/"), "talk.wav", long_buzz()) }
  expect tab.is_disabled("Download sound")
  expect tab.has_text(css("#reopen"), "Open talk.wav again to hear or download it.")
  use_file(tab, "talk.wav", talk().bytes())
  expect tab.count(css("#reopen")) == 0 and downloaded_sound(tab).samples.size == 144_000
}

// The product is too large for one of JavaScript's plain numbers.
test "the largest sample can be given a large gain" {
  tab = open_with_curve([(-80, 0), (0, 0)])
  samples = List.filled_by(960, at => if at == 500 { -8_388_608 } else { 0 })
  use_file(tab, "tick.wav", Wav { samples, bits: 24 }.bytes())
  expect downloaded_sound(tab).samples == samples
    and tab.has_text(css("#outcome"), "1 sample was held")
}

// A file is leveled five seconds at a time, and two such pieces at once.
test "the pieces of a long file are joined in order, and their held samples are added up" {
  set_time_limit(120s)
  (length, held) = each((164_000, 5), (120_000, 4))
  knocks = [4000, 36_000, 56_000, 96_000, 162_000]
  var samples = buzz(3277, 164_000)
  for at in knocks { samples[at] = 20_000 }

  tab = open_with_curve(up_six, attack: 10)
  use_file(tab, "knocks.wav", Wav { samples, rate: 8000 }.bytes()[..44 + 2 * length])
  var due = buzz(6538, length)
  for at in knocks[..held] { due[at] = 32_767 }

  expect downloaded_sound(tab).samples == due
  expect tab.has_text(css("#outcome"), " {held} samples were held at full scale.")
}
