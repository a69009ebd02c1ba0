import test_tabs { css, open_tab, wait }
import ./helpers/results { downloaded_sound }
import ./helpers/sounds {
  Wav, buzz, has_knock, is_buzz, is_talk, left_only, read_wav, talk, talk_with_knock,
}
import ./helpers/steps {
  open_with, open_with_caught_knock, open_with_curve, up_six, use_file, use_readings,
}

with test_tabs

data QuietLoudspeaker {}

QuietLoudspeaker is Loudspeaker {
  fn play(self, _tone: Tone) {}
}

// The voice and the hiss that were last played, in whole decibels.
fn last_heard() -> Text {
  tone = Loudspeaker.play.calls.last()?.args.tone else panic("nothing has been played")
  [tone.voice, tone.hiss]
    .map(it => if it == 0.0 { "off" } else { (20.0 * it.log10()).to_fixed(0) })
    .join(" ")
}

// It has a second of Ana and then one of hiss, which the first curve raises by 13 and 18 dB.
const ana_then_hiss = "-40 ".repeat(20) + "Ana\n" + "-60 ".repeat(20) + "pause"

test "what's heard follows the switch and the curve, and goes round until it's stopped"
    with Loudspeaker = QuietLoudspeaker {} {
  tab = open_with(ana_then_hiss)
  tab.click("Listen")
  wait(300ms)
  expect last_heard() == "-27 -47"
  tab.click(css(".segmented button", text: "Before"))
  wait(100ms)
  expect last_heard() == "-40 -60"
  wait(1s)
  expect last_heard() == "off -60" and tab.has_text(css(".readout"), "Pauses")
  tab.click(css(".segmented button", text: "After"))
  tab.press_in("Point 3", "shift+up")
  wait(1s)
  expect last_heard() == "-24 -44"
  tab.click("Stop")
  wait(1s)
  expect last_heard() == "off off" and tab.count(css(".readout")) == 0
}

test "a caught reading is hummed at the ceiling" with Loudspeaker = QuietLoudspeaker {} {
  tab = open_with_curve(up_six)
  use_readings(tab, "-8 -8 Ana")
  tab.click("Listen")
  wait(100ms)
  expect last_heard().starts_with("-2 ")
  tab.click("Catch peaks")
  wait(100ms)
  expect last_heard().starts_with("-6 ")
}

test "it plays on when the recording is swapped for a shorter one" {
  tab = open_with(ana_then_hiss)
  tab.type("Conversation", "A shy guest")
  tab.click("Listen")
  wait(2500ms)
  tab.type("Conversation", "Your readings")
  wait(300ms)
  expect tab.texts(css(".readout")) == ["0:00.25 Ana −40.0 → −27.0 dB"]
}

data QuietDeck { started: Moment = Moment.from_ms(0), rate: Int = 0 }

QuietDeck is Deck {
  fn start(edit self, format: Format) { (@started, @rate) = (Clock.now(), format.rate) }
  fn now(self) -> Int { (Clock.now() - @started).ms() * @rate / 1000 }
  fn play(self, _at: Int, _samples: [i32]) {}
  fn stop(self) {}
}

// The test's clock only moves between waits, so the deck needs short ones.
fn listen_for(time: Duration) {
  for _ in 0..time.ms() / 100 { wait(100ms) }
}

// The first samples that a mono deck has been given, with each cue taking over from the last.
fn played(count: Int) -> List<Int> {
  var samples = List<Int>()
  first = Deck.play.calls[0].args.at
  for call in Deck.play.calls {
    expect call.args.at - first <= samples.size
    samples.truncate(call.args.at - first)
    samples.append(call.args.samples.map(it => Int(it)))
  }

  samples[..count].list()
}

fn last_cue() -> List<Int> {
  (Deck.play.calls.last() else panic("nothing has been played")).args.samples.map(it => Int(it))
}

test "Before is the file's own sound, and After is leveled" with Deck = QuietDeck {} {
  tab = open_with_curve(up_six)
  use_file(tab, "talk.wav", talk().bytes())
  tab.click("Listen")
  wait(100ms)
  expect is_talk(last_cue(), 6538, 1642, 52)
  tab.click("Stop")
  expect Deck.stop.calls.size == 1
  tab.click(css(".segmented button", text: "Before"))
  tab.click("Listen")
  wait(100ms)
  expect last_cue() == talk().samples and Deck.stop.calls.size == 1
}

test "After has the knock caught, as it's downloaded, and Before doesn't" with Deck = QuietDeck {} {
  tab = open_with_caught_knock(up_six)
  downloaded = downloaded_sound(tab).samples
  tab.click("Listen")
  wait(100ms)
  expect last_cue() == downloaded and has_knock(downloaded, 16_421, 824)
  tab.click("Catch peaks")
  wait(100ms)
  expect last_cue().max() == 32_690 and Deck.start.calls.size == 1
  tab.click("Catch peaks")
  wait(100ms)
  expect last_cue().max() == 16_421
  tab.click("Stop")
  tab.click(css(".segmented button", text: "Before"))
  tab.click("Listen")
  wait(100ms)
  expect last_cue() == talk_with_knock().samples
}

// It lasts five seconds, and no two of its samples are alike.
fn ramp() -> Wav {
  Wav { samples: List.filled_by(40_000, at => 10 * at), rate: 8000, bits: 24 }
}

test "After is what's downloaded, round and round the part in view" with Deck = QuietDeck {} {
  set_time_limit(120s)
  end = each(30, 250)
  tab = open_tab("/")
  use_file(tab, "ramp.wav", ramp().bytes())
  tab.click("Download sound")
  tab.type("End of the view", "{end}")
  tab.type("Start of the view", "10")
  tab.click("Listen")
  listen_for(3s)
  part = read_wav(tab.downloads()[0].body).samples[1600..160 * end].list()
  expect played(39_000).chunks(part.size).all(it => it == part[..it.size])
}

test "the sound follows the curve and the view without starting over" with Deck = QuietDeck {} {
  tab = open_with_curve(up_six)
  use_file(tab, "ramp.wav", ramp().bytes())
  tab.click("Listen")
  listen_for(500ms)
  tab.click("Straighten")
  wait(100ms)
  tab.type("Start of the view", "5")
  wait(100ms)
  samples = played(24_000)
  expect samples[1000] == 19_952 and samples[4800..] == ramp().samples[4800..24_000]
  expect tab.has_text(css(".readout"), "0:00.5")
  tab.type("Start of the view", "75")
  wait(100ms)
  expect last_cue()[0] == 120_000
}

test "only the file whose readings are showing is played, and otherwise it hums"
    with Deck = QuietDeck {}, Loudspeaker = QuietLoudspeaker {} {
  set_time_limit(120s)
  tab = open_with_curve(up_six)
  use_file(tab, "a.wav", Wav { samples: buzz(-823, 4800) }.bytes())
  tab.click("Listen")
  wait(100ms)
  expect is_buzz(last_cue(), -1642) and last_heard() == "off off"

  // This one has the same name and readings, and is upside down.
  use_file(tab, "a.wav", Wav { samples: buzz(823, 4800) }.bytes())
  wait(100ms)
  expect is_buzz(last_cue(), 1642)
  tab.type("Conversation", "A shy guest")
  wait(100ms)
  expect Deck.stop.calls.size == Deck.start.calls.size and last_heard() != "off off"
  tab.type("Conversation", "a.wav")
  wait(100ms)
  expect Deck.stop.calls.size < Deck.start.calls.size and last_heard() == "off off"
  if each(false, true) {
    tab.reload()
    tab.click("Listen")
  } else {
    use_readings(tab, "-32 Ben")
  }

  count = Deck.play.calls.size
  wait(2s)
  expect Deck.play.calls.size == count and last_heard().starts_with("-26")
}

test "the browser's own deck takes a stereo file, and then one of a single sample" {
  tab = open_tab("/")
  use_file(tab, "left.wav", left_only().bytes())
  tab.click("Listen")
  wait(100ms)
  tab.click("Straighten")
  use_file(tab, "one.wav", Wav { samples: [3277], rate: 8000 }.bytes())
  wait(100ms)
  expect tab.texts(css(".readout")) == ["0:00.00 Voice −20.0 → −20.0 dB, peak −20.0"]
  tab.click("Stop")
}
