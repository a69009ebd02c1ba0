import test_tabs { css, open_tab, wait }
import ./views/paste_dialog { open_with }

with test_tabs

data QuietLoudspeaker {}

QuietLoudspeaker is Loudspeaker {
  fn play(self, _tone: Tone) {}
}

// The voice and the hiss that were last played, in whole decibels.
fn last_heard() -> Text {
  tone = Loudspeaker.play.calls.last()?.args.tone else panic("nothing has been played")
  [tone.voice, tone.hiss]
    .map(it => if it == 0.0 { "off" } else { (20.0 * it.log10()).to_fixed(0) })
    .join(" ")
}

// It has a second of Ana and then one of hiss, which the first curve raises by 13 and 18 dB.
const talk = "-40 ".repeat(20) + "Ana\n" + "-60 ".repeat(20) + "pause"

test "what's heard follows the switch and the curve, and goes round until it's stopped"
    with Loudspeaker = QuietLoudspeaker {} {
  tab = open_with(talk)
  tab.click("Listen")
  wait(300ms)
  expect last_heard() == "-27 -47"
  tab.click(css(".segmented button", text: "Before"))
  wait(100ms)
  expect last_heard() == "-40 -60"
  wait(1s)
  expect last_heard() == "off -60" and tab.has_text(css(".readout"), "Pauses")
  tab.click(css(".segmented button", text: "After"))
  tab.press_in("Point 3", "shift+up")
  wait(1s)
  expect last_heard() == "-24 -44"
  tab.click("Stop")
  wait(1s)
  expect last_heard() == "off off" and tab.count(css(".readout")) == 0
}

test "it plays on when the recording is swapped for a shorter one" {
  tab = open_with(talk)
  tab.type("Conversation", "A shy guest")
  tab.click("Listen")
  wait(2500ms)
  tab.type("Conversation", "Your readings")
  wait(300ms)
  expect tab.texts(css(".readout")) == ["0:00.25 Ana −40.0 → −27.0 dB"]
}
