// Made-up conversations, which are turned from a script into level readings.
import json { Json }
import math { pi }
import random { Rng }
import ./level { Level, from_decibels, silence }
import ./recording { Mark, Reading, Recording }

// `hiss` is the level of the room, in decibels.
pub table Scene | title: Str                | hiss: F64 {
  interview     | "A shy guest"             | -65.0
  call_in       | "A caller on a bad line"  | -59.0
  panel         | "Three friends, one loud" | -68.0
}

pub Scene is Json

data Voice { name: Text, decibels: F64 }

// A word in capitals is shouted, and a line that `cuts_in` comes with hardly a pause before it.
data Line { speaker: Size, text: Text, cuts_in: Bool = false }

data Script { voices: List<Voice>, lines: List<Line> }

const step = 10
const shout_decibels = 11.0

fn script_for(scene: Scene) -> Script {
  match scene {
    :interview => Script {
      voices: [Voice { name: "Maya", decibels: -19.0 }, Voice { name: "Theo", decibels: -34.0 }],
      lines: [
        Line { speaker: 0, text: "So, how did you find the bees?" },
        Line { speaker: 1, text: "They were living inside my piano." },
        Line { speaker: 0, text: "Your piano? NO WAY!" },
        Line { speaker: 1, text: "Forty thousand. All humming in B flat.", cuts_in: true },
        Line { speaker: 0, text: "That is AMAZING." },
        Line { speaker: 1, text: "Sticky, though.", cuts_in: true },
      ],
    }
    :call_in => Script {
      voices: [Voice { name: "Maya", decibels: -18.0 }, Voice { name: "Caller", decibels: -37.0 }],
      lines: [
        Line { speaker: 0, text: "Line two, you're on the air." },
        Line { speaker: 1, text: "Hello? I'm calling from a lighthouse." },
        Line { speaker: 0, text: "Can you speak UP?" },
        Line { speaker: 1, text: "Sorry, no. The puffins are asleep.", cuts_in: true },
        Line { speaker: 0, text: "PUFFINS! How many?" },
        Line { speaker: 1, text: "Shh. Hundreds." },
      ],
    }
    :panel => Script {
      voices: [
        Voice { name: "Maya", decibels: -23.0 },
        Voice { name: "Priya", decibels: -36.0 },
        Voice { name: "Gus", decibels: -16.0 },
      ],
      lines: [
        Line { speaker: 0, text: "Last question. Is cereal a soup?" },
        Line { speaker: 2, text: "Absolutely NOT!" },
        Line { speaker: 1, text: "Technically, it might be.", cuts_in: true },
        Line { speaker: 2, text: "Soup is HOT, Priya." },
        Line { speaker: 1, text: "Explain gazpacho, then." },
        Line { speaker: 2, text: "OH, come ON!" },
        Line { speaker: 0, text: "See you next week.", cuts_in: true },
      ],
    }
  }
}

// A scene always gives the same readings.
pub fn perform(scene: Scene) -> Recording {
  script = script_for(scene)
  var stage = Stage { voices: script.voices, rng: random.new(Int(scene)), hiss: scene.hiss }

  for line in script.lines {
    stage.wait(if line.cuts_in { 90 } else { 650 })
    stage.say_line(line)
  }

  stage.wait(700)
  var recording = Recording(step, stage.voices.map(voice => voice.name), stage.readings)
  recording.words = stage.words
  recording
}

type Stage {
  voices: List<Voice>,
  rng: Rng,
  hiss: F64,
  readings: List<Reading> = [],
  words: Map<Int, Text> = Map(),
}
  claim every reading in @readings { reading.mark.is_among(@voices.size) }

fn Stage.say_line(edit self, line: Line) {
  decibels = @voices[line.speaker].decibels
  words = line.text.words().list()
  for index, word in words {
    if index > 0 { @wait(pause_after(words[index - 1])) }
    stress = if is_shouted(word) { shout_decibels } else { @wobble(2.5) }
    @say_word(word, :speech(line.speaker), decibels + stress)
  }
}

// A word rises quickly, swells once for each syllable, and dies away.
fn Stage.say_word(edit self, word: Str, mark: Mark, decibels: F64) {
  require mark.is_among(@voices.size)

  @words[@readings.size] = word
  length = (120 + 38 * word.size) / step
  syllables = F64(word.size.ceil_div(4))
  for at in 0..length {
    swell = 4.0 * (pi * syllables * F64(at) / F64(length)).sin().abs() - 1.5
    rise = -3.5 * F64(max(0, 3 - at))
    fall = -2.2 * F64(max(0, at + 7 - length))
    @add(decibels + swell + rise + fall, mark)
  }
}

fn Stage.wait(edit self, milliseconds: Int) {
  for _ in 0..milliseconds / step { @add(@hiss, :pause) }
}

fn Stage.add(edit self, decibels: F64, mark: Mark) {
  require mark.is_among(@voices.size)

  level: Level = from_decibels(decibels + @wobble(0.7)).clamp(silence, 0)
  @readings.push(Reading { level, mark })
}

fn Stage.wobble(edit self, most: F64) -> F64 { most * (2.0 * @rng.float() - 1.0) }

fn pause_after(word: Str) -> Int {
  match word.bytes.last() {
    some('.' | '?' | '!') => 420
    some(',') => 200
    else => 50
  }
}

fn is_shouted(word: Str) -> Bool { word.size > 1 and word == word.upper_ascii() }
