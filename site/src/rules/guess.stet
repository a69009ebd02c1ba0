// Marks readings that came with no marks, by their loudness alone.
import ./level { Level, db, silence, to_nearest_notch }
import ./recording { Mark, Reading, Recording, Step }

// Hiss is at least this far below the voices.
const clear_margin = 15 * db

// Where there's digital silence too, the quietest sound is hiss only if it's no louder than this.
// Otherwise it's a soft voice, in a recording whose pauses have been gated.
const loudest_hiss = -50 * db

// A level that's a little over the room's hiss. If nothing stands out from the quietest readings,
// it's taken that there are no pauses.
pub fn pause_threshold(levels: [Level]) -> Level {
  sorted = levels.sorted()
  sounds = sorted.filter(level => level > silence)
  quietest = sounds.get(sounds.size / 20) else return silence
  voice = sounds[sounds.size * 9 / 10]
  is_hiss = quietest <= min(loudest_hiss, voice - clear_margin)
  hiss = if is_hiss { quietest } else { sorted[sorted.size / 20] }
  if voice - hiss < clear_margin {
    silence
  } else {
    to_nearest_notch(hiss + 6 * db).clamp(silence, 0)
  }
}

// A pause at least this long may be a change of speaker.
const turn_milliseconds = 250

// Phrases whose levels are closer than this are taken to be one person's.
const distinct_gap = 6 * db

// Readings below the threshold are pauses, and each phrase goes to a louder or a quieter voice.
pub fn mark_by_loudness(levels: [Level], step: Step, pause_below: Level) -> Recording {
  claim result.step == step and result.speakers.size <= 2
  claim result.readings.size == levels.size
  claim every at, level in levels {
    result.readings[at].level == level and result.readings[at].crest == 0
  }

  claim every at, level in levels {
    (result.readings[at].mark == :pause) == (level < pause_below)
  }

  var readings = levels.map(level => Reading {
    level,
    mark: if level < pause_below { :pause } else { :speech(0) },
  })

  phrases = phrases_in(readings, step)
  divide = dividing_level(phrases) else return Recording(step, ["Voice"], readings)

  for phrase in phrases.filter(phrase => phrase.average() < divide) {
    for at in phrase.start..phrase.end {
      if readings[at].mark != :pause { readings[at].mark = :speech(1) }
    }
  }

  Recording(step, ["Louder voice", "Quieter voice"], readings)
}

// `total` and `count` are of its speech, and leave out the short pauses in it.
data Phrase { start: Int, end: Int, total: Int = 0, count: Int = 0 }

fn Phrase.average(self) -> Int { @total / @count }

fn phrases_in(readings: [Reading], step: Step) -> List<Phrase> {
  var phrases = List<Phrase>()
  for at, reading in readings {
    if reading.mark == :pause { continue }
    goes_on = phrases.last() is some(last) and (at - last.end) * step < turn_milliseconds
    if not goes_on { phrases.push(Phrase { start: at, end: at }) }
    edit phrase = phrases[phrases.size - 1]
    phrase.end = at + 1
    phrase.total += reading.level
    phrase.count += 1
  }

  phrases
}

// Starts from the average of all the speech, and settles halfway between the two groups that it
// makes.
fn dividing_level(phrases: [Phrase]) -> Int? {
  var divide = try average_of(phrases), gap = 0
  for _ in 0..10 {
    quiet = try average_of(phrases.filter(phrase => phrase.average() < divide))
    loud = try average_of(phrases.filter(phrase => phrase.average() >= divide))
    (divide, gap) = ((quiet + loud) / 2, loud - quiet)
  }

  if gap >= distinct_gap { divide } else { none }
}

fn average_of(phrases: [Phrase]) -> Int? {
  if phrases.is_empty() { return none }
  phrases.sum(phrase => phrase.total) / phrases.sum(phrase => phrase.count)
}
