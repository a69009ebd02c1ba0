import ./conversation { Scene, perform }
import ./flags { find_flags }
import ./recording { Mark, ana, ben, pause, recording_of, with_crest }

const usual = Limits { ceiling: -6 * db, noise: -50 * db }

fn quietest(recording: Recording, levels: [Int]) -> Int {
  voice_levels(recording, levels).min() else panic("nobody speaks")
}

test "each conversation gets three suggestions, each closer than the last" (scene: Scene) {
  recording = perform(scene)
  offers = suggest(recording, usual)
  before = summarize(recording, recording.levels()).gap else panic("there are two speakers")
  [some(gentle), some(balanced), some(firm)] =
    offers.map(offer => offer.summary.gap) else panic("one is missing")

  expect firm < balanced < gentle < before * 2 / 3 and firm < before / 4

  // Turning everyone down to nothing would keep the limits too, but wouldn't help.
  for offer in offers {
    expect offer.swallowed == 0
    expect quietest(recording, process(recording, offer.settings))
      > quietest(recording, recording.levels()) + 5 * db
  }
}

test "there's a suggestion at the far ends of the limits" {
  limits = Limits { ceiling: each(-24 * db, 0), noise: each(-78 * db, -30 * db) }
  expect suggest(perform(each(Scene.all)), limits).size == 3
}

test "a suggestion says which limit held it back" {
  recording = recording_of([(ana, -20, 40), (pause, -70, 40), (ben, -32, 40)])
  expect suggest(recording, Limits { ceiling: 0, noise: -30 * db })[0].held_back_by is none
  expect suggest(recording, Limits { ceiling: -24 * db, noise: -30 * db })[0].held_back_by
    == :ceiling
  expect suggest(recording, Limits { ceiling: 0, noise: -70 * db })[0].held_back_by == :noise
}

test "with nobody speaking, there's nothing to suggest" {
  expect suggest(recording_of([]), usual).is_empty()
  expect suggest(recording_of([(pause, -60, 5)]), usual).is_empty()
}

test "one speaker, or two who are already level, still get suggestions" {
  expect suggest(recording_of([(ana, -30, 20)]), usual).size == 3
  expect suggest(recording_of([(ana, -30, 20), (pause, -65, 20), (ben, -30, 20)]), usual).size == 3
}

test "a suggestion's figures are those of its settings" (recording: Recording, limits: Limits) {
  for offer in suggest(recording, limits) {
    output = process(recording, offer.settings)
    expect offer.summary == summarize(recording, output)
    expect offer.swallowed
      == find_flags(recording, offer.settings.curve, output, output, limits).size
  }
}

test "there are suggestions however far apart the speakers are" {
  original = perform(each(Scene.interview, Scene.call_in))
  var readings = original.readings
  raised_by = each(-12, -6, 0, 6, 10, 14, 15, 16, 17, 18, 19, 20, 21, 22, 26) * db
  for edit reading in readings {
    if reading.mark == ben { reading.level += raised_by }
  }

  // With readings further apart, the compressor follows the soft ends of words more closely.
  recording = Recording(each(10, 100), original.speakers, readings)
  offers = suggest(recording, usual)

  // Softening one speaker's shouts can keep a small gap from narrowing, and that isn't offered.
  is_nearly_level = (summarize(recording, recording.levels()).gap else 0) < 2 * db
  expect offers.size == 3 or (is_nearly_level and not offers.is_empty())
}

test "a cough in a pause doesn't get everyone turned down to nothing" {
  recording = recording_of([
    (ana, -20, 40),
    (pause, -65, 40),
    (pause, -12, 3),
    (pause, -65, 20),
    (ben, -32, 40),
  ])

  // Only a curve that lies along the bottom of the graph could keep the cough under this limit.
  expect suggest(recording, Limits { ceiling: -6 * db, noise: -78 * db }).is_empty()
  expect suggest(recording, usual).size == 3
}

type Loud = Int where -30 <= it <= -10
type Apart = Int where 6 <= it <= 20
type Headroom = Int where 22 <= it <= 40
type WordLength = Int where 200 <= it <= 900
type PauseLength = Int where 50 <= it <= 900
type Stress = Int where -2 <= it <= 2
type Pace = Int where 10 <= it <= 100

// Lengths are in milliseconds, and levels in decibels.
data Word { length: WordLength, stress: Stress, pause_after: PauseLength }
data Exchange { question: Word, answer: Word }

// The guest is `apart` below the host, and the hiss is `headroom` below the guest.
data Interview {
  host: Loud,
  apart: Apart,
  headroom: Headroom,
  step: Pace,
  first: Exchange,
  rest: List<Exchange>,
}

fn Interview.recording(self) -> Recording {
  guest = @host - @apart
  var runs = List<(Mark, Int, Int)>()
  for exchange in [@first].list() + @rest {
    for (mark, level, word) in [(ana, @host, exchange.question), (ben, guest, exchange.answer)] {
      runs.push((mark, level + word.stress, word.length.ceil_div(@step)))
      runs.push((pause, guest - @headroom, word.pause_after.ceil_div(@step)))
    }
  }

  recording_of(runs, step: @step)
}

// The mean of a speaker's levels in decibels, worked out apart from the page's own averages. It
// leaves out their silent readings.
fn mean_of(mark: Mark, recording: Recording, levels: [Int]) -> F64 {
  var total = 0, count = 0
  for at, reading in recording.readings {
    if reading.mark == mark and reading.level >= -80 * db {
      (total, count) = (total + levels[at], count + 1)
    }
  }

  F64(total) / F64(count * db)
}

test "any interview gets three suggestions, if its hiss may stay as it is" (
  interview: Interview,
  drawn: Limits,
) {
  hiss = (interview.host - interview.apart - interview.headroom) * db
  offers = suggest(interview.recording(), Limits { ..drawn, noise: max(drawn.noise, hiss) })
  expect offers.map(offer => offer.strength) == [:gentle, :balanced, :firm]
}

test "with room under the limits, any interview's guest is brought up to the host" (
  interview: Interview,
) {
  recording = interview.recording()
  guest_before = mean_of(ben, recording, recording.levels())
  gap_before = mean_of(ana, recording, recording.levels()) - guest_before
  offers = suggest(recording, Limits { ceiling: 0, noise: -30 * db })
  expect offers.size == 3
  for offer in offers {
    output = process(recording, offer.settings)
    (host, guest) = (mean_of(ana, recording, output), mean_of(ben, recording, output))

    // The ratio says what's left of the gap, which should lie evenly around -19 dB. A guest who
    // cuts in is held down by the lag, but by less than the 4 dB that would swallow a word.
    half_gap = gap_before / F64(2 * offer.strength.ratio)
    expect offer.swallowed == 0
    expect (guest - (-19.0 - half_gap)).abs() < 4.0 and (host - (-19.0 + half_gap)).abs() < 2.0
    expect guest > guest_before or guest_before > -28.0
  }
}

type Silent = Int where -120 * db <= it < -80 * db
type Period = Int where 3 <= it <= 20

// A gate shuts on every `period`th reading of one speaker, and the meter then shows `level`.
data Gate { is_on_host: Bool, period: Period, level: Silent }

fn Gate.applied_to(self, recording: Recording) -> Recording {
  var readings = recording.readings, count = 0
  for edit reading in readings {
    if reading.mark != (if @is_on_host { ana } else { ben }) { continue }
    count += 1
    if count % @period == 0 { reading.level = @level }
  }

  Recording(recording.step, recording.speakers, readings)
}

test "whoever is gated, a suggestion narrows the gap that's heard, and its card gives that gap" (
  interview: Interview,
  gate: Gate,
) {
  recording = gate.applied_to(interview.recording())
  input = recording.levels()
  gap_before = mean_of(ana, recording, input) - mean_of(ben, recording, input)
  offers = suggest(recording, Limits { ceiling: 0, noise: -30 * db })
  expect not offers.is_empty()
  for offer in offers {
    output = process(recording, offer.settings)
    gap = (mean_of(ana, recording, output) - mean_of(ben, recording, output)).abs()
    shown = offer.summary.gap else panic("they can both be heard")

    // Each of the two averages is rounded to a tenth.
    expect gap.is_near(F64(shown) / F64(db), 0.101)
    expect gap < gap_before or shown <= db
  }
}

test "a curve that's pressed against the bottom of the graph is lowered until it fits" {
  recording = recording_of([(ana, -20, 40), (pause, -65, 40), (pause, -40, 3), (ben, -32, 40)])
  landmarks = landmarks_of(recording) else panic("they both speak")
  limits = Limits { ceiling: 0, noise: -78 * db }
  expect fit(recording, limits, Shape { landmarks, strength: :firm, hiss_cut: 0 }, timings[2])
    is not none
}

test "of the tries that swallow the fewest words, one of the loudest is offered" (
  interview: Interview,
  limits: Limits,
) {
  recording = interview.recording()
  landmarks = landmarks_of(recording) else panic("they both speak")
  for offer in suggest(recording, limits) {
    if offer.swallowed == 0 and offer.held_back_by is none { continue }
    for timing in timings {
      for hiss_cut in hiss_cuts {
        shape = Shape { landmarks, strength: offer.strength, hiss_cut }
        other = fit(recording, limits, shape, timing) else continue
        if not is_acceptable(recording, limits, other) { continue }
        expect offer.swallowed <= other.swallowed

        // Loudness counts in steps of 2 dB, and only up to -19.
        rival = min(other.summary.voices else 0, -19 * db)
        expect offer.swallowed < other.swallowed or (offer.summary.voices else 0) > rival - 2 * db
      }
    }
  }
}

test "a sound's peaks can hold a suggestion back, where its levels wouldn't" {
  recording = recording_of([(ana, -20, 40), (pause, -70, 40), (ben, -32, 40)])
  limits = Limits { ceiling: -6 * db, noise: -30 * db }
  expect suggest(recording, limits)[0].held_back_by is none
  offer = suggest(with_crest(recording, 14), limits)[0]
  expect offer.held_back_by == :ceiling
  expect -2050 < (process(recording, offer.settings).max() else 0) <= -2000
}

test "a suggestion leaves a sound's pauses room for the rounding of their levels" {
  recording = recording_of([(pause, -60, 40), (ana, -30, 40)])
  expect suggest(recording, Limits { ceiling: 0, noise: -60 * db })[0].summary.pauses?.peak == -6000
  offer = suggest(with_crest(recording, 0), Limits { ceiling: 0, noise: -60 * db })[0]
  expect -6050 <= (offer.summary.pauses?.peak else 0) < -6000
}
