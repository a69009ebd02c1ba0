// Suggests settings. A search proposes them, and a small proved check decides which may be offered.
import ./compressor { Settings, Timing, process }
import ./curve { Curve, Point, spacing }
import ./figures { Summary, gap_between, lowest, summarize, voice_levels }
import ./flags { count_swallowed, swallowed_words }
import ./level { Level, db, floor, notch, to_nearest_notch }
import ./limits { Limit, Limits }
import ./promises {
  exceeds, is_closer, is_loud_enough, is_within, keeps_promises, means_before, mutes_nobody,
}
import ./recording { Recording }

// Over the knee of the curve, it takes `ratio` dB more input to make 1 dB more output.
pub table Strength | label: Str | ratio: Int {
  gentle           | "Gentle"   | 2
  balanced         | "Balanced" | 4
  firm             | "Firm"     | 8
}

// `held_back_by` is the limit that kept the voices from being brought up to a comfortable level.
pub data Suggestion {
  key strength: Strength,
  settings: Settings,
  summary: Summary,
  swallowed: Int,
  held_back_by: Limit?,
}

// Speakers who are this close sound equally loud.
pub const unnoticed_gap = db

const comfortable_level = -19 * db

// Turning a voice down further than this would keep the limits, but nobody could hear it.
const faintest_voice = -60 * db

// Where two timings do equally well the earlier one wins, since slower ones sound more natural.
const timings = [
  Timing { attack: 7, release: 200 },
  Timing { attack: 5, release: 100 },
  Timing { attack: 2, release: 50 },
]

// How much less gain the hiss may be given than the quietest voice, again from the best down.
const hiss_cuts: List<Size> = [10 * db, 5 * db, 0]

// Has a suggestion of each strength for which the search finds one.
pub fn suggest(recording: Recording, limits: Limits) -> List<Suggestion> {
  claim every offer in result {
    is_within(recording, process(recording, offer.settings), limits)
  }

  claim every offer in result { is_closer(recording, process(recording, offer.settings)) }
  claim every offer in result { mutes_nobody(recording, process(recording, offer.settings)) }
  claim every offer in result {
    is_loud_enough(offer, recording, process(recording, offer.settings), limits)
  }

  // The figures on a card are those of its settings.
  claim every offer in result { has_own_figures(offer, recording) }

  // A strength is left out only if each of its tries finds no curve, or one that breaks a promise.
  claim every strength in Strength.all {
    not has_good_try(recording, limits, strength)
      or any offer in result { offer.strength == strength }
  }

  var offers = List<Suggestion>()
  for strength in Strength.all {
    offers.push(search(recording, limits, strength) else continue)
  }

  offers
}

spec fn has_own_figures(offer: Suggestion, recording: Recording) -> Bool {
  output = process(recording, offer.settings)
  offer.summary == summarize(recording, output)
    and offer.swallowed == swallowed_words(recording, offer.settings.curve, output)
}

spec fn has_good_try(recording: Recording, limits: Limits, strength: Strength) -> Bool {
  any timing in timings {
    any hiss_cut in hiss_cuts { is_good_try(recording, limits, strength, timing, hiss_cut) }
  }
}

spec fn is_good_try(
  recording: Recording,
  limits: Limits,
  strength: Strength,
  timing: Timing,
  hiss_cut: Size,
) -> Bool {
  landmarks_of(recording) is some(landmarks)
    and fit(recording, limits, Shape { landmarks, strength, hiss_cut }, timing) is some(offer)
    and keeps_promises(recording, process(recording, offer.settings), limits)
}

spec fn has_good_offer(offers: [Suggestion], recording: Recording, limits: Limits) -> Bool {
  any offer in offers {
    keeps_promises(recording, process(recording, offer.settings), limits)
  }
}

fn is_acceptable(recording: Recording, limits: Limits, offer: Suggestion) -> Bool {
  claim result == keeps_promises(recording, process(recording, offer.settings), limits)

  output = process(recording, offer.settings)
  for at, level in output {
    reading = recording.readings[at]
    if level + reading.crest > limits.ceiling { return false }
    if level + recording.noise_margin() > limits.noise and reading.mark == :pause { return false }
  }

  before = voice_levels(recording, recording.levels())
  after = voice_levels(recording, output)
  for at, level in after {
    if level < min(before[at], faintest_voice) { return false }
  }

  is_narrower(gap_between(after), gap_between(before))
}

fn is_narrower(gap: Int?, gap_before: Int?) -> Bool {
  (gap else 0) < (gap_before else 0) or (gap else 0) <= unnoticed_gap
}

// The input levels at which a suggested curve bends, and the one that it brings to a comfortable
// level.
data Landmarks { hiss: Int, knee: Int, voices: Int, shouts: Int }
  where floor + spacing <= hiss and hiss + spacing <= knee and knee + spacing <= shouts <= -spacing

spec fn are_landmarks_of(landmarks: Landmarks, voices: [Int]) -> Bool {
  voices.size > 0
    and (landmarks.knee - max(-7600, min(lowest(voices), -400))).abs() <= 25
    and landmarks.knee % 50 == 0
    and -7600 <= landmarks.knee <= -400
    and landmarks.voices == voices.sum() / voices.size
    and landmarks.voices >= lowest(voices)
}

fn landmarks_of(recording: Recording) -> Landmarks? {
  claim (result is none) == means_before(recording).is_empty()
  claim if result is some(landmarks) { are_landmarks_of(landmarks, means_before(recording)) }

  levels = recording.levels()
  voices = voice_levels(recording, levels)

  // The gain is greatest at the knee, and the hiss gets that gain too. So none of it is wasted on
  // levels below the quietest speaker's.
  knee = to_nearest_notch(try voices.min()).clamp(floor + 2 * spacing, -2 * spacing)
  shouts = to_nearest_notch((try voices.max()) + 5 * db).clamp(knee + spacing, -spacing)
  pauses = figures.loudness_of(recording, levels, :pause)?.average else floor
  hiss = to_nearest_notch(pauses + 2 * db).clamp(floor + spacing, knee - spacing)
  Landmarks { hiss, knee, voices: voices.sum() / voices.size, shouts }
}

data Shape { landmarks: Landmarks, strength: Strength, hiss_cut: Size }

// `lift` is the gain at the knee. Shouts are squeezed twice as hard as the voices are.
fn Shape.curve(self, lift: Int) -> Curve {
  claim result.points.size == 5
  claim result.points[2].input == @landmarks.knee
  claim result.points[2].output == to_nearest_notch(@landmarks.knee + lift).clamp(floor, 0)

  Landmarks { hiss, knee, shouts, .. } = @landmarks
  at_shouts = knee + lift + (shouts - knee) / @strength.ratio
  corners = [
    (floor, floor + lift - @hiss_cut),
    (hiss, hiss + lift - @hiss_cut),
    (knee, knee + lift),
    (shouts, at_shouts),
    (0, at_shouts - shouts / (2 * @strength.ratio)),
  ]

  points = corners.map(((input, output)) => Point {
    input,
    output: to_nearest_notch(output).clamp(floor, 0),
  })

  // The panic below would take all the suggestions off the page, so it's ruled out.
  prove Curve.through(points) is not none
  Curve.through(points) else panic("the corners are always in order")
}

fn Shape.comfortable_lift(self) -> Int {
  over_knee = (@landmarks.voices - @landmarks.knee) / @strength.ratio
  to_nearest_notch(comfortable_level - over_knee - @landmarks.knee)
}

// Prefers the settings that swallow the fewest words, and then those that leave the voices loudest.
fn search(recording: Recording, limits: Limits, strength: Strength) -> Suggestion? {
  claim if result is some(offer) {
    keeps_promises(recording, process(recording, offer.settings), limits)
  }

  claim if result is some(offer) {
    is_loud_enough(offer, recording, process(recording, offer.settings), limits)
  }

  claim if result is some(offer) {
    offer.strength == strength and has_own_figures(offer, recording)
  }

  claim if has_good_try(recording, limits, strength) { result is not none }

  landmarks = try landmarks_of(recording)
  gap_before = summarize(recording, recording.levels()).gap
  prove (gap_before else 0) == figures.spread(means_before(recording))
  var found = List<Suggestion>()
  for row, timing in timings {
    invariant every done in timings[..row] {
      every hiss_cut in hiss_cuts {
        if is_good_try(recording, limits, strength, done, hiss_cut) {
          has_good_offer(found, recording, limits)
        }
      }
    }

    invariant every offer in found {
      offer.strength == strength
        and has_own_figures(offer, recording)
        and is_loud_enough(offer, recording, process(recording, offer.settings), limits)
    }

    spec had_good = has_good_offer(found, recording, limits)
    for column, hiss_cut in hiss_cuts {
      invariant if had_good { has_good_offer(found, recording, limits) }
      invariant every done in hiss_cuts[..column] {
        if is_good_try(recording, limits, strength, timing, done) {
          has_good_offer(found, recording, limits)
        }
      }

      offer = fit(recording, limits, Shape { landmarks, strength, hiss_cut }, timing) else continue

      prove is_good_try(recording, limits, strength, timing, hiss_cut)
        == keeps_promises(recording, process(recording, offer.settings), limits)

      // Where the speakers are nearly level already, cutting the hiss can pull them apart.
      if not is_narrower(offer.summary.gap, gap_before) { continue }
      is_ideal = offer.swallowed == 0 and offer.held_back_by is none
      if not is_ideal {
        found.push(offer)
      } else if is_acceptable(recording, limits, offer) {
        return offer
      }
    }
  }

  found.sort_by(offer => (offer.swallowed, steps_below_comfortable(offer.summary)))
  found.first_where(offer => is_acceptable(recording, limits, offer))
}

// This is coarse, so that a difference that nobody would hear doesn't decide between two offers.
fn steps_below_comfortable(summary: Summary) -> Int {
  max(0, comfortable_level - (summary.voices else comfortable_level)) / (2 * db)
}

// Lowers the curve until the output is within the limits. That takes one step, unless part of the
// curve is pressed against an edge of the graph.
fn fit(recording: Recording, limits: Limits, shape: Shape, timing: Timing) -> Suggestion? {
  proved require are_landmarks_of(shape.landmarks, means_before(recording))
  claim if result is some(offer) {
    is_loud_enough(offer, recording, process(recording, offer.settings), limits)
  }

  claim if result is some(offer) {
    offer.strength == shape.strength and has_own_figures(offer, recording)
  }

  claim if result is some(offer) {
    (offer.summary.gap else 0)
      == figures.spread(figures.speaker_means(recording, process(recording, offer.settings)))
  }

  // It doesn't give up on a curve that's within the limits already.
  spec first = Settings { curve: shape.curve(shape.comfortable_lift()), timing }
  claim if is_within(recording, process(recording, first), limits) { result?.settings == first }

  var lift = shape.comfortable_lift(), held_back_by: Limit? = none
  spec var last_lift = lift
  for _ in 0..6 {
    // The last curve was over the limit that's blamed, by nearly all that has been taken off since.
    invariant if held_back_by is some(limit) {
      shape.curve(last_lift) returns _
        and process(recording, Settings { curve: shape.curve(last_lift), timing }) returns _
        and exceeds(
          recording,
          process(recording, Settings { curve: shape.curve(last_lift), timing }),
          limit,
          limits.level_of(limit) - 50 + last_lift - lift,
        )
    }

    settings = Settings { curve: shape.curve(lift), timing }
    output = process(recording, settings)
    proof if held_back_by is not none { lowers_evenly(recording, shape, timing, last_lift, lift) }
    summary = summarize(recording, output)
    (limit, excess) = worst_excess(recording, summary, limits)
    proof excess_is_true(recording, output, limits)
    if excess <= 0 {
      prove if held_back_by is some(blamed) {
        exceeds(recording, output, blamed, limits.level_of(blamed) - 50)
      } else {
        promises.lifts_quietest(settings.curve, means_before(recording))
      }

      swallowed = count_swallowed(recording, settings.curve, output)
      return Suggestion { strength: shape.strength, settings, summary, swallowed, held_back_by }
    }

    spec last_lift = lift
    lift -= excess.ceil_div(notch) * notch
    held_back_by = limit
  }

  none
}

fn worst_excess(recording: Recording, summary: Summary, limits: Limits) -> (Limit, Int) {
  over_ceiling = (summary.reach(recording, :ceiling) else limits.ceiling) - limits.ceiling
  over_noise = (summary.reach(recording, :noise) else limits.noise) - limits.noise
  if over_ceiling > over_noise { (:ceiling, over_ceiling) } else { (:noise, over_noise) }
}

// There's an excess just when the output isn't within the limits, and some reading has all of it.
proof fn excess_is_true(recording: Recording, output: [Int], limits: Limits) {
  require output.size == recording.readings.size
  require summarize(recording, output) returns _
  require worst_excess(recording, summarize(recording, output), limits) returns _

  spec worst = worst_excess(recording, summarize(recording, output), limits)
  spec (limit, excess) = (worst.0, worst.1)
  claim (excess <= 0) == is_within(recording, output, limits)
  claim if excess > 0 {
    exceeds(recording, output, limit, limits.level_of(limit) + excess - 1)
  }
}

// Taking some notches off the lift takes no more than that off any reading.
proof fn lowers_evenly(recording: Recording, shape: Shape, timing: Timing, high: Int, low: Int) {
  require low <= high and (high - low) % notch == 0
  require shape.curve(high) returns _ and shape.curve(low) returns _
  require process(recording, Settings { curve: shape.curve(high), timing }) returns _
  require process(recording, Settings { curve: shape.curve(low), timing }) returns _

  spec before = process(recording, Settings { curve: shape.curve(high), timing })
  spec after = process(recording, Settings { curve: shape.curve(low), timing })
  claim every at in 0..before.size { after[at] >= before[at] - (high - low) }

  spec (upper, lower) = (shape.curve(high), shape.curve(low))
  prove every i in 0..5 {
    lower.points[i].input == upper.points[i].input
      and lower.points[i].output >= upper.points[i].output - (high - low)
  }

  prove every heard: Level { lower.gain_at(heard) >= upper.gain_at(heard) - (high - low) } by {
    curve.gain_drops_no_further(upper, lower, high - low, heard)
  }
}
