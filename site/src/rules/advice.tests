import ./level { db }
import ./recording { Mark, ana, ben, pause, recording_of }
import ./suggest { suggest }

// The limits are in decibels.
fn noise_in(runs: [(Mark, Int, Int)], ceiling: Int = -6, noise: Int = -50) -> Size? {
  recording = recording_of(runs, step: 100)
  limits = Limits { ceiling: ceiling * db, noise: noise * db }
  noise_to_check(recording, suggest(recording, limits), limits)
}

fn talk_with(cough: Int) -> List<(Mark, Int, Int)> {
  [(ana, -20, 5), (pause, -62, 2), (pause, cough, 1), (pause, -62, 1), (ben, -32, 5)]
}

test "a cough is pointed out whether or not the noise limit can be raised, or can be met" {
  expect noise_in(talk_with(-15), noise: each(-50, -30, -78)) == 7
}

test "nothing is pointed out if the voices aren't held down, or only the ceiling holds them" {
  expect noise_in(talk_with(-62)) is none
  expect noise_in(talk_with(-45), ceiling: -24, noise: -30) is none
}

test "the loudest reading in any pause is chosen, and the earliest of those that tie" {
  expect noise_in(talk_with(-30) + [(pause, -62, 1), (pause, -30, 1)]) == 7
  expect noise_in(talk_with(-30) + [(pause, -62, 1), (pause, -29, 1)]) == 15
}

test "with nothing to suggest, the reading has to be over the noise limit and someone heard" {
  expect noise_in([(ana, -78, 1), (ben, -80, 1), (pause, -49, 1)]) == 2
  expect noise_in([(ana, -78, 1), (ben, -80, 1), (pause, -50, 1)]) is none
  expect noise_in([(ana, -78, 1), (ben, -80, 1)]) is none
  expect noise_in([(ana, -81, 1), (pause, -15, 1)]) is none
  expect noise_in([(pause, -15, 1)]) is none and noise_in([]) is none
}

test "the noise limit is never blamed without a reading to point out" (
  recording: Recording,
  limits: Limits,
) {
  offers = suggest(recording, limits)
  if firmest_advice(recording, offers, limits) is some(advice) and advice.names(:noise) {
    expect noise_to_check(recording, offers, limits) is not none
  }
}
