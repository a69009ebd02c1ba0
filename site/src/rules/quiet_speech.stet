// Finds readings that are marked as speech, but are so quiet for so long that they may be hiss.
import ./level { db, to_nearest_tenth }
import ./recording { Recording, millisecond }
import ./span { Span }

const quiet_level = -50 * db
const shortest_run = 400 * millisecond

// The longest run that may be hiss, and the earliest if several tie.
pub fn possible_hiss(recording: Recording) -> Span? {
  claim if result is some(found) { may_be_hiss(recording, found) }
  claim every run: Span {
    if may_be_hiss(recording, run) {
      result is some(found) and is_picked_over(recording, found, run)
    }
  }

  var found: Span? = none, longest = shortest_run - 1, start = 0
  for at, reading in recording.readings {
    invariant start <= at and every done in start..at { is_quiet_speech(recording, done) }
    invariant start == 0 or not is_quiet_speech(recording, start - 1)
    invariant match found {
      some(best) => may_be_hiss(recording, best)
        and longest == length_of(recording, best)
        and best.start <= start
      none => longest == 399_999
    }

    invariant every run: Span {
      if run.end <= at and may_be_hiss(recording, run) {
        found is some(best) and is_picked_over(recording, best, run)
      }
    }

    if reading.mark == :pause or reading.level > quiet_level {
      start = at + 1
      continue
    }

    so_far = Span { start, end: at + 1 }
    length = recording.duration_of(so_far)
    if length > longest { (found, longest) = (so_far, length) }
  }

  found
}

// It's all speech, whoever's it is, and stays at or below -50 dB for 0.4 s or more.
spec fn may_be_hiss(recording: Recording, run: Span) -> Bool {
  run.end <= recording.readings.size
    and length_of(recording, run) >= 400_000
    and every at in run.start..run.end { is_quiet_speech(recording, at) }
}

spec fn is_quiet_speech(recording: Recording, at: Int) -> Bool {
  recording.readings[at].mark != :pause and recording.readings[at].level <= -5000
}

spec fn is_picked_over(recording: Recording, found: Span, other: Span) -> Bool {
  length_of(recording, found) > length_of(recording, other)
    or (length_of(recording, found) == length_of(recording, other) and found.start <= other.start)
}

// This is kept apart from `duration_of`, so that a slip there can't change the claims too.
spec fn length_of(recording: Recording, run: Span) -> Int {
  recording.time_at(run.end) - recording.time_at(run.start)
}

// Like the pauses' average, and unlike a speaker's, this counts silent readings.
pub fn average_over(recording: Recording, run: Span) -> Int {
  total = recording.levels()[run.start..run.end].sum()
  to_nearest_tenth(total.floor_div(run.size()))
}
