// "Catch peaks" comes after the compressor, and turns down just the readings that it leaves over
// the ceiling.
import ./compressor { process }
import ./recording { Recording }
import ./setup { Setup }
import ./suggest { suggest }

// The level that each reading comes out at, given the levels that the compressor made.
pub fn catch_peaks(recording: Recording, compressed: [Int], setup: Setup) -> List<Int> {
  require compressed.size == recording.readings.size
  claim result.size == compressed.size

  // A peak that would be over the ceiling is put exactly at it, unless the curve is straight.
  claim if setup.catches_peaks and not setup.settings.curve.is_straight() {
    every at, reading in recording.readings {
      compressed[at] + reading.crest <= setup.limits.ceiling
        or result[at] + reading.crest == setup.limits.ceiling
    }
  } else {
    result == compressed
  }

  // No reading gets more gain, and one whose peak was within the ceiling keeps its own.
  claim every at, reading in recording.readings {
    result[at] <= compressed[at]
      and if compressed[at] + reading.crest <= setup.limits.ceiling { result[at] == compressed[at] }
  }

  // A straight curve has to return every reading unchanged, even one that's over the ceiling.
  if not setup.catches_peaks or setup.settings.curve.is_straight() { return compressed.list() }
  List.filled_by(compressed.size, at => {
    min(compressed[at], setup.limits.ceiling - recording.readings[at].crest)
  })
}

// Whatever the timing, the ceiling and the switch, a straight curve changes no reading.
pub proof fn straight_curve_changes_no_reading(recording: Recording, setup: Setup) {
  require setup.settings.curve.is_straight()
  claim if process(recording, setup.settings) returns compressed
      and catch_peaks(recording, compressed, setup) returns output {
    output.size == recording.readings.size
      and every at, reading in recording.readings { output[at] == reading.level }
  }
}

// So a suggestion's figures and promises hold with the switch on too.
pub proof fn suggestion_leaves_nothing_to_catch(recording: Recording, setup: Setup) {
  claim if suggest(recording, setup.limits) returns offers
      and offers.any(offer => offer.settings == setup.settings)
      and process(recording, setup.settings) returns compressed {
    catch_peaks(recording, compressed, setup) == compressed
  }
}

// How many readings were caught, and the most gain that any of them lost.
pub data Caught { count: Size, most_lost: Int }

pub fn tally(compressed: [Int], output: [Int]) -> Caught {
  require compressed.size == output.size
  claim result.count == range_list(0, output.size).count(at => output[at] < compressed[at])
  claim every at in 0..output.size { compressed[at] - output[at] <= result.most_lost }
  claim if result.count > 0 {
    any at in 0..output.size { compressed[at] - output[at] == result.most_lost }
  }

  var count = 0, most_lost = 0
  for at, level in output {
    invariant if count == 0 {
      most_lost == 0
    } else {
      any done in 0..at { compressed[done] - output[done] == most_lost }
    }

    if level < compressed[at] { count += 1 }
    most_lost = max(most_lost, compressed[at] - level)
  }

  Caught { count, most_lost }
}
