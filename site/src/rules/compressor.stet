// The compressor follows the level with some lag, looks up the level that it hears on the curve,
// and applies that gain. The lag is what swallows the beginnings of words and lets peaks through.
import json { Json }
import ./curve { Curve }
import ./level { Level, silence }
import ./recording { Recording, Step }

pub type Milliseconds = Int where 1 <= it <= 2000

// Each is the time that it takes to cover 63% of a jump: up for the attack, and down for the
// release.
pub data Timing { attack: Milliseconds, release: Milliseconds }
pub data Settings { curve: Curve, timing: Timing }

Settings is Json

// How much of a jump in level the compressor has covered after a time, from 0 to 1.
pub fn share_covered(elapsed: Int, lag: Milliseconds) -> F64 {
  1.0 - (-F64(elapsed) / F64(lag)).exp()
}

// The level that the compressor hears at each reading. It starts out settled on the first.
pub fn follow(recording: Recording, timing: Timing) -> List<Level> {
  claim result.size == recording.readings.size

  rise = share_covered(recording.step, timing.attack)
  fall = share_covered(recording.step, timing.release)
  var heard = F64(recording.readings.first()?.level else silence)
  var levels = List<Level>()
  for reading in recording.readings {
    jump = F64(reading.level) - heard
    heard += jump * if jump > 0.0 { rise } else { fall }
    levels.push(heard.round().to_int_clamped(silence, 0))
  }

  levels
}

// The level that each reading comes out at. It can be over 0 dB, where a real recording would clip.
pub fn process(recording: Recording, settings: Settings) -> List<Int> {
  claim result.size == recording.readings.size
  claim if settings.curve.is_straight() {
    every at, reading in recording.readings { result[at] == reading.level }
  }

  // Each reading gets the curve's gain for the level that the compressor hears then.
  claim if follow(recording, settings.timing) returns heard {
    every at, reading in recording.readings {
      result[at] == reading.level + settings.curve.gain_at(heard[at])
    }
  }

  // However the timing is set, no reading gets more gain than one of the curve's points shows.
  claim every at, reading in recording.readings {
    any point in settings.curve.points { result[at] - reading.level <= point.gain() }
  }

  heard = follow(recording, settings.timing)
  List.filled_by(heard.size, at => recording.readings[at].level + settings.curve.gain_at(heard[at]))
}

// How much each reading was turned up to come out at its level.
pub fn gains_of(recording: Recording, output: [Int]) -> List<Int> {
  require output.size == recording.readings.size
  claim result.size == output.size
  claim every at, reading in recording.readings { reading.level + result[at] == output[at] }

  List.filled_by(output.size, at => output[at] - recording.readings[at].level)
}
