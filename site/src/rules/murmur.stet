// Readings have no sound in them, so the page hums each speaker at their level, over the room's
// hiss.
import ./level { to_decibels }
import ./recording { Recording, second }

// `voice` and `hiss` are amplitudes, where 1 is 0 dB. `pitch` and `brightness` are in hertz.
pub data Tone { voice: F64, hiss: F64, pitch: F64 = 150.0, brightness: F64 = 900.0 }

const pitches = [205.0, 125.0, 165.0, 105.0, 235.0, 145.0]

// What's heard when a reading comes out at `level`. Under a voice the hiss goes on at `room`, with
// the same gain as the voice has.
pub fn tone_at(recording: Recording, at: Int, level: Int, room: Int) -> Tone {
  reading = recording.readings[at]
  :speech(speaker) = reading.mark else return Tone { voice: 0.0, hiss: amplitude(level) }

  // Two slow waves stand in for the tune of a sentence, and a quick one for its vowels.
  seconds = F64(recording.time_at(at)) / F64(second)
  lilt = 0.07 * (5.3 * seconds).sin() + 0.05 * (13.1 * seconds).sin()
  Tone {
    voice: amplitude(level),
    hiss: amplitude(min(room, reading.level) + level - reading.level),
    pitch: pitches[speaker % pitches.size] * (1.0 + lilt),
    brightness: 1300.0 + 550.0 * (27.0 * seconds).sin(),
  }
}

// However far the curve is bent, nothing is played louder than 0 dB.
fn amplitude(level: Int) -> F64 { (10.0).pow(to_decibels(min(level, 0)) / 20.0) }
