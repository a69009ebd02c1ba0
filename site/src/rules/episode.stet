// What the page keeps of a sound file, which is all but the sound.
import json { Json }
import ./guess
import ./level { Level }
import ./meter { Measurement }
import ./recording { Reading, Recording, Step, max_readings }

pub data Episode { name: Text, step: Step, measurements: List<Measurement> }
  where 1 <= measurements.size <= max_readings

// An episode, and the level below which its readings are pauses.
pub data Marked { episode: Episode, pause_below: Level }

Marked is Json

fn Episode.levels(self) -> List<Level> { @measurements.map(it => it.level) }

// A file that's opened again starts with the threshold that it had.
pub fn Episode.first_threshold(self, earlier: Marked?) -> Level {
  if earlier is some(marked) and marked.episode == self { return marked.pause_below }
  guess.pause_threshold(@levels())
}

pub fn Marked.recording(self) -> Recording {
  claim result.is_measured and result.step == @episode.step
  claim result.readings.size == @episode.measurements.size
  claim every at, reading in result.readings {
    reading.level == @episode.measurements[at].level
      and reading.level + reading.crest == @episode.measurements[at].peak
      and (reading.mark == :pause) == (reading.level < @pause_below)
  }

  guessed = guess.mark_by_loudness(@episode.levels(), @episode.step, @pause_below)
  readings = List.filled_by(guessed.readings.size, at => {
    Measurement { level, peak } = @episode.measurements[at]
    Reading { level, mark: guessed.readings[at].mark, crest: peak - level }
  })

  var recording = Recording(guessed.step, guessed.speakers, readings)
  recording.is_measured = true
  recording
}

pub fn Episode.leveled_name(self) -> Text {
  stem = if @name.lower_ascii().ends_with(".wav") { @name.cut_last('.').0 } else { @name[..] }
  "{stem}-leveled.wav"
}

test "a download is named after its file" {
  (name, stem) = each(("ep12.wav", "ep12"), ("Ép. 1.2.WAV", "Ép. 1.2"), ("ep.12", "ep.12"))
  episode = Episode { name, step: 20, measurements: [Measurement { level: 0, peak: 0 }] }
  expect episode.leveled_name() == "{stem}-leveled.wav"
}
