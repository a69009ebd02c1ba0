// A recording, as a level for each moment, with each one marked as a pause or as someone's speech.
import ./level { Level }

// A speaker is known by their position in the recording's list of speakers.
pub type Mark = pause | speech(Size)

pub data Reading { level: Level, mark: Mark }

// The milliseconds from one reading to the next.
pub type Step = Int where 1 <= it <= 1000, "Enter a whole number from 1 to 1000."

// Times are counted in whole microseconds from the first reading.
pub const millisecond = 1000
pub const second = 1000 * millisecond

pub data Recording {
  // The compressor takes the readings to be this far apart. It may be a rounded average, so for
  // when a reading comes, use `time_at`.
  step: Step,
  // Each reading's time, if they came with times.
  times: List<Int> = [],
  speakers: List<Text>,
  readings: List<Reading>,
  // What's said, by the reading at which each word begins. Only a made-up conversation has any.
  words: Map<Int, Text> = Map(),
}

// One word or one pause: the readings from `start` up to `end`, which all have the same mark.
pub data Stretch { start: Size, end: Size, mark: Mark } where start < end

pub fn Recording.stretches(self) -> List<Stretch> {
  claim every stretch in result { stretch.end <= @readings.size }
  claim every stretch in result {
    every at in stretch.start..stretch.end { @readings[at].mark == stretch.mark }
  }

  claim every at in 0..@readings.size {
    any stretch in result { stretch.start <= at < stretch.end }
  }

  var found = List<Stretch>(), start = 0
  for at, reading in @readings {
    invariant every done in 0..start {
      any stretch in found { stretch.start <= done < stretch.end }
    }

    if @readings.get(at + 1)?.mark != reading.mark {
      found.push(Stretch { start, end: at + 1, mark: reading.mark })
      start = at + 1
    }
  }

  found
}

pub fn Recording.levels(self) -> List<Int> { @readings.map(reading => reading.level) }

// Each speaker's mark, and then that of the pauses.
pub fn Recording.marks(self) -> List<Mark> {
  List.filled_by(@speakers.size, speaker => Mark.speech(speaker)) + [Mark.pause]
}

pub fn Recording.name_of(self, mark: Mark) -> Text {
  match mark {
    :pause => "Pauses"
    :speech(speaker) => @speakers[speaker]
  }
}

// When a reading begins. Past either end, times go on at the average spacing, so the position after
// the last reading gives the recording's length.
pub fn Recording.time_at(self, at: Int) -> Int {
  claim if 0 <= at < @times.size { result == @times[at] }
  claim if @times.is_empty() { result == at * @step * millisecond }

  if @times.is_empty() { return at * @spacing() }
  nearest = at.clamp(0, @times.size - 1)
  @times[nearest] + (at - nearest) * @spacing()
}

// The position that a time falls in, which may be past either end.
pub fn Recording.position_at(self, time: Int) -> Int {
  claim if @times.is_empty() {
    result * @step * millisecond <= time < (result + 1) * @step * millisecond
  } else if @times[0] <= time < @times[@times.size - 1] {
    @times[result] <= time < @times[result + 1]
  }

  if @times.is_empty() { return time.floor_div(@spacing()) }
  last = @times.size - 1
  if time < @times[0] { return (time - @times[0]).floor_div(@spacing()) }
  if time >= @times[last] { return last + (time - @times[last]) / @spacing() }
  @times.partition_point(it => it <= time) - 1
}

fn Recording.spacing(self) -> Int {
  if @times.size < 2 { @step * millisecond } else { @times[@times.size - 1] / (@times.size - 1) }
}

// When a reading comes, as in "1:05.20".
pub fn Recording.time_of(self, at: Int) -> Text {
  hundredths = @time_at(at) / (10 * millisecond)
  "{hundredths / 6000}:{(hundredths / 100 % 60).zero_pad(2)}.{(hundredths % 100).zero_pad(2)}"
}
