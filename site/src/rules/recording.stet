// A recording, as a level for each moment, with each one marked as a pause or as someone's speech.
import ./level { Level, silence }
import ./span { Span }

// A speaker is known by their position in the recording's list of speakers.
pub type Mark = pause | speech(Size)

pub fn Mark.is_among(self, speaker_count: Int) -> Bool {
  if self is :speech(speaker) { speaker < speaker_count } else { true }
}

// How far a reading's largest sample stands above its level. Without the sound, that's taken as 0.
pub type Crest = Int where 0 <= it <= -silence

pub data Reading { level: Level, mark: Mark, crest: Crest = 0 }

// That's an hour at ten readings a second. With many more, dragging would be jerky.
pub const max_readings = 36_000

// The milliseconds from one reading to the next.
pub type Step = Int where 1 <= it <= 1000, "Enter a whole number from 1 to 1000."

// Times are counted in whole microseconds from the first reading.
pub const millisecond = 1000
pub const second = 1000 * millisecond

// A paste's times are at most a second apart on average, and none strays by over half of that.
const longest_space = 2 * second

pub type Recording {
  // The compressor takes the readings to be this far apart. It may be a rounded average, so for
  // when a reading comes, use `time_at`.
  pub step: Step,
  // Each reading's time, if they came with times.
  pub readonly times: List<Int> = [],
  pub readonly speakers: List<Text>,
  pub readonly readings: List<Reading>,
  // What's said, by the reading at which each word begins. Only a made-up conversation has any.
  pub words: Map<Int, Text> = Map(),
  // Whether the readings were measured from a sound file.
  pub is_measured: Bool = false,
}
  // If there are times, there's one for each reading, and they go up from 0.
  claim @times.is_empty() or (@times.size == @readings.size and @times[0] == 0)
  claim every at in 1..@times.size { @times[at - 1] < @times[at] }
  claim every at in 1..@times.size { @times[at] - @times[at - 1] <= longest_space }
  // Whoever speaks is on the list, so nobody is left out of the gap or the tables.
  claim every reading in @readings { reading.mark.is_among(@speakers.size) }

pub fn Recording.new(
  step: Step,
  take speakers: List<Text>,
  take readings: List<Reading>,
) -> Recording {
  proved require every reading in readings { reading.mark.is_among(speakers.size) }

  Recording { step, speakers, readings }
}

pub fn Recording.set_times(edit self, take times: List<Int>) {
  proved require times.is_empty() or times.size == @readings.size

  // Pasted times are worked out in floats, which no proof here follows, so this is checked.
  require times.is_empty() or times[0] == 0
  require every at in 1..times.size { times[at - 1] < times[at] }
  require every at in 1..times.size { times[at] - times[at - 1] <= longest_space }

  @times = times
}

// One word or one pause: the readings from `start` up to `end`, which all have the same mark.
pub data Stretch { start: Size, end: Size, mark: Mark } where start < end

pub fn Stretch.span(self) -> Span { Span { start: @start, end: @end } }

// The stretch is all of one word or pause, and no more.
pub spec fn Recording.is_whole(self, stretch: Stretch) -> Bool {
  stretch.end <= @readings.size
    and (every at in stretch.start..stretch.end { @readings[at].mark == stretch.mark })
    and (stretch.start == 0 or @readings[stretch.start - 1].mark != stretch.mark)
    and (stretch.end == @readings.size or @readings[stretch.end].mark != stretch.mark)
}

pub fn Recording.stretches(self) -> List<Stretch> {
  claim every stretch in result { @is_whole(stretch) }
  claim every stretch: Stretch { not @is_whole(stretch) or result.has(stretch) }
  claim every later in 0..result.size {
    every earlier in 0..later { result[earlier].end <= result[later].start }
  }

  claim every at in 0..@readings.size {
    any stretch in result { stretch.start <= at < stretch.end }
  }

  var found = List<Stretch>(), start = 0
  for at, reading in @readings {
    invariant start == 0
      or start == @readings.size
      or @readings[start - 1].mark != @readings[start].mark
    invariant start <= at and (start == at or at < @readings.size)
    invariant every done in start..at { @readings[done].mark == @readings[at].mark }
    invariant every done in 0..start {
      any stretch in found { stretch.start <= done < stretch.end }
    }

    if @readings.get(at + 1)?.mark != reading.mark {
      found.push(Stretch { start, end: at + 1, mark: reading.mark })
      start = at + 1
    }
  }

  prove every stretch: Stretch {
    if @is_whole(stretch) { found.has(stretch) }
  } by {
    if found.first_where(it => it.start <= stretch.start < it.end) is some(other) {
      proof never_overlap(self, other, stretch)
    }
  }

  found
}

proof fn never_overlap(recording: Recording, a: Stretch, b: Stretch) {
  require recording.is_whole(a) and recording.is_whole(b) and a.start <= b.start < a.end
  claim a == b
}

pub fn Recording.levels(self) -> List<Int> {
  claim result.size == @readings.size
  claim every at, reading in @readings { result[at] == reading.level }

  @readings.map(reading => reading.level)
}

// Where each reading's peak is, when the readings are at these levels.
pub fn Recording.peaks(self, levels: [Int]) -> List<Int> {
  require levels.size == @readings.size
  claim result.size == levels.size
  claim every at, reading in @readings { result[at] == levels[at] + reading.crest }

  List.filled_by(levels.size, at => levels[at] + @readings[at].crest)
}

// How far a suggestion has to keep the pauses under the noise limit. A measured level is only the
// nearest hundredth, so the sound itself may be a little louder.
pub fn Recording.noise_margin(self) -> Int {
  if @is_measured { 1 } else { 0 }
}

// Each speaker's mark, and then that of the pauses.
pub fn Recording.marks(self) -> List<Mark> {
  List.filled_by(@speakers.size, speaker => Mark.speech(speaker)) + [Mark.pause]
}

pub fn Recording.has_mark(self, mark: Mark) -> Bool {
  @readings.any(reading => reading.mark == mark)
}

pub fn Recording.name_of(self, mark: Mark) -> Text {
  match mark {
    :pause => "Pauses"
    :speech(speaker) => @speakers[speaker]
  }
}

// When a reading begins. Past either end, times go on at the average spacing, so the position after
// the last reading gives the recording's length.
pub fn Recording.time_at(self, at: Int) -> Int {
  claim if 0 <= at < @times.size { result == @times[at] }
  claim if @times.is_empty() { result == at * @step * millisecond }

  if @times.is_empty() { return at * @spacing() }
  nearest = at.clamp(0, @times.size - 1)
  @times[nearest] + (at - nearest) * @spacing()
}

pub fn Recording.duration_of(self, span: Span) -> Int { @time_at(span.end) - @time_at(span.start) }

// The position that a time falls in, which may be past either end.
pub fn Recording.position_at(self, time: Int) -> Int {
  claim if @times.is_empty() {
    result * @step * millisecond <= time < (result + 1) * @step * millisecond
  } else if @times[0] <= time < @times[@times.size - 1] {
    @times[result] <= time < @times[result + 1]
  }

  // That holds in the last reading and past the ends too, as far as an Int can count.
  claim if @time_at(result) returns begins { begins <= time }
  claim if result < Int.max_value() and @time_at(result + 1) returns ends { time < ends }

  if @times.is_empty() { return time.floor_div(@spacing()) }
  last = @times.size - 1
  if time < @times[0] { return (time - @times[0]).floor_div(@spacing()) }
  if time >= @times[last] { return last + (time - @times[last]) / @spacing() }
  @times.partition_point(it => it <= time) - 1
}

// Each position has a later time than the one before, so a time is never in two of them.
pub proof fn time_goes_on(recording: Recording, earlier: Int, later: Int) {
  require earlier < later
  claim recording.time_at(earlier) < recording.time_at(later)
}

fn Recording.spacing(self) -> Int {
  claim result > 0

  if @times.size < 2 { @step * millisecond } else { @times[@times.size - 1] / (@times.size - 1) }
}

// When a reading comes, as in "1:05.20".
pub fn Recording.time_of(self, at: Int) -> Text {
  hundredths = @time_at(at) / (10 * millisecond)
  "{hundredths / 6000}:{(hundredths / 100 % 60).zero_pad(2)}.{(hundredths % 100).zero_pad(2)}"
}
