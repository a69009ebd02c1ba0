// Plays the part of the recording that's in view, over and over, while the curve is being bent.
import ./deck { Deck }
import ./rules/cue { Cue }
import ./rules/level { silence }
import ./rules/meter { Piece }
import ./rules/murmur { Tone, tone_at }
import ./rules/recording { millisecond }
import ./sound_file { FileProblem, Sound }
import ./source
import ./studio
import ./synth { Loudspeaker }
import ./viewport

pub table Side | label: Str {
  before       | "Before"
  after        | "After"
}

pub var side = Side.after
pub var is_playing = false

// The time in the recording that it has got to.
var time = 0

live playhead = studio.recording.position_at(@time)

// The reading to mark on the timeline and on the curve.
pub live cursor: Int? = if @is_playing and viewport.span.has(@playhead) {
  @playhead
} else {
  viewport.pointed_at
}

pub fn choose_side(chosen: Side) { @side = chosen }

pub fn toggle() {
  @is_playing = not @is_playing
  if @is_playing { @time = studio.recording.time_at(viewport.span.start) }

  // Some browsers only let sound begin in the handler of a click.
  Loudspeaker.play(Tone { voice: 0.0, hiss: 0.0 })
}

// This goes by a timer, since a hidden tab gets no frames and would be left humming one note.
task hum {
  run while @is_playing and source.sound is none

  var last = Clock.monotonic()
  loop {
    if not viewport.span.has(@playhead) { @time = studio.recording.time_at(viewport.span.start) }
    level = if @side == :before { studio.input[@playhead] } else { studio.output[@playhead] }
    room = studio.before.pauses?.average else silence
    Loudspeaker.play(tone_at(studio.recording, @playhead, level, room))

    await sleep(15ms)
    elapsed = (Clock.monotonic() - last).ms()
    last += Duration.from_ms(elapsed)
    @time += elapsed * millisecond
  }
}

task play {
  run while @is_playing
  restart on source.sound

  sound = source.sound else return
  Loudspeaker.play(Tone { voice: 0.0, hiss: 0.0 })
  await keep_deck_fed(sound) catch FileProblem(_) { source.lose_sound() }
}

unique type Turn {} cleanup Deck.stop()

// With no gain, leveling gives back the original.
live gains = if @side == :before { List.filled(studio.gains.size, 0) } else { studio.gains }

// The deck is given this much at a time, and more after a second, so a busy page leaves no gap.
const cue_seconds = 3

fn keep_deck_fed(sound: Sound) {
  (grid, rate) = (sound.grid, sound.grid.layout.format.rate)
  Deck.start(grid.layout.format)
  _turn = Turn {}
  var cued: Cue? = none, cued_gains = List<Int>()
  loop {
    (now, span, gains_now) = (Deck.now(), viewport.span, @gains)
    part = Piece { start: grid.first_frame(span.start), end: grid.first_frame(span.end) }
    going_on = cued?.moved_to(now).within(part)
    from = going_on?.from else part.start
    @time = studio.recording.time_at(grid.reading_at(from))
    is_good = cued is some(cue) and cue.part == part and now < cue.at + rate
    if not is_good or gains_now != cued_gains {
      samples = await sound.looped(gains_now, part, from, cue_seconds * rate)

      // A fresh start is put off a little, so that none of it is late.
      next = going_on else Cue { part, from, at: Deck.now() + rate / 20 }
      Deck.play(next.at, samples)
      (cued, cued_gains) = (next, gains_now)
    }

    await sleep(15ms)
  }
}
