// Plays the part of the recording that's in view, over and over, while the curve is being bent.
import ./rules/level { silence }
import ./rules/murmur { Tone, tone_at }
import ./rules/recording { millisecond }
import ./studio
import ./synth { Loudspeaker }
import ./viewport

pub table Side | label: Str {
  before       | "Before"
  after        | "After"
}

pub var side = Side.after
pub var is_playing = false

// The time in the recording that it has got to.
var time = 0

live playhead = studio.recording.position_at(@time)

// The reading to mark on the timeline and on the curve.
pub live cursor: Int? = if @is_playing and viewport.span.has(@playhead) {
  @playhead
} else {
  viewport.pointed_at
}

pub fn choose_side(chosen: Side) { @side = chosen }

pub fn toggle() {
  @is_playing = not @is_playing
  if @is_playing { @time = studio.recording.time_at(viewport.span.start) }

  // Some browsers only let sound begin in the handler of a click.
  Loudspeaker.play(Tone { voice: 0.0, hiss: 0.0 })
}

// This goes by a timer, since a hidden tab gets no frames and would be left humming one note.
task play {
  run while @is_playing

  var last = Clock.monotonic()
  loop {
    if not viewport.span.has(@playhead) { @time = studio.recording.time_at(viewport.span.start) }
    level = if @side == :before { studio.input[@playhead] } else { studio.output[@playhead] }
    room = studio.before.pauses?.average else silence
    Loudspeaker.play(tone_at(studio.recording, @playhead, level, room))

    await sleep(15ms)
    elapsed = (Clock.monotonic() - last).ms()
    last += Duration.from_ms(elapsed)
    @time += elapsed * millisecond
  }
}
