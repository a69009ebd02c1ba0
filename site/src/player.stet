// Plays the part of the recording that's in view, over and over, while the curve is being bent.
import ./deck { Deck }
import ./rules/cue { Cue }
import ./rules/level { silence }
import ./rules/meter { Grid, Piece }
import ./rules/murmur { Tone, tone_at }
import ./rules/recording { millisecond }
import ./rules/wav { Format }
import ./sound_file { FileProblem, Sound }
import ./source
import ./studio
import ./synth { Loudspeaker }
import ./viewport

pub table Side | label: Str {
  before       | "Before"
  after        | "After"
}

pub var side = Side.after
pub var is_playing = false

// The time in the recording that it has got to.
var time = 0

live playhead = studio.recording.position_at(@time)

// The reading to mark on the timeline and on the curve.
pub live cursor: Int? = if @is_playing and viewport.span.has(@playhead) {
  @playhead
} else {
  viewport.pointed_at
}

pub fn choose_side(chosen: Side) { @side = chosen }

pub fn toggle() {
  @is_playing = not @is_playing
  if @is_playing { @time = studio.recording.time_at(viewport.span.start) }

  // Some browsers only let sound begin in the handler of a click.
  Loudspeaker.play(Tone { voice: 0.0, hiss: 0.0 })
}

// This goes by a timer, since a hidden tab gets no frames and would be left humming one note.
task hum {
  run while @is_playing and source.sound is none

  var last = Clock.monotonic()
  loop {
    if not viewport.span.has(@playhead) { @time = studio.recording.time_at(viewport.span.start) }
    level = if @side == :before { studio.input[@playhead] } else { studio.output[@playhead] }
    room = studio.before.pauses?.average else silence
    Loudspeaker.play(tone_at(studio.recording, @playhead, level, room))

    await sleep(15ms)
    elapsed = (Clock.monotonic() - last).ms()
    last += Duration.from_ms(elapsed)
    @time += elapsed * millisecond
  }
}

task play {
  run while @is_playing
  restart on source.sound

  sound = source.sound else return
  Loudspeaker.play(Tone { voice: 0.0, hiss: 0.0 })
  await keep_deck_fed(sound) catch FileProblem(_) { source.lose_sound() }
}

// With no gain, leveling gives back the original.
live gains = if @side == :before { List.filled(studio.gains.size, 0) } else { studio.gains }

// The task that feeds the deck is stopped at whichever `await` it has reached, and no later line
// runs. It holds one of these, whose cleanup silences the deck however the task ends.
unique type StartedDeck {} cleanup Deck.stop()

fn start_deck(format: Format) -> StartedDeck {
  Deck.start(format)
  StartedDeck {}
}

// The deck is given this much at a time, and more after a second, so a busy page leaves no gap.
const cue_seconds = 3

// What the deck was last given, and the gains that it was leveled with.
data Feed { cue: Cue, gains: List<Int> }

fn keep_deck_fed(sound: Sound) {
  grid = sound.grid
  _deck = start_deck(grid.layout.format)
  var last: Feed? = none
  loop {
    (now, part) = (Deck.now(), frames_in_view(grid))

    // This is none at first, and when the view has moved away from what's playing.
    reached = last?.cue.moved_to(now).within(part)
    move_playhead(grid, reached?.from else part.start)
    is_fed = last is some(feed) and still_serves(feed, part, now, grid.layout.format.rate)
    if not is_fed { last = await feed_deck(sound, part, reached) }
    await sleep(15ms)
  }
}

fn frames_in_view(grid: Grid) -> Piece {
  Piece { start: grid.first_frame(viewport.span.start), end: grid.first_frame(viewport.span.end) }
}

fn move_playhead(grid: Grid, frame: Size) {
  @time = studio.recording.time_at(grid.reading_at(frame))
}

// It's under a second old, and neither the view nor the gains have changed since.
fn still_serves(feed: Feed, part: Piece, now: Int, rate: Int) -> Bool {
  now < feed.cue.at + rate and feed.cue.part == part and feed.gains == @gains
}

// Goes on from where the sound has `reached`, or else from the start of `part`.
fn feed_deck(sound: Sound, part: Piece, reached: Cue?) -> Feed {
  (used_gains, rate) = (@gains, sound.grid.layout.format.rate)
  from = reached?.from else part.start
  samples = await sound.looped(used_gains, part, from, cue_seconds * rate)

  // A fresh start is put off a little, so that none of it is late.
  next = reached else Cue { part, from, at: Deck.now() + rate / 20 }
  Deck.play(next.at, samples)
  Feed { cue: next, gains: used_gains }
}
