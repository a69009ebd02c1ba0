// The recording that's on the page, which is a made-up conversation or the host's own readings.
import format { Flat }
import json { Json }
import storage
import widgets/toasts
import ./rules/conversation { Scene }
import ./rules/episode { Marked }
import ./rules/level { Level }
import ./rules/paste { Paste }
import ./sound_file { Sound }

type Choice = made_up(Scene) | own

Choice is Json

// She has at most one set of readings.
type Readings = from_paste(Paste) | from_file(Marked)

// How they're saved, which has to stay as earlier visits left it. A paste's fields are always
// written, and are blank if she has none.
data Saved { paste: Flat<Paste>, marked: Marked? = none }

Saved is Json

fn Saved.of(readings: Readings) -> Saved {
  match readings {
    :from_paste(paste) => Saved { paste: Flat(paste) }
    :from_file(marked) => Saved { paste: Flat(Paste {}), marked }
  }
}

fn Saved.readings(self) -> Readings? {
  if @marked is some(marked) { return :from_file(marked) }
  if @paste.value.text.is_blank() { none } else { :from_paste(@paste.value) }
}

live choice = storage.slot("choice", Choice.made_up(:interview))
live saved = storage.slot("readings", Saved { paste: Flat(Paste {}) })
live own = @saved.value.readings()

pub live pasted: Paste? = if @own is some(:from_paste(paste)) { paste } else { none }
pub live marked: Marked? = if @own is some(:from_file(marked)) { marked } else { none }

live own_recording = match @own {
  some(:from_paste(paste)) => paste.parse().recording catch _ { none }
  some(:from_file(marked)) => marked.recording()
  none => none
}

pub live has_own_readings = @own_recording is not none

// This is none while her own readings are showing.
pub live scene: Scene? = match @choice.value {
  :made_up(scene) => scene
  :own => if @has_own_readings { none } else { Scene.interview }
}

pub live recording = match @scene {
  some(scene) => conversation.perform(scene)
  none => @own_recording else panic("with no readings there's always a scene")
}

// The last file that was accepted in this tab. It isn't saved.
var opened: Sound? = none

// The sound of the readings that are showing, which another tab may have replaced.
pub live sound: Sound? = if @scene is none and @opened?.episode == @marked?.episode {
  @opened
} else {
  none
}

pub live needs_its_file = @recording.is_measured and @sound is none

pub fn choose(scene: Scene?) {
  @choice.set(if scene is some(chosen) { :made_up(chosen) } else { :own })
}

pub fn use_paste(paste: Paste) { use_own(:from_paste(paste)) }

pub fn use_sound(sound: Sound, pause_below: Level) {
  @opened = sound
  use_own(:from_file(Marked { episode: sound.episode, pause_below }))
}

fn use_own(readings: Readings) {
  @saved.set(Saved.of(readings))
  @choice.set(:own)
}

pub fn lose_sound() {
  @opened = none
  toasts.show("Your file can't be read any more. It may have been changed or moved.", kind: :error)
}
