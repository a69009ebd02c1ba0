// The recording that's on the page, which is a made-up conversation or the host's own readings.
import format { Flat }
import json { Json }
import storage
import widgets/toasts
import ./rules/conversation { Scene }
import ./rules/episode { Marked }
import ./rules/level { Level }
import ./rules/paste { Paste }
import ./sound_file { Sound }

type Choice = made_up(Scene) | own

Choice is Json

// She has one set of readings. If they came from a sound file, the paste is blank.
data Own { paste: Flat<Paste>, marked: Marked? = none }

Own is Json

live choice = storage.slot("choice", Choice.made_up(:interview))
live own = storage.slot("readings", Own { paste: Flat(Paste {}) })

pub live pasted = @own.value.paste.value
pub live marked = @own.value.marked

live own_recording = match @marked {
  some(marked) => marked.recording()
  none => @pasted.parse().recording catch _ { none }
}

pub live has_own_readings = @own_recording is not none

// This is none while her own readings are showing.
pub live scene: Scene? = match @choice.value {
  :made_up(scene) => scene
  :own => if @has_own_readings { none } else { Scene.interview }
}

pub live recording = match @scene {
  some(scene) => conversation.perform(scene)
  none => @own_recording else panic("with no readings there's always a scene")
}

// The last file that was accepted in this tab. It isn't saved.
var opened: Sound? = none

// The sound of the readings that are showing, which another tab may have replaced.
pub live sound: Sound? = if @scene is none and @opened?.episode == @marked?.episode {
  @opened
} else {
  none
}

pub live needs_its_file = @recording.is_measured and @sound is none

pub fn choose(scene: Scene?) {
  @choice.set(if scene is some(chosen) { :made_up(chosen) } else { :own })
}

pub fn use_readings(paste: Paste) {
  @own.set(Own { paste: Flat(paste) })
  @choice.set(:own)
}

pub fn use_sound(sound: Sound, pause_below: Level) {
  @opened = sound
  @own.set(Own { paste: Flat(Paste {}), marked: Marked { episode: sound.episode, pause_below } })
  @choice.set(:own)
}

pub fn lose_sound() {
  @opened = none
  toasts.show("Your file can't be read any more. It may have been changed or moved.", kind: :error)
}
