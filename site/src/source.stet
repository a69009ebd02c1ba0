// The recording that's on the page, which is a made-up conversation or the host's own readings.
import json { Json }
import storage
import ./rules/conversation { Scene }
import ./rules/paste { Paste }

type Choice = made_up(Scene) | own

Choice is Json

live choice = storage.slot("choice", Choice.made_up(:interview))
live saved_paste = storage.slot("readings", Paste {})

pub live pasted = @saved_paste.value
live own_recording = @pasted.parse().recording catch _ { none }
pub live has_own_readings = @own_recording is not none

// This is none while her own readings are showing.
pub live scene: Scene? = match @choice.value {
  :made_up(scene) => scene
  :own => if @has_own_readings { none } else { Scene.interview }
}

pub live recording = match @scene {
  some(scene) => conversation.perform(scene)
  none => @own_recording else panic("with no readings there's always a scene")
}

pub fn choose(scene: Scene?) {
  @choice.set(if scene is some(chosen) { :made_up(chosen) } else { :own })
}

pub fn use_readings(paste: Paste) {
  @saved_paste.set(paste)
  @choice.set(:own)
}
