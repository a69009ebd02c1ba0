// The recording that's on the page, which is either a made-up conversation or the host's own
// readings.
import ./rules/conversation { Scene }
import ./rules/paste { Paste }

// This is none while her own readings are showing.
var chosen: Scene? = Scene.interview

pub var pasted = Paste {}

live own_recording = @pasted.parse().recording catch _ { none }

pub live has_own_readings = @own_recording is not none
pub live scene = if @has_own_readings { @chosen } else { @chosen else Scene.interview }

pub live recording = if @scene is some(scene) {
  conversation.perform(scene)
} else {
  @own_recording else panic("with no readings there's always a scene")
}

pub fn choose(scene: Scene?) { @chosen = scene }

pub fn use_readings(paste: Paste) {
  @pasted = paste
  @chosen = none
}
