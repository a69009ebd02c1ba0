// The recording and the settings that are on the page, and all that follows from them.
import ./rules/compressor
import ./rules/conversation { Scene }
import ./rules/setup { first_guess }

pub var scene = Scene.interview
pub var setup = first_guess()

pub live recording = conversation.perform(@scene)
pub live settings = @setup.settings
pub live limits = @setup.limits

pub live input = @recording.levels()
pub live output = compressor.process(@recording, @settings)

pub fn choose_scene(chosen: Scene) { @scene = chosen }
