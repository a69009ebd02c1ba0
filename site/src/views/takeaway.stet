// The buttons that carry the settings, the levels and the sound over to other programs.
import icons { Icon }
import widgets/toasts
import ../rules/export { levels_as_csv, settings_in_words }
import ../sound_file { FileProblem, NoRoom, NoWorker }
import ../source
import ../studio

action copy_settings() {
  skip if running

  if await Clipboard.write(settings_in_words(studio.current)) {
    toasts.show("The settings are on your clipboard.", kind: :success)
  } else {
    toasts.show("This browser wouldn't copy the settings.", kind: :error)
  }
}

fn download_levels() {
  sheet = levels_as_csv(studio.recording, studio.output)
  Files.download(Files.from_bytes("leveled-readings.csv", "text/csv", sheet.bytes))
}

// A private window keeps downloads in memory, and the last one stays there for a while.
const no_room_message = "This browser has no room for the leveled sound. Try again in a minute, or in a window that isn't private."

var share_done = 0.0

// What became of the last download of the sound that's showing.
var outcome = ""

action download_sound() {
  skip if running

  sound = source.sound else return
  gains = studio.gains
  @share_done = 0.0
  (file, held) = await sound.leveled(gains, share => @share_done = share) catch problem {
    match problem {
      FileProblem(_) => source.lose_sound()
      NoWorker(_) => toasts.show(sound_file.no_worker_message, kind: :error)
      NoRoom(_) => @outcome = no_room_message
    }

    return
  }

  Files.download(file)
  @outcome = "Downloaded {Files.name(file)}."
  if held > 0 {
    @outcome += " {held.with_noun("sample was", "samples were")} held at full scale."
  }
}

task follow_the_sound {
  restart on source.sound

  @outcome = ""
  if download_sound.running {
    download_sound.stop()
    toasts.show("The download was canceled, since its sound is no longer showing.", kind: :warning)
  }
}

pub view Takeaway() {
  <div class="takeaway">
    <button on.click={copy_settings()}><Icon name={icons.clipboard_copy}/>"Copy settings"</button>
    <button on.click={download_levels()}><Icon name={icons.download}/>"Download levels"</button>
    if studio.recording.is_measured { <SoundDownload/> }
  </div>
}

view SoundDownload() {
  <div class="sound">
    <button
      class="primary"
      disabled={source.needs_its_file or download_sound.running}
      on.click={download_sound()}
    >
      <Icon name={icons.download}/>"Download sound"
    </button>
    if download_sound.running {
      <progress aria-label="Leveling" value={@share_done}></progress>
      <button class="small" on.click={download_sound.stop()}>"Cancel"</button>
    }
    <p id="outcome" class="hint" role="status">
      if not download_sound.running { {@outcome} }
    </p>
  </div>
}
