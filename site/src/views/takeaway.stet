// The buttons that carry the settings and the levels over to other programs.
import icons { Icon }
import widgets/toasts
import ../rules/export { levels_as_csv, settings_in_words }
import ../studio

action copy_settings() {
  skip if running

  if await Clipboard.write(settings_in_words(studio.settings)) {
    toasts.show("The settings are on your clipboard.", kind: :success)
  } else {
    toasts.show("This browser wouldn't copy the settings.", kind: :error)
  }
}

fn download_levels() {
  sheet = levels_as_csv(studio.recording, studio.output)
  Files.download(Files.from_bytes("leveled-readings.csv", "text/csv", sheet.bytes))
}

pub view Takeaway() {
  <div class="takeaway">
    <button on.click={copy_settings()}><Icon name={icons.clipboard_copy}/>"Copy settings"</button>
    <button on.click={download_levels()}><Icon name={icons.download}/>"Download levels"</button>
  </div>
}
