// The page's title, and the choice of what to level.
import icons { Icon }
import uploads
import ../rules/conversation { Scene }
import ../source
import ../studio
import ./paste_dialog { PasteDialog }
import ./sound_dialog { SoundDialog }

pub view Masthead() {
  var is_pasting = false

  <header class="masthead">
    <hgroup>
      <h1><Icon name={icons.audio_lines}/>"Voice Leveling Curve"</h1>
      <p>"Bend the curve. Quiet speakers rise, shouts soften, and hiss creeps up between words."</p>
    </hgroup>
    <div class="tools">
      <button
        class="ghost icon"
        aria-label="Undo"
        data-tip="Undo"
        data-tip-keys="Ctrl+Z"
        disabled={not studio.can_undo}
        on.click={studio.undo()}
      >
        <Icon name={icons.undo_2}/>
      </button>
      <button
        class="ghost icon"
        aria-label="Redo"
        data-tip="Redo"
        data-tip-keys="Ctrl+Shift+Z"
        disabled={not studio.can_redo}
        on.click={studio.redo()}
      >
        <Icon name={icons.redo_2}/>
      </button>
      <select aria-label="Conversation" value={source.scene} on.change={source.choose(value)}>
        for scene in Scene.all { <option value={scene.name}>{scene.title}</option> }
        if source.has_own_readings {
          <option value="">{source.marked?.episode.name else "Your readings"}</option>
        }
      </select>
      <uploads.FileButton
        accept=".wav,audio/wav"
        multiple={false}
        on.files={sound_dialog.open(value)}
      >
        <Icon name={icons.file_headphone}/>"Open sound"
      </uploads.FileButton>
      <button on.click={@is_pasting = true}>
        <Icon name={icons.clipboard_paste}/>"Paste readings"
      </button>
    </div>
  </header>
  if source.needs_its_file and source.marked is some(marked) {
    <p id="reopen" class="alert">
      "Open {marked.episode.name} again to hear or download it. Until then, Listen hums."
    </p>
  }
  if @is_pasting { <PasteDialog on.close={@is_pasting = false}/> }
  <SoundDialog/>
}
