// The page's title, and the choice of what to level.
import icons { Icon }
import ../rules/conversation { Scene }
import ../source
import ./paste_dialog { PasteDialog }

pub view Masthead() {
  var is_pasting = false

  <header class="masthead">
    <hgroup>
      <h1><Icon name={icons.audio_lines}/>"Voice Leveling Curve"</h1>
      <p>"Bend the curve. Quiet speakers rise, shouts soften, and hiss creeps up between words."</p>
    </hgroup>
    <div class="tools">
      <select aria-label="Conversation" value={source.scene} on.change={source.choose(value)}>
        for scene in Scene.all { <option value={scene.name}>{scene.title}</option> }
        if source.has_own_readings { <option value="">"Your readings"</option> }
      </select>
      <button on.click={@is_pasting = true}>
        <Icon name={icons.clipboard_paste}/>"Paste readings"
      </button>
    </div>
  </header>
  if @is_pasting { <PasteDialog on.close={@is_pasting = false}/> }
}
