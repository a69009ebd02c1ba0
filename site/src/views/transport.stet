// The buttons for listening.
import icons { Icon }
import ../player { Side }
import ../source

pub view Transport() {
  <div class="tools">
    <button
      class="primary small"
      data-tip={
        if source.sound is none {
          "Hums the levels that are in view"
        } else {
          "Plays the sound that's in view"
        }
      }
      on.click={player.toggle()}
    >
      if player.is_playing {
        <Icon name={icons.square}/>"Stop"
      } else {
        <Icon name={icons.play}/>"Listen"
      }
    </button>
    <div class="segmented" role="group" aria-label="What to hear">
      for side in Side.all {
        <button
          class="small"
          aria-pressed={side == player.side}
          on.click={player.choose_side(side)}
        >
          {side.label}
        </button>
      }
    </div>
  </div>
}
