// The page, which lays out its panels. The state is in the files beside this one, and the rules are
// in rules/.
import uploads
import widgets/dialog { ConfirmDialog }
import widgets/toasts { ToastList }
import widgets/tooltips { Tooltips }
import ./deck { Deck, WebAudioDeck }
import ./keys
import ./synth { Loudspeaker, WebAudio }
import ./views/curve_panel { CurvePanel }
import ./views/flag_table { FlagTable }
import ./views/masthead { Masthead }
import ./views/scoreboard { Scoreboard }
import ./views/sound_dialog
import ./views/speaker_table { SpeakerTable }
import ./views/suggestions { Suggestions }
import ./views/takeaway { Takeaway }
import ./views/timeline { Timeline }
import ./views/timing_panel { TimingPanel }

with Loudspeaker = WebAudio {}, Deck = WebAudioDeck {}

view Page() {
  <uploads.DropZone
    class="studio dark"
    on.files={sound_dialog.open(value)}
    on.keydown={keys.press(event)}
  >
    <Masthead/>
    <main class="desk">
      <div class="column">
        <CurvePanel/>
        <TimingPanel/>
        <Takeaway/>
      </div>
      <div class="column">
        <Scoreboard/>
        <Timeline/>
        <Suggestions/>
      </div>
      <div class="column">
        <SpeakerTable/>
        <Explanation/>
      </div>
      <FlagTable/>
    </main>
    <ConfirmDialog/>
    <Tooltips/>
    <ToastList/>
  </uploads.DropZone>
}

view Explanation() {
  <section id="explanation" class="panel" aria-labelledby="explanation-title">
    <h2 id="explanation-title">"How it works"</h2>
    <p class="hint">
      "A compressor follows the level a moment late, and turns the volume to match the curve. "
      "Point at the plot, or step along it with the arrow keys, to see where on the curve it is. "
      "Your own compressor may follow the level differently, so take these settings as a place to start."
    </p>
  </section>
}
